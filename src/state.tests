// These tests break each rule in `State.rules` on purpose. The mutations never do, so nothing else
// would notice if a rule were weakened or removed.
import ../share/sequence { written }

fn put_shift(edit db: State, id: Str, status: Status, title: Title = "Monday") {
  db.shifts.put(id, Shift { author_id: "sam", title, briefing: "", status })
}

fn put_plan(edit db: State, id: Str, shorthand: Str) {
  db.puzzles.put(id, Private("sam", Puzzle {
    plan: Plan { depths: [2, 1], steps: written(shorthand) },
  }))
}

// Sam has written three shifts, and each has its status for an id.
fn sample() -> State {
  var db = State {}
  for status in Status.all {
    put_shift(edit db, status.name, status)
    put_plan(edit db, status.name, "+milk +eggs +fish ?eggs")
  }

  db
}

table role_of(user_id: Str) -> Role {
  "admin"        => :admin
  "sam" or "sue" => :supervisor
  else           => :player
}

fn is_allowed(user_id: Str, make_edit: fn(edit State)) -> Bool {
  before = sample()
  var after = copy before
  var tx = saved_state.fake_tx(user_id, Moment.epoch(), role_of(user_id).rank())
  make_edit(edit after)
  saved_state.run_rules(before, after, edit tx)
  tx.broken_rule is none
}

test "only staff can set someone else's name" {
  expect is_allowed(each("ann", "sam"), db => db.names.put("ann", "Ann"))
  expect not is_allowed("bo", db => db.names.put("ann", "Ann"))
}

test "only a supervisor writes a shift, in their own name" {
  expect is_allowed("sam", db => put_shift(edit db, "new", :draft))
  expect not is_allowed(each("sue", "admin"), db => put_shift(edit db, "new", :draft))
  anns = Shift { author_id: "ann", title: "Mine", briefing: "" }
  expect not is_allowed("ann", db => db.shifts.put("new", anns))
}

test "only its author changes a shift, though an admin can close it" {
  expect is_allowed("sam", db => put_plan(edit db, "draft", "+wine"))
  expect is_allowed(each("sam", "admin"), db => put_shift(edit db, "open", :closed))
  expect not is_allowed(each("sue", "admin"), db => put_plan(edit db, "draft", "+wine"))
  expect not is_allowed(each("sue", "admin"), db => put_shift(edit db, "draft", :open))
  expect not is_allowed("sue", db => put_shift(edit db, "open", :closed))
}

test "a published shift is never rewritten or deleted" {
  status = each(Status.open, Status.closed)
  expect not is_allowed("sam", db => put_plan(edit db, status.name, "+wine -wine"))
  expect not is_allowed("sam", db => put_shift(edit db, status.name, :draft))
  expect not is_allowed("sam", db => put_shift(edit db, status.name, status, title: "Friday"))
  expect not is_allowed("sam", db => db.shifts.remove(status.name))
  expect not is_allowed("sam", db => db.puzzles.remove(status.name))
}

test "only a playable shift is published" {
  expect is_allowed("sam", db => put_shift(edit db, "draft", :open))
  expect not is_allowed("sam", db => {
    put_plan(edit db, "draft", "-wine")
    put_shift(edit db, "draft", :open)
  })
}
