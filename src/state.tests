// These tests break each rule in `State.rules` and `State.invariants` on purpose. The mutations
// never do, so nothing else would notice if a rule were weakened or removed.
import ../share/sequence { written }

fn put_shift(edit db: State, id: Str, status: Status, title: Title = "Monday") {
  db.shifts.put(id, Shift { author_id: "sam", title, briefing: "", status })
}

fn close_as_admin(edit db: State, id: Str) {
  closed = Shift { author_id: "sam", title: "Monday", briefing: "", status: :closed }
  db.shifts.put(id, Shift { ..closed, is_closed_by_admin: true })
}

const sample_hindsight = Hindsight { placements: [0, 1, 0], extra_moves: 0, is_optimal: true }

fn put_plan(edit db: State, id: Str, shorthand: Str, hindsight: Hindsight? = sample_hindsight) {
  db.puzzles.put(id, Private("sam", Puzzle {
    plan: Plan { depths: [2, 1], steps: written(shorthand) },
    best: hindsight,
  }))
}

// The time of each change that's tried.
const now = Moment.epoch() + 24h

fn put_run(
  edit db: State,
  id: Str,
  player: Str,
  placements: [Int],
  extra_moves: Int? = none,
  at: Moment = now,
  is_late: Bool = false,
) {
  finish = extra_moves.map(moves => Finish { extra_moves: moves, at, is_late })
  db.runs.put((id, player), Private(player, Run { placements, finish }))
}

// Ann's run of the closed shift, which would be late if she finished it.
fn put_anns_run(edit db: State, placements: [Int], extra_moves: Int? = none, at: Moment = now) {
  put_run(edit db, "closed", "ann", placements, extra_moves, at, is_late: true)
}

// Sam has written three shifts, and each has its status for an id. Ann has begun the closed one,
// and Cy has finished it. An admin has closed a fourth. Two other accounts share a name.
fn sample() -> State {
  var db = State {}
  for status in Status.all {
    put_shift(edit db, status.name, status)
    put_plan(edit db, status.name, "+milk +eggs +fish ?eggs")
  }

  close_as_admin(edit db, "barred")
  put_plan(edit db, "barred", "+milk +eggs +fish ?eggs")
  for id in ["kim", "kimberly"] { db.names.put(id, "Kim Lee") }
  put_run(edit db, "closed", "ann", [1])
  put_run(edit db, "closed", "cy", [1, 0, 0], extra_moves: 2, at: now - 1h)
  db
}

table role_of(user_id: Str) -> Role {
  "admin"        => :admin
  "sam" or "sue" => :supervisor
  else           => :player
}

fn is_allowed(user_id: Str, make_edit: fn(edit State)) -> Bool {
  is_allowed_as(user_id, role_of(user_id), make_edit)
}

fn is_allowed_as(user_id: Str, role: Role, make_edit: fn(edit State)) -> Bool {
  before = sample()
  var after = copy before
  var tx = saved_state.fake_tx(user_id, now, role.rank())
  make_edit(edit after)
  saved_state.run_rules(before, after, edit tx)
  tx.broken_rule is none
}

test "only staff can set someone else's name" {
  expect is_allowed(each("ann", "sam"), db => db.names.put("ann", "Ann"))
  expect not is_allowed("bo", db => db.names.put("ann", "Ann"))
}

test "nobody takes a name that another account has" {
  expect not is_allowed(each("ann", "sam", "admin"), db => db.names.put("ann", " kim  LEE"))
  expect not is_allowed("sam", db => {
    for id in ["ann", "bo"] { db.names.put(id, "Ann") }
  })

  expect is_allowed("admin", db => db.names.put("admin", "Kim Lee"))
  expect is_allowed("sam", db => db.names.put("kim", each("KIM LEE", "Kim B Lee")))
  expect is_allowed("sam", db => db.names.remove("kim"))
}

test "nobody takes a name that isn't plain" {
  user_id = each("ann", "sam", "admin")
  for name in ["Ann (you)", "\u{2067}Ann", "\u{200e}"] {
    expect not is_allowed(user_id, db => db.names.put(user_id, name))
  }

  expect not is_allowed("sam", db => db.names.put("kim", "\u{202e}Kim Lee"))
}

test "only a supervisor writes a shift, in their own name" {
  expect is_allowed("sam", db => put_shift(edit db, "new", :draft))
  expect not is_allowed(each("sue", "admin"), db => put_shift(edit db, "new", :draft))
  anns = Shift { author_id: "ann", title: "Mine", briefing: "" }
  expect not is_allowed("ann", db => db.shifts.put("new", anns))
}

test "a supervisor who is made a player can't touch their draft, but can close what they published" {
  role = each(Role.player, Role.supervisor)
  may_write = role is :supervisor
  expect is_allowed_as("sam", role, db => put_plan(edit db, "draft", "+wine")) == may_write
  expect is_allowed_as("sam", role, db => put_shift(edit db, "draft", :draft, "Friday"))
    == may_write
  expect is_allowed_as("sam", role, db => put_shift(edit db, "draft", :open)) == may_write
  expect is_allowed_as("sam", role, db => db.shifts.remove("draft")) == may_write
  expect is_allowed_as("sam", role, db => put_shift(edit db, "open", :closed))
  expect is_allowed_as("sam", role, db => put_shift(edit db, "closed", :open))
}

test "only its author changes a shift, though an admin can close it" {
  expect is_allowed("sam", db => put_plan(edit db, "draft", "+wine"))
  expect is_allowed("sam", db => put_shift(edit db, "open", :closed))
  expect is_allowed("admin", db => close_as_admin(edit db, "open"))
  expect not is_allowed(each("sue", "admin"), db => put_plan(edit db, "draft", "+wine"))
  expect not is_allowed(each("sue", "admin"), db => put_shift(edit db, "draft", :open))
  expect not is_allowed("sue", db => put_shift(edit db, "open", :closed))
}

test "once an admin closes someone else's shift, only an admin reopens it" {
  role = each(Role.all)
  expect is_allowed_as("sam", role, db => put_shift(edit db, "barred", :open)) == (role is :admin)
  expect not is_allowed_as("sam", role, db => put_shift(edit db, "barred", :closed))
  expect not is_allowed_as("sam", role, db => close_as_admin(edit db, "open"))
  expect is_allowed("admin", db => put_shift(edit db, "barred", :open))
  expect is_allowed("admin", db => close_as_admin(edit db, "closed"))
  expect not is_allowed("admin", db => put_shift(edit db, "open", :closed))
}

test "a published shift is never rewritten or deleted" {
  status = each(Status.open, Status.closed)
  expect not is_allowed("sam", db => put_plan(edit db, status.name, "+wine -wine"))
  expect not is_allowed("sam", db => put_shift(edit db, status.name, :draft))
  expect not is_allowed("sam", db => put_shift(edit db, status.name, status, title: "Friday"))
  expect not is_allowed("sam", db => db.shifts.remove(status.name))
  expect not is_allowed("sam", db => db.puzzles.remove(status.name))
}

test "only a playable shift is published" {
  expect is_allowed("sam", db => put_shift(edit db, "draft", :open))
  expect not is_allowed("sam", db => {
    put_plan(edit db, "draft", each("-wine", "+milk +eggs +fish"))
    put_shift(edit db, "draft", :open)
  })
}

fn may_publish_with(hindsight: Hindsight?) -> Bool {
  is_allowed("sam", db => {
    put_plan(edit db, "draft", "+milk +eggs +fish ?eggs", hindsight)
    put_shift(edit db, "draft", :open)
  })
}

test "a shift is published with a hindsight run that the crane could make" {
  expect may_publish_with(Hindsight { ..sample_hindsight, placements: [1, 0, 0], extra_moves: 2 })
  expect not may_publish_with(none)
  expect not may_publish_with(Hindsight { ..sample_hindsight, placements: [1, 0, 0] })
  expect not may_publish_with(Hindsight { ..sample_hindsight, placements: [0, 1] })
  expect not may_publish_with(Hindsight { ..sample_hindsight, placements: [0, 1, 1] })
}

test "only its player adds to a run, and only an open shift is begun" {
  expect is_allowed("ann", db => put_run(edit db, "closed", "ann", [1, 0]))
  expect not is_allowed(each("bo", "sam", "admin"), db => put_run(edit db, "closed", "ann", [1, 0]))
  expect is_allowed("bo", db => put_run(edit db, "open", "bo", [0]))
  expect not is_allowed("bo", db => put_run(edit db, each("draft", "closed"), "bo", [0]))
}

test "placements are final" {
  expect not is_allowed("ann", db => put_run(edit db, "closed", "ann", [0]))
  expect not is_allowed("ann", db => put_run(edit db, "closed", "ann", [0, 1]))
  expect not is_allowed("ann", db => put_run(edit db, "closed", "ann", []))
  expect not is_allowed("ann", db => db.runs.remove(("closed", "ann")))
}

test "a run fits in the lanes, and its score is the crane's" {
  expect is_allowed("ann", db => put_anns_run(edit db, [1, 0, 0], extra_moves: 2))
  expect not is_allowed("ann", db => put_anns_run(edit db, [1, 0, 0], extra_moves: 0))
  expect not is_allowed("ann", db => put_anns_run(edit db, [1, 0, 0]))
  expect not is_allowed("ann", db => put_anns_run(edit db, [1, 0], extra_moves: 0))
  expect not is_allowed("ann", db => put_anns_run(edit db, [1, 1]))
}

test "a run finishes at the time of its last placement, and is then never changed" {
  expect is_allowed("ann", db => put_anns_run(edit db, [1, 0, 0], extra_moves: 2))
  for at in [now - 1ms, now + 1ms] {
    expect not is_allowed("ann", db => put_anns_run(edit db, [1, 0, 0], 2, at))
    expect not is_allowed("bo", db => put_run(edit db, "open", "bo", [1, 0, 0], 2, at))
  }

  for at in [now - 2h, now] {
    expect not is_allowed("cy", db => put_run(edit db, "closed", "cy", [1, 0, 0], 2, at))
  }
}

test "a run is late just if its shift was closed when it finished, and that never changes" {
  is_late = each(true, false)
  expect is_allowed("ann", db => put_run(edit db, "closed", "ann", [1, 0, 0], 2, now, is_late))
    == is_late
  expect is_allowed("bo", db => put_run(edit db, "open", "bo", [1, 0, 0], 2, now, is_late))
    != is_late
  expect is_allowed("cy", db => put_run(edit db, "closed", "cy", [1, 0, 0], 2, now - 1h, is_late))
    != is_late
}

// The rule above would refuse most of these too, so this asks the one about rankings by itself.
test "while a shift is closed, its ranking never changes" {
  (before, change) = (sample(), each(0..5))
  var after = copy before
  match change {
    0 => put_anns_run(edit after, [1, 0, 0], 2)
    1 => put_run(edit after, "closed", "ann", [1, 0, 0], 2)
    2 => put_run(edit after, "closed", "cy", [1, 0, 0], 0, now - 1h)
    3 => _ = after.runs.remove(("closed", "cy"))
    else => {
      put_shift(edit after, "open", :closed)
      put_run(edit after, "open", "bo", [1, 0, 0], 2)
    }
  }

  expect rules.closed_rankings_stand(before, after) == (change == 0)
}
