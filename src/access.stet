// Who may see and do what. Queries and mutations get their rows from these functions, and don't
// test the user themselves. Claims and the store's rules do, so that a slip here can't change them.
import calls
import server/backend { Staff, User }
import server/members { Member }
import server/private_rows { Private }
import ../share/board { Board }
import ../share/plan { Plan }
import ./ranking { Results }
import ./roles { Role }
import ./state { Puzzle, Run, Shift, State }

// main.stet lists the functions that may call this.
fn opened<T: Copy>(stored: Private<T>?) -> T? {
  row = try stored
  row.read(private_rows.read_as(row.owner))
}

fn puzzle_of(db: State, id: Str) -> Puzzle {
  opened(db.puzzles.get(id)) else panic("every shift has a puzzle")
}

// Claims read the private rows with these, which can't be run.
pub spec fn saved_puzzle(db: State, id: Text) -> Puzzle? { opened(db.puzzles.row(id)) }
pub spec fn saved_plan(db: State, id: Text) -> Plan? { saved_puzzle(db, id)?.plan }

pub spec fn saved_run(db: State, id: Text, player_id: Text) -> Run? {
  opened(db.runs.row((id, player_id)))
}

pub spec fn saved_board(db: State, id: Text, player_id: Text) -> Board? {
  board.replay(try saved_plan(db, id), saved_run(db, id, player_id)?.placements else [])
}

// ## Roles

pub fn is_admin(rank: Int) -> Bool { rank >= Role.admin.rank() }

// A supervisor or an admin.
pub fn is_staff(rank: Int) -> Bool { rank >= Role.supervisor.rank() }

// ## Other people's accounts

// Only an admin gives out roles, and disables or enables anyone.
pub fn check_is_admin(staff: Staff) {
  if not is_admin(staff.role) { fail calls.forbidden("You aren't allowed to do that.") }
}

pub fn check_may_invite(staff: Staff, role: Role) {
  if role is not :player { check_is_admin(staff) }
}

// Stet itself refuses a member who has accepted, or who is a supervisor's equal or above.
pub fn check_may_withdraw(staff: Staff, member: Member?) {
  if member?.disabled == true { check_is_admin(staff) }
}

// These two say what the People screen offers, so they include what Stet itself refuses.
pub fn may_change(staff: Staff, member: Member) -> Bool {
  is_admin(staff.role) and member.id != staff.id
}

pub fn may_withdraw(staff: Staff, member: Member) -> Bool {
  member.invited and (is_admin(staff.role) or (member.role < staff.role and not member.disabled))
}

// ## Shifts

pub fn is_author(user: User, saved: Shift) -> Bool { saved.author_id == user.id }

pub fn may_close(user: User, saved: Shift) -> Bool {
  saved.status != :draft and (is_author(user, saved) or is_admin(user.role))
}

pub fn may_reopen(user: User, saved: Shift) -> Bool {
  may_close(user, saved) and (is_admin(user.role) or not saved.is_closed_by_admin)
}

fn may_see(db: State, user: User, id: Str, saved: Shift) -> Bool {
  match saved.status {
    :draft => is_author(user, saved) and is_staff(user.role)
    :open => true
    :closed => may_close(user, saved) or db.runs.has((id, user.id))
  }
}

// Every shift that the user may know of, with its id, newest first.
pub fn shifts(db: State, user: User) -> List<(Text, Shift)> {
  db.shifts.all().reversed().to_list().filter(((id, saved)) => may_see(db, user, id, saved))
}

pub fn shift(db: State, user: User, id: Str) -> Shift {
  claim if succeeds and result.status is :draft { result.author_id == user.id }

  found = db.shifts.get(id)
  if found is some(saved) and may_see(db, user, id, saved) { return saved }
  if found?.status == :closed { fail calls.not_found("This shift has been closed.") }
  fail calls.not_found("There's no such shift.")
}

fn published_shift(db: State, user: User, id: Str) -> Shift {
  saved = shift(db, user, id)
  if saved.status is :draft {
    fail calls.forbidden("This shift hasn't been published yet.")
  }

  saved
}

// ## Writing

pub fn check_may_write(user: User) {
  if not is_staff(user.role) { fail calls.forbidden("Only a supervisor can write shifts.") }
}

pub fn may_copy(user: User, saved: Shift) -> Bool { is_author(user, saved) and is_staff(user.role) }

pub fn shift_to_close(db: State, user: User, id: Str) -> Shift {
  saved = published_shift(db, user, id)
  if not may_close(user, saved) {
    fail calls.forbidden("Only its author or an admin can close or reopen a shift.")
  }

  saved
}

pub fn shift_to_reopen(db: State, user: User, id: Str) -> Shift {
  saved = shift_to_close(db, user, id)
  if not may_reopen(user, saved) {
    fail calls.forbidden("An admin closed this shift, so only an admin can reopen it.")
  }

  saved
}

pub fn own_draft(db: State, user: User, id: Str) -> Shift {
  check_may_write(user)
  saved = shift(db, user, id)
  if saved.status != :draft {
    fail calls.forbidden("This shift has been published, so it can't be changed.")
  }

  saved
}

// ## Playing

pub fn check_may_play(db: State, user: User, id: Str) {
  if shift(db, user, id).status != :open and not db.runs.has((id, user.id)) {
    fail calls.forbidden("This shift isn't open, so it can't be begun.")
  }
}

pub fn own_run(db: State, user: User, id: Str) -> Run? { opened(db.runs.get((id, user.id))) }

fn own_placements(db: State, user: User, id: Str) -> List<Int> {
  own_run(db, user, id)?.placements else []
}

// This is all that a player gets of the sequence until they finish.
pub fn own_board(db: State, user: User, id: Str) -> Board {
  _ = published_shift(db, user, id)
  board.replay(puzzle_of(db, id).plan, own_placements(db, user, id))
    else panic("a saved run can be replayed")
}

// What the user's run would be after one more placement, or none if that can't be made.
pub fn own_run_with(db: State, user: User, id: Str, lane: Int, now: Moment) -> Run? {
  if own_run(db, user, id)?.finish is not none { return none }
  placements = own_placements(db, user, id) + [lane]
  state.scored_run(puzzle_of(db, id).plan, placements, now, shift(db, user, id).status)
}

// ## Secrets

// The sequence with its surprises.
pub fn whole_plan(db: State, user: User, id: Str) -> Plan {
  claim if succeeds { db.shifts.row(id)?.author_id == user.id }

  if not is_author(user, shift(db, user, id)) { fail calls.forbidden("That isn't your shift.") }
  puzzle_of(db, id).plan
}

pub data Published { id: Text, title: Text, plan: Plan }

// The shifts that the user has published, open or closed.
pub fn own_published(db: State, user: User) -> List<Published> {
  claim succeeds
  claim if succeeds {
    every row in result {
      db.shifts.row(row.id) is some(saved)
        and saved.author_id == user.id
        and saved.status != :draft
        and saved.title == row.title
        and saved_plan(db, row.id) == row.plan
    }
  }

  claim if succeeds {
    every id: Text {
      if db.shifts.row(id) is some(saved)
          and saved.author_id == user.id
          and saved.status != :draft {
        any row in result { row.id == id }
      }
    }
  }

  own = db.shifts.all().to_list().filter(((_, it)) => is_author(user, it) and it.status != :draft)
  own.map(((id, saved)) => Published { id, title: saved.title, plan: whole_plan(db, user, id) })
}

pub fn may_review(db: State, user: User, id: Str, saved: Shift) -> Bool {
  saved.status != :draft and (is_author(user, saved) or own_run(db, user, id)?.finish is not none)
}

// This is the only way to anyone else's run, and only the ranked ones leave it.
pub fn results(db: State, user: User, id: Str) -> Results {
  claim if succeeds {
    db.shifts.row(id)?.author_id == user.id
      or opened(db.runs.get((id, user.id)))?.finish is not none
  }

  claim if succeeds { result.are_those_of(db, id) }

  saved = published_shift(db, user, id)
  if not may_review(db, user, id, saved) {
    fail calls.forbidden("Finish your own run to see the review.")
  }

  gathered(db, id, saved)
}

fn gathered(db: State, id: Str, saved: Shift) -> Results {
  proved require db.shifts.row(id) == saved
  claim result.are_those_of(db, id)

  var found = Results { puzzle: puzzle_of(db, id) }
  for row in db.runs.all().under(id) {
    invariant found.are_those_so_far(db, id, other => _rest.rows_left().has((id, other)))

    run = opened(some(row.value())) else continue
    found.add_if_ranked(saved, row.key().1, run)
  }

  found
}
