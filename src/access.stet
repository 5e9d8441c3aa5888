// Who may see and do what. Queries and mutations get their rows from these functions, and don't
// test the user themselves.
import calls
import server/backend { User }
import server/private_rows { Private }
import ../share/plan { Plan }
import ./roles { Role }
import ./state { Shift, State }

// main.stet lists the functions that may call this.
fn opened<T: Copy>(stored: Private<T>?) -> T? {
  row = try stored
  row.read(private_rows.read_as(row.owner))
}

// ## Shifts

fn may_see(user: User, saved: Shift) -> Bool { saved.author_id == user.id or saved.status is :open }

// Every shift that the user may know of, with its id, newest first.
pub fn shifts(db: State, user: User) -> List<(Text, Shift)> {
  db.shifts.all().reversed().to_list().filter(((_, saved)) => may_see(user, saved))
}

pub fn shift(db: State, user: User, id: Str) -> Shift {
  if db.shifts.get(id) is some(saved) and may_see(user, saved) { return saved }
  fail calls.not_found("There's no such shift.")
}

// ## Writing

pub fn check_may_write(user: User) {
  if user.role < Role.supervisor.rank() {
    fail calls.forbidden("Only a supervisor can write shifts.")
  }
}

pub fn own_draft(db: State, user: User, id: Str) -> Shift {
  check_may_write(user)
  saved = shift(db, user, id)
  if saved.status != :draft {
    fail calls.forbidden("This shift has been published, so it can't be changed.")
  }

  saved
}

// ## Secrets

// The sequence with its surprises.
pub fn whole_plan(db: State, user: User, id: Str) -> Plan {
  if shift(db, user, id).author_id != user.id { fail calls.forbidden("That isn't your shift.") }
  opened(db.puzzles.get(id))?.plan else panic("every shift has a puzzle")
}
