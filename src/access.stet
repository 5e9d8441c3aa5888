// Who may see and do what. Queries and mutations get their rows from these functions, and don't
// test the user themselves.
import server/backend { User }
import ./state { Shift, State }

fn may_see(user: User, saved: Shift) -> Bool { saved.author_id == user.id or saved.status is :open }

// Every shift that the user may know of, with its id, newest first.
pub fn shifts(db: State, user: User) -> List<(Text, Shift)> {
  db.shifts.all().reversed().to_list().filter(((_, saved)) => may_see(user, saved))
}
