// The list of shifts.
import server/backend { User }
import ./access
import ./account
import ./state { Shift, State, Status }

// What anyone who can see a shift may know about it.
pub data Heading {
  id: Text,
  title: Text,
  briefing: Text,
  author: Text,
  status: Status,
  is_mine: Bool,
}

pub fn heading_of(db: State, user: User, id: Str, shift: Shift) -> Heading {
  Shift { title, briefing, status, .. } = shift
  Heading {
    id,
    title,
    briefing,
    author: account.name_of(db, shift.author_id),
    status,
    is_mine: access.is_author(user, shift),
  }
}

export query list(user: User, db: State) -> List<Heading> {
  access.shifts(db, user).map(((id, shift)) => heading_of(db, user, id, shift))
}
