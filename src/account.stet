// Joining, signing in, and a user's own account.
import calls
import error
import server/backend { Password, Session, User }
import ../share/joining { anyone_may_join }
import ./access
import ./account_mail
import ./state { database, name_key, PlainName, State }

// A name as it's sent, which may be refused.
pub type TypedName = Text where it.char_count() <= 100, "Enter a name of up to 100 characters."

pub fn name_of(db: State, user_id: Str) -> Text { db.names.get(user_id) else "" }

fn refuse_name(why: error.Sentence) -> error.Error {
  error.with_field(error.bad_request(why), "name")
}

fn plain_name(typed: Str) -> PlainName {
  PlainName.of(typed) else fail refuse_name("Use a plain name that others can read.")
}

// Gives an account this name, unless it's another's or isn't plain. It can keep the one that it
// has.
pub fn give_name(edit db: State, user_id: Str, typed: TypedName) {
  if db.names.get(user_id) == typed { return }
  name = plain_name(typed)
  key = name_key(name)
  is_own = db.names.get(user_id) is some(own) and name_key(own) == key
  if not is_own and db.names.count_by(it => it.by_key, key) > 0 {
    fail refuse_name("That name is taken. Add an initial or a surname.")
  }

  db.names.put(user_id, name)
}

export query my_name(user: User, db: State) -> Text { name_of(db, user.id) }

export query is_staff(user: User) -> Bool { access.is_staff(user.role) }
export query is_admin(user: User) -> Bool { access.is_admin(user.role) }

// The page calls this twice: the first call mails a code, and the second brings it. Without that, a
// stranger could take someone's address, and be given their records by staff who go by it. The
// function that's passed last runs in the transaction that adds the user. It can refuse them or
// save rows.
export mutation join(
  edit session: Session,
  name: TypedName,
  email: Text,
  password: Password,
  code: Text?,
) by anyone {
  safe to repeat

  if not anyone_may_join { fail calls.forbidden("You need an invitation to join.") }
  account_mail.check_can_send()
  _ = plain_name(name)  // so that they're told before a code is mailed
  backend.sign_up_with_code(edit session, email, password, code, database, (draft, user) => {
    give_name(edit draft.state, user.id, name)
  })
}

export mutation sign_in(edit session: Session, email: Text, password: Password) by anyone {
  safe to repeat

  backend.sign_in(edit session, email, password, database)
}

export mutation change_password(
  edit session: Session,
  user: User,
  old_password: Password,
  new_password: Password,
) {
  backend.change_password(edit session, user, old_password, new_password, database, (_, _) => {})
}
