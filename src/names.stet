// The names that people are shown by: which are allowed, which count as the same, and who has one.
import error
import unicode
import server/store
import ./state { State }

// A name as it's sent. It may be blank, so that `plain_name` is what refuses that.
pub type TypedName = Text where it.char_count() <= 100, "Enter a name of up to 100 characters."

// A name as it's saved. It needn't be plain, since older accounts keep theirs.
pub type UserName = TypedName where not it.is_blank()

// A name that can be taken now.
pub type PlainName = UserName where is_plain(it)

// Others can read it as it's written, and won't take it for their own row.
pub fn is_plain(name: Str) -> Bool {
  for char in name.chars {
    if char is '\u{202a}'..='\u{202e}' | '\u{2066}'..='\u{2069}' { return false }
  }

  key = name_key(name)
  not key.is_empty() and not key.contains("(you)")
}

// Two names count as the same if their keys are.
pub fn name_key(name: Str) -> Text {
  visible = unicode.split_where(name, char => unicode.is_default_ignorable(char)).join("")
  unicode.words(unicode.name_key(visible)).join(" ")
}

// This index isn't unique, since accounts that already share a name keep it.
pub data NameIndexes { by_key: store.Index<Text> }

pub NameIndexes is store.Indexes<Text, UserName> {
  fn add_keys(edit self, _id: Text, name: UserName) { @by_key.add(name_key(name)) }
}

pub fn name_of(db: State, user_id: Str) -> Text { db.names.get(user_id) else "" }

// Gives an account this name, unless it isn't plain or is another's.
pub fn give_name(edit db: State, user_id: Str, typed: TypedName) {
  own = db.names.get(user_id)

  // An older invitation can be sent again under exactly its name, even if that isn't plain.
  if own == typed { return }
  name = plain_name(typed)

  // A new spelling, such as "IVY" for "Ivy", has to be plain. But it isn't taken, though the index
  // finds this account under it, and maybe an older one that shares it.
  key = name_key(name)
  is_respelled = own is some(earlier) and name_key(earlier) == key
  if not is_respelled and db.names.count_by(it => it.by_key, key) > 0 {
    fail refuse_name("That name is taken. Add an initial or a surname.")
  }

  db.names.put(user_id, name)
}

pub fn plain_name(typed: Str) -> PlainName {
  PlainName.of(typed) else fail refuse_name("Use a plain name that others can read.")
}

fn refuse_name(why: error.Sentence) -> error.Error {
  error.with_field(error.bad_request(why), "name")
}
