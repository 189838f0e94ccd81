// Creating an account, signing in, and changing a password.
import calls
import unicode
import server/backend { Password, Session, User }
import ./state { database, State }

pub type UserName = state.UserName

pub fn name_of(db: State, user_id: Str) -> Text {
  db.names.get(user_id) else panic("an account gets its name as it's created")
}

pub fn names_of(db: State, user_ids: [Text]) -> List<Text> { user_ids.map(id => name_of(db, id)) }

// This is none for a visitor.
export query my_name(user: User?, db: State) -> Text? by anyone {
  user.map(me => name_of(db, me.id))
}

// The function that's passed last runs in the transaction that adds the user.
export mutation join(edit session: Session, name: UserName, password: Password) by anyone {
  trimmed = UserName.of(unicode.trim(name)) else fail calls.invalid("Enter a name.", field: "name")

  // A browser draws several spaces as one, so the name could pass for someone else's.
  if trimmed.contains("  ") {
    fail calls.invalid("Put just one space between words.", field: "name")
  }

  if mixes_alphabets(trimmed) {
    fail calls.invalid("Use one alphabet in your name.", field: "name")
  }

  backend.sign_up(edit session, trimmed, password, database, (draft, user) => {
    draft.state.names.insert(user.id, trimmed)
  })
}

// Many Cyrillic and Greek letters look like Latin ones, so such a name could pass for a friend's.
fn mixes_alphabets(name: Str) -> Bool {
  name.chars.any(c => c is 'A'..='Z' | 'a'..='z')
    and name.chars.any(c => unicode.is_letter(c) and unicode.script(c) is :cyrillic | :greek)
}

export mutation sign_in(edit session: Session, name: Text, password: Password) by anyone {
  safe to repeat

  backend.sign_in(edit session, unicode.trim(name), password, database)
}

export mutation change_password(
  edit session: Session,
  user: User,
  old_password: Password,
  new_password: Password,
) {
  backend.change_password(edit session, user, old_password, new_password, database, (_, _) => {})
}
