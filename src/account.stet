// Joining, signing in, and a user's own account.
import calls { Edit }
import server/backend { Password, Session, User }
import ../share/joining { anyone_may_join }
import ./account_mail
import ./likeness
import ./roles { Role }
import ./state { database, State }

pub type UserName = state.UserName

pub fn name_of(db: State, user_id: Str) -> Text { db.names.get(user_id) else "" }

pub fn set_name(edit db: State, user_id: Str, name: UserName) {
  if db.names.get(user_id) != name { check_new_name(name) }
  db.names.put(user_id, name)
}

// This isn't part of UserName, since people could once take these names, and may still have them.
fn check_new_name(name: Str) {
  claim succeeds == (likeness.key(name) != "you" and likeness.key(name) != "someone")

  key = likeness.key(name)
  if key == "you" or key == "someone" {
    fail calls.invalid(
      "Choose another name. “You” and “Someone” would be confusing in a warning.",
      field: "name",
    )
  }
}

pub data Me { name: UserName, is_let_in: Bool, is_coordinator: Bool }

// This is all that a newcomer may read while they wait to be let in.
export query me(user: User, db: State) -> Me {
  Me {
    name: own_name(db, user),
    is_let_in: user.role >= Role.gardener.rank(),
    is_coordinator: user.role >= Role.coordinator.rank(),
  }
}

export mutation rename(user: User, edit db: State, name: Edit<UserName>) -> UserName {
  new_name = name.over(own_name(db, user))
  set_name(edit db, user.id, new_name)
  new_name
}

fn own_name(db: State, user: User) -> UserName {
  db.names.get(user.id) else panic("each account is saved with a name")
}

// The page calls this twice: the first call mails a code, and the second brings it. Without that, a
// stranger could take someone's address, and be given their records by staff who go by it. The
// function that's passed last runs in the transaction that adds the user. It can refuse them or
// save rows.
export mutation join(
  edit session: Session,
  name: UserName,
  email: Text,
  password: Password,
  code: Text?,
) by anyone {
  safe to repeat

  if not anyone_may_join { fail calls.forbidden("You need an invitation to join.") }
  check_new_name(name)
  account_mail.check_can_send()
  backend.sign_up_with_code(edit session, email, password, code, database, (draft, user) => {
    draft.state.names.insert(user.id, name)
  })
}

export mutation sign_in(edit session: Session, email: Text, password: Password) by anyone {
  safe to repeat

  backend.sign_in(edit session, email, password, database)
}

export mutation change_password(
  edit session: Session,
  user: User,
  old_password: Password,
  new_password: Password,
) {
  backend.change_password(edit session, user, old_password, new_password, database, (_, _) => {})
}
