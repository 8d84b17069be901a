// Signing in, and a user's own account.
import calls { Edit }
import server/backend { Password, Session, User }
import ./access
import ./roles
import ./state { database, State }

pub type UserName = state.UserName

pub fn name_of(db: State, user_id: Str) -> Text { db.names.get(user_id) else "" }

export query my_name(user: User, db: State) -> UserName { saved_name(db, user.id) }

fn saved_name(db: State, user_id: Str) -> UserName {
  db.names.get(user_id) else panic("every account is saved with a name")
}

export query is_officer(user: User) -> Bool { roles.is_officer(user.role) }

// Everyone's email address by their id, for an officer. The logs can't have these themselves, since
// a query that takes `db` can't read the accounts. A skipper gets none, and not a refusal, so a
// screen that's open when its officer is demoted carries on without them.
export query addresses(user: User) -> Map<Text, Text> {
  claim roles.is_officer(user.role) or (succeeds and result.is_empty())

  if not access.may_identify_authors(access.reader(user)) { return Map() }
  Map.of(database.members().list().items, member => (member.id, member.name))
}

export mutation rename(user: User, edit db: State, change: Edit<UserName>) -> UserName {
  name = change.over(saved_name(db, user.id))
  db.names.put(user.id, name)
  name
}

// Everyone is invited. This is only here to tell a caller so, and no page calls it.
export mutation join(
  edit _session: Session,
  name: UserName,
  email: Text,
  password: Password,
  code: Text?,
) by anyone {
  safe to repeat

  // No code is mailed, and none that an earlier release mailed is accepted.
  claim fails and backend.sign_up_with_code never called

  _ = (name, email, password, code)  // A call is read by these names.
  fail calls.forbidden("You need an invitation to join.")
}

export mutation sign_in(edit session: Session, email: Text, password: Password) by anyone {
  safe to repeat

  backend.sign_in(edit session, email, password, database)
}

export mutation change_password(
  edit session: Session,
  user: User,
  old_password: Password,
  new_password: Password,
) {
  backend.change_password(edit session, user, old_password, new_password, database, (_, _) => {})
}
