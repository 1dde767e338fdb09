// Signing in, and a user's own account. People only join by invitation (people.stet).
import calls { Edit }
import server/backend { Password, Session, User }
import ../share/texts
import ./roles { Role }
import ./state { database, State }

pub type UserName = state.UserName

pub fn name_of(db: State, user_id: Str) -> Text { db.names.get(user_id) else "" }

// Anyone may keep the name that they have, even in a handbook that was saved with namesakes.
pub fn check_may_be_called(db: State, user_id: Str, name: Str) {
  is_theirs =
    db.names.get(user_id) is some(had) and texts.visible_key(had) == texts.visible_key(name)
  if not is_theirs and db.is_anyone_else_called(user_id, name) {
    fail calls.invalid("Someone else already has that name.", field: "name")
  }
}

pub data Me { id: Text, name: UserName, role: Role, may_write: Bool, is_admin: Bool }

export query me(user: User, db: State) -> Me {
  Me {
    id: user.id,
    name: name_of(db, user.id),
    role: roles.with_rank(user.role),
    may_write: state.may_write(user),
    is_admin: state.is_admin(user),
  }
}

// The first admin starts out as "Admin", which says little as the owner of a fact.
export mutation set_name(user: User, edit db: State, change: Edit<UserName>) -> UserName {
  name = change.over(name_of(db, user.id))
  check_may_be_called(db, user.id, name)
  db.names.put(user.id, name)
  name
}

export mutation sign_in(edit session: Session, email: Text, password: Password) by anyone {
  safe to repeat

  backend.sign_in(edit session, email, password, database)
}

export mutation change_password(
  edit session: Session,
  user: User,
  old_password: Password,
  new_password: Password,
) {
  backend.change_password(edit session, user, old_password, new_password, database, (_, _) => {})
}
