// Signing in, and a user's own account.
import server/backend { Password, Session, User }
import server/members
import ./access
import ./roles { Role }
import ./state { database, State }

// `family_id` is none for the teacher.
pub data Me { name: Text, is_teacher: Bool, family_id: Text? }

// The teacher's account comes from the server's settings. If the role went to whoever came first, a
// stranger could take over a new server.
pub fn add_teacher() {
  members.add_admin_from_env_with(
    "ADMIN_EMAIL",
    "ADMIN_PASSWORD",
    database,
    Role.teacher.rank(),
    (_, _) => {},
  )
}

export query me(user: User, db: State) -> Me {
  if access.is_teacher(user) {
    return Me { name: "Teacher", is_teacher: true, family_id: none }
  }

  family = access.family(db, user, access.own_family_id(db, user) else "")
  name = family.parents(db).first_where(parent => parent.id == user.id)?.name else family.name
  Me { name, is_teacher: false, family_id: family.id }
}

export mutation sign_in(edit session: Session, email: Text, password: Password) by anyone {
  safe to repeat

  backend.sign_in(edit session, email, password, database)
}

export mutation change_password(
  edit session: Session,
  user: User,
  old_password: Password,
  new_password: Password,
) {
  backend.change_password(edit session, user, old_password, new_password, database, (_, _) => {})
}
