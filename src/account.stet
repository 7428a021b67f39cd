// Signing in, and a user's own account. Nobody joins by themselves: see `people.invite`.
import server/backend { Password, Session, User }
import ./access
import ./people
import ./state { database, State }

pub data Me { name: Text, is_manager: Bool }

export query me(user: User, db: State) -> Me {
  Me { name: people.name_tag(db, user.id).name, is_manager: access.viewer(user).is_manager }
}

export mutation sign_in(edit session: Session, email: Text, password: Password) by anyone {
  safe to repeat

  backend.sign_in(edit session, email, password, database)
}

export mutation change_password(
  edit session: Session,
  user: User,
  old_password: Password,
  new_password: Password,
) {
  backend.change_password(edit session, user, old_password, new_password, database, (_, _) => {})
}
