// Signing in, and a user's own account. People get one by an invitation, from people.stet.
import calls
import server/backend { Now, Password, Session, User }
import ../share/years
import ../share/years { Year }
import ./access
import ./clock
import ./roles { Role }
import ./state { database, State }

pub type UserName = state.UserName

pub fn name_of(db: State, user_id: Str) -> Text { db.names.get(user_id) else "" }

// `usual_year` is the one that the app opens on.
pub data Me { name: Text, is_clerk: Bool, is_admin: Bool, usual_year: Year }

export query me(user: User, db: State, now: Now) -> Me {
  Me {
    name: name_of(db, user.id),
    is_clerk: access.is_clerk(user),
    is_admin: user.role >= Role.admin.rank(),
    usual_year: years.usual_year(clock.today(now)),
  }
}

// Nobody creates their own account, since a stranger could join under an employee's name, and be
// shown the leave that payroll then records for her. No page calls this, and it only refuses.
// allow(unread): without these names, a request to join would be refused as out of date instead.
export mutation join(name: UserName, email: Text, password: Password, code: Text?) by anyone {
  safe to repeat

  fail calls.forbidden("You need an invitation to join.")
}

export mutation sign_in(edit session: Session, email: Text, password: Password) by anyone {
  safe to repeat

  backend.sign_in(edit session, email, password, database)
}

export mutation change_password(
  edit session: Session,
  user: User,
  old_password: Password,
  new_password: Password,
) {
  backend.change_password(edit session, user, old_password, new_password, database, (_, _) => {})
}
