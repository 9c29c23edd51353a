// Signing in, and a user's own account.
import calls
import server/backend { Password, Session, User }
import ../share/jobs { Job }
import ./access
import ./roles
import ./roles { Role }
import ./state { database, State }

pub type UserName = state.UserName

pub fn name_of(db: State, user_id: Str) -> Text { db.names.get(user_id) else "" }

// The page offers a person only their `jobs`.
pub data Me { name: UserName, role: Role, jobs: List<Job> }

export query me(user: User, db: State) -> Me {
  Me {
    name: db.names.get(user.id) else panic("every account has a name"),
    role: roles.with_rank(user.role),
    jobs: Job.all.filter(job => access.may(user.role, job)),
  }
}

// This always refuses, and the page never calls it. People get an account by `people.invite`.
// allow(unread): The parameters keep their names, so that a call still gets this refusal.
export mutation join(
  edit session: Session,
  name: UserName,
  email: Text,
  password: Password,
  code: Text?,
) by anyone {
  safe to repeat

  fail calls.forbidden("You need an invitation to join.")
}

export mutation sign_in(edit session: Session, email: Text, password: Password) by anyone {
  safe to repeat

  backend.sign_in(edit session, email, password, database)
}

export mutation change_password(
  edit session: Session,
  user: User,
  old_password: Password,
  new_password: Password,
) {
  backend.change_password(edit session, user, old_password, new_password, database, (_, _) => {})
}
