// Signing in, and a user's own account. Any account can read the team's private data, so there's no
// way to join but by an invitation (people.stet).
part privacy/account

import calls
import calls { Edit }
import time
import server/backend { Now, Password, Session, User }
import ../share/roles { Role }
import ./state { database, State, Viewer }

pub type UserName = state.UserName

pub fn name_of(db: State, user_id: Str) -> Text { db.name_of(user_id) else "" }

// Who is looking at the page. `today` is the server's date, which is the one that releases go by.
pub data Me { name: Text, is_team: Bool, is_manager: Bool, today: time.Date }

export query me(user: User?, db: State, now: Now) -> Me by anyone {
  viewer = Viewer(user, now)
  Me {
    name: if user is some(member) { name_of(db, member.id) } else { "" },
    is_team: viewer.is_team,
    is_manager: viewer.is_manager,
    today: viewer.today,
  }
}

export query my_name(user: User, db: State) -> UserName {
  db.name_of(user.id) else panic("an account is saved with its name")
}

export mutation rename(user: User, edit db: State, change: Edit<UserName>) -> UserName {
  name = change.over(my_name(user, db))
  db.set_name(user.id, name)
  name
}

export query is_admin(user: User) -> Bool { user.role >= Role.admin.rank() }

export mutation sign_in(edit session: Session, email: Text, password: Password) by anyone {
  safe to repeat

  backend.sign_in(edit session, email, password, database)
}

export mutation change_password(
  edit session: Session,
  user: User,
  old_password: Password,
  new_password: Password,
) {
  backend.change_password(edit session, user, old_password, new_password, database, (_, _) => {})
}
