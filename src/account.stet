// Joining, signing in, and a user's own account.
import calls { Edit }
import server/backend { Password, Session, User }
import ./access
import ./account_mail
import ./state { database, State }

pub type UserName = state.Name

pub fn name_of(db: State, user_id: Str) -> Text { db.names.get(user_id) else "" }

fn own_name(db: State, user: User) -> UserName {
  db.names.get(user.id) else panic("every account has a name")
}

// What the page needs to know to draw someone's menu. Only a treasurer has a `parish_id`.
pub data Me {
  id: Text,
  name: UserName,
  is_secretary: Bool,
  is_admin: Bool,
  parish_id: Text?,
  is_serving: Bool,
  applicants: Int,
}

export query me(user: User, db: State) -> Me {
  Me {
    id: user.id,
    name: own_name(db, user),
    is_secretary: access.is_secretary(user),
    is_admin: access.is_admin(user),
    parish_id: db.treasurers.get(user.id)?.parish_id,
    is_serving: db.treasurers.get(user.id)?.is_serving == true,
    applicants: if access.is_secretary(user) {
      db.applications.all().values().count(it => not it.is_turned_down)
    } else {
      0
    },
  }
}

export mutation rename(user: User, edit db: State, change: Edit<UserName>) -> UserName {
  name = change.over(own_name(db, user))
  db.names.put(user.id, name)
  name
}

// The page calls this twice: the first call mails a code, and the second brings it. Without that, a
// stranger could take someone's address, and be given their records by staff who go by it. The
// function that's passed last runs in the transaction that adds the user. It can refuse them or
// save rows.
export mutation join(
  edit session: Session,
  name: UserName,
  email: Text,
  password: Password,
  code: Text?,
) by anyone {
  safe to repeat

  account_mail.check_can_send()
  backend.sign_up_with_code(edit session, email, password, code, database, (draft, user) => {
    draft.state.names.insert(user.id, name)
  })
}

export mutation sign_in(edit session: Session, email: Text, password: Password) by anyone {
  safe to repeat

  backend.sign_in(edit session, email, password, database)
}

export mutation change_password(
  edit session: Session,
  user: User,
  old_password: Password,
  new_password: Password,
) {
  backend.change_password(edit session, user, old_password, new_password, database, (_, _) => {})
}
