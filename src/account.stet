// Joining, signing in, and a user's own account.
import calls { Edit }
import server/backend { Now, Password, Session, Tx, User }
import ../share/joining { anyone_may_join }
import ./account_mail
import ./maintainer { Standing }
import ./roles
import ./state { database, State }

pub type UserName = state.UserName

// `standing` is none for someone who isn't a maintainer.
pub data Me { name: UserName, is_chair: Bool, standing: Standing?, wants_mail: Bool }

export query me(user: User, now: Now, db: State) -> Me {
  Me {
    name: db.own_name(user),
    is_chair: roles.is_chair(user.role),
    standing: db.own_standing(user, now),
    wants_mail: db.own_mail_choice(user),
  }
}

export mutation rename(
  user: User,
  edit db: State,
  edit tx: Tx,
  change: Edit<UserName>,
) -> UserName {
  name = change.over(db.own_name(user))
  db.set_name(tx, user.id, name)
  db.own_name(user)
}

export mutation choose_mail(edit db: State, edit tx: Tx, is_wanted: Bool) {
  db.choose_mail(tx, is_wanted)
}

// The page calls this twice: the first call mails a code, and the second brings it. Without that, a
// stranger could take someone's address, and be admitted by a chair who goes by it. The
// function that's passed last runs in the transaction that adds the user. It can refuse them or
// save rows.
export mutation join(
  edit session: Session,
  name: UserName,
  email: Text,
  password: Password,
  code: Text?,
) by anyone {
  safe to repeat

  if not anyone_may_join { fail calls.forbidden("You need an invitation to join.") }
  account_mail.check_can_send()
  backend.sign_up_with_code(edit session, email, password, code, database, (draft, user) => {
    draft.state.name_new_account(user.id, name)
  })
}

export mutation sign_in(edit session: Session, email: Text, password: Password) by anyone {
  safe to repeat

  backend.sign_in(edit session, email, password, database)
}

export mutation change_password(
  edit session: Session,
  user: User,
  old_password: Password,
  new_password: Password,
) {
  backend.change_password(edit session, user, old_password, new_password, database, (_, _) => {})
}
