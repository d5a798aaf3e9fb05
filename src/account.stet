// Joining, signing in, and a user's own account.
import server/backend { Password, Session, User }
import ./account_mail
import ./state { database }

// The page calls this twice: the first call mails a code, and the second brings it. Without that, a
// stranger could take someone's address.
export mutation join(
  edit session: Session,
  email: Text,
  password: Password,
  code: Text?,
) by anyone {
  safe to repeat

  account_mail.check_can_send()
  backend.sign_up_with_code(edit session, email, password, code, database, (_, _) => {})
}

// `login` is a grown-up's email address or a child's username. Tablets often add a space after it.
export mutation sign_in(edit session: Session, login: Text, password: Password) by anyone {
  safe to repeat

  backend.sign_in(edit session, login.trim(), password, database)
}

export mutation change_password(
  edit session: Session,
  user: User,
  old_password: Password,
  new_password: Password,
) {
  backend.change_password(edit session, user, old_password, new_password, database, (_, _) => {})
}
