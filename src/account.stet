// Joining, signing in, and a user's own account.
import calls
import server/backend { Password, Session, User }
import ../share/joining { anyone_may_join }
import ./access
import ./account_mail
import ./roles { Role }
import ./state { database, State }

pub type UserName = state.UserName

pub fn name_of(db: State, user_id: Str) -> Text { db.names.get(user_id) else "" }

export query my_name(user: User, db: State) -> Text { name_of(db, user.id) }

export query is_commissioner(user: User) -> Bool { access.is_commissioner(user) }
export query is_admin(user: User) -> Bool { user.role >= Role.admin.rank() }

// The page calls this twice: the first call mails a code, and the second brings it. Without that, a
// stranger could take someone's address, and be given their records by staff who go by it. The
// function that's passed last runs in the transaction that adds the user. It can refuse them or
// save rows.
export mutation join(
  edit session: Session,
  name: UserName,
  email: Text,
  password: Password,
  code: Text?,
) by anyone {
  safe to repeat

  if not anyone_may_join { fail calls.forbidden("You need an invitation to join.") }

  // Mail to ann@münchen.example goes to ann@xn--mnchen-3ya.example, who could be counted twice.
  if not email.bytes.is_ascii() {
    fail calls.invalid(
      "An address with a character outside ASCII, such as an accented or full-width letter, can't create an account, since one mailbox can have several such spellings. Ask the commission for an invitation.",
      field: "email",
    )
  }

  // Mail to ann+2@ usually reaches ann@, who could then be counted twice.
  if email.cut_last('@') is (mailbox, some(_)) and mailbox.has('+') {
    fail calls.invalid(
      "An address with a plus sign can't create an account. Use your plain address, or ask the commission for an invitation.",
      field: "email",
    )
  }

  account_mail.check_can_send()
  backend.sign_up_with_code(edit session, email, password, code, database, (draft, user) => {
    draft.state.names.insert(user.id, name)
  })
}

export mutation sign_in(edit session: Session, email: Text, password: Password) by anyone {
  safe to repeat

  backend.sign_in(edit session, email, password, database)
}

export mutation change_password(
  edit session: Session,
  user: User,
  old_password: Password,
  new_password: Password,
) {
  backend.change_password(edit session, user, old_password, new_password, database, (_, _) => {})
}
