// Joining, signing in, and a user's own account.
import calls { Edit }
import server/backend { Password, Session, User }
import ./access
import ./account_mail
import ./petition { Lot }
import ./roles { Role }
import ./state { Account, database, State }

pub type UserName = state.UserName

pub fn name_of(db: State, user_id: Str) -> Text { db.accounts.get(user_id)?.name else "" }

pub fn is_owner(db: State, user_id: Str, lot: Lot) -> Bool {
  // The rules and the code both call this, so only its claim would notice a mistake in it.
  claim result == (db.accounts.row(user_id) is some(account) and lot.owner_email() == account.email)

  email = lot.owner_email() else return false
  db.accounts.get(user_id)?.email == email
}

export query my_name(user: User, db: State) -> UserName {
  db.accounts.get(user.id)?.name else panic("joining saves an account")
}

// A clerk's name goes on the certificates that they make, and the first admin starts without one.
export mutation rename(user: User, edit db: State, change: Edit<UserName>) -> UserName {
  var saved = db.accounts.get(user.id) else panic("joining saves an account")
  saved.name = change.over(saved.name)
  db.accounts.put(user.id, saved)
  saved.name
}

export query is_clerk(user: User) -> Bool { access.is_clerk(user) }
export query is_admin(user: User) -> Bool { user.role >= Role.admin.rank() }

// The page calls this twice: the first call mails a code, and the second brings it. Without that, a
// stranger could take someone's address, and be given their records by staff who go by it. The
// function that's passed last runs in the transaction that adds the user. It can refuse them or
// save rows.
export mutation join(
  edit session: Session,
  name: UserName,
  email: Text,
  password: Password,
  code: Text?,
) by anyone {
  safe to repeat

  account_mail.check_can_send()
  backend.sign_up_with_code(edit session, email, password, code, database, (draft, user) => {
    draft.state.accounts.insert(user.id, Account(name, user.name))
  })
}

export mutation sign_in(edit session: Session, email: Text, password: Password) by anyone {
  safe to repeat

  backend.sign_in(edit session, email, password, database)
}

export mutation change_password(
  edit session: Session,
  user: User,
  old_password: Password,
  new_password: Password,
) {
  backend.change_password(edit session, user, old_password, new_password, database, (_, _) => {})
}
