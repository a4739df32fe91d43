// What the server saves. Rows are held in memory, and each change is synced to a log on disk before
// the reply is sent. rules.stet has the rules that every change has to follow.
import server/members
import server/private_rows { Private }
import server/saved_state
import server/store
import ./answer { Answer }
import ./petition { email_key, Lot, Petition }
import ./roles { Role }
import ./rules

// A form shows the message that follows each `where`.
pub type UserName = Text
  where not it.is_blank() and it.char_count() <= 100, "Enter a name of up to 100 characters."

// `email` is the address that they sign in with, as `email_key` gives it.
pub data Account { name: UserName, email: Text }

pub fn Account.new(name: UserName, email: Str) -> Account {
  Account { name, email: email_key(email) }
}

// `owner` finds the petitions that list a lot under an email address.
pub data PetitionIndexes { owner: store.Index<Text> }

pub PetitionIndexes is store.Indexes<Text, Petition> {
  fn add_keys(edit self, _id: Text, saved: Petition) {
    for email in saved.owner_emails() { @owner.add(email) }
  }
}

pub type State {
  pub accounts: store.Table<Text, Account> = store.Table(),  // by user id
  pub petitions: store.Table<Text, Petition, store.InMemory, PetitionIndexes> = store.Table(),

  // The latest answer for each lot, by the ids of its petition and its lot.
  pub answers: store.Table<(Text, Int), Private<Answer>> = store.Table(),
}

pub State is store.Tables

pub const database = saved_state.Database<State>.new()

// Users sign in with an email address that they've shown is theirs. Their session is in a cookie.
pub const store_options: saved_state.Options = saved_state.Options {
  members: members.Options {
    token_transport: :cookie,
    names: :confirmed_emails,
    top_role: Role.admin.rank(),  // so that an admin who leaves can be removed by another
  },
}

pub State is saved_state.Stored {
  keeps_members = true
  keeps_jobs = true
  staff_role = Role.clerk.rank()  // The lowest rank for an export that takes `Staff`.

  // This runs after every change, and nothing is saved if a rule is broken.
  fn rules(before: State, after: State, edit tx: saved_state.Tx) {
    // A new table won't compile until it's listed here, as a reminder to give it a rule.
    State { accounts: _, petitions: _, answers: _ } = after
    rules.for_accounts(before, after, edit tx)
    rules.for_petitions(before, after, edit tx)
    rules.for_answers(before, after, edit tx)
  }
}

pub fn State.is_owner(self, user_id: Str, lot: Lot) -> Bool {
  // The rules and the code both call this, so only its claim would notice a mistake in it.
  claim result == (@accounts.row(user_id) is some(account) and lot.owner_email() == account.email)

  email = lot.owner_email() else return false
  @accounts.get(user_id)?.email == email
}

// Whether a lot counts as support. Neighbors may know this much about an answer, and no more.
pub fn State.is_signed(self, id: Str, saved: Petition, lot: Lot) -> Bool {
  claim result
    == (@answers.row((id, lot.id)) is some(stored)
      and stored.read(private_rows.read_as(stored.owner)) is some(given)
      and given.choice == :signed
      and given.lot == lot
      and given.charge == saved.charge_for(lot))

  stored = @answers.get((id, lot.id)) else return false
  given = stored.read(private_rows.read_as(stored.owner)) else return false
  given.choice is :signed and given.is_current(saved, lot)
}
