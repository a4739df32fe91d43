// What the server saves, and the rules that every change has to follow. Rows are held in memory,
// and each change is synced to a log on disk before the reply is sent.
import server/members
import server/saved_state
import server/store
import ./petition { address_key, email_key, Lot, Petition }
import ./roles { Role }

// A form shows the message that follows each `where`.
pub type UserName = Text
  where not it.is_blank() and it.char_count() <= 100, "Enter a name of up to 100 characters."

// `email` is the address that they sign in with, as `email_key` gives it.
pub data Account { name: UserName, email: Text }

pub fn Account.new(name: UserName, email: Str) -> Account {
  Account { name, email: email_key(email) }
}

// `owner` finds the petitions that list a lot under an email address.
pub data PetitionIndexes { owner: store.Index<Text> }

pub PetitionIndexes is store.Indexes<Text, Petition> {
  fn add_keys(edit self, _id: Text, saved: Petition) {
    for email in saved.owner_emails() { @owner.add(email) }
  }
}

pub type State {
  pub accounts: store.Table<Text, Account> = store.Table(),  // by user id
  pub petitions: store.Table<Text, Petition, store.InMemory, PetitionIndexes> = store.Table(),
}

pub State is store.Tables

pub const database = saved_state.Database<State>.new()

// Users sign in with an email address that they've shown is theirs. Their session is in a cookie.
pub const store_options: saved_state.Options = saved_state.Options {
  members: members.Options {
    token_transport: :cookie,
    names: :confirmed_emails,
    top_role: Role.admin.rank(),  // so that an admin who leaves can be removed by another
  },
}

pub State is saved_state.Stored {
  keeps_members = true
  keeps_jobs = true
  staff_role = Role.clerk.rank()  // The lowest rank for an export that takes `Staff`.

  // This runs after every change, and nothing is saved if a rule is broken. Each `proved require`
  // has `stet prove` show that no mutation can break that rule. state.tests breaks each on purpose.
  fn rules(before: State, after: State, edit tx: saved_state.Tx) {
    State { accounts, petitions } = after
    is_clerk = tx.role >= Role.clerk.rank()

    // Lots are matched to people by this address, so even a clerk can't give an account another.
    has_own_email = accounts.all_changes(before.accounts, (id, _, account) => {
      saved = account else return is_clerk
      tx.members.get(id) is some(member) and saved.email == email_key(member.name)
    })

    tx.guard_rule("an account has the address that it signs in with", has_own_email)

    only_own_name =
      accounts.all_changes(before.accounts, (id, _, _) => is_clerk or id == tx.user_id)
    tx.guard_rule("only a clerk can set someone else's name", only_own_name)

    only_clerks = petitions.all_changes(before.petitions, (_, _, _) => is_clerk)
    kept_only_clerks = tx.keeps_rule("only a clerk can change a petition", only_clerks)
    proved require kept_only_clerks

    stays_open = petitions.all_changes(before.petitions, (_, was, now) => {
      was?.stage != :open or (now is some(saved) and saved.stage != :draft)
    })

    kept_open =
      tx.keeps_rule("a petition that has been opened is never deleted or hidden", stays_open)
    proved require kept_open

    no_repeats = petitions.all_new_values(
      before.petitions,
      saved => saved.lots,
      lots => {
        Set.of(lots.map(lot => lot.id)).size == lots.size
          and Set.of(lots.map(lot => address_key(lot.details.address))).size == lots.size
      },
    )

    tx.guard_rule("no lot is listed twice", no_repeats)
  }
}

pub fn State.is_owner(self, user_id: Str, lot: Lot) -> Bool {
  // The rules and the code both call this, so only its claim would notice a mistake in it.
  claim result == (@accounts.row(user_id) is some(account) and lot.owner_email() == account.email)

  email = lot.owner_email() else return false
  @accounts.get(user_id)?.email == email
}
