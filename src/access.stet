// Who may see and do what. Queries and mutations get their rows from these functions, and don't
// test the user themselves.
import calls
import email { Email }
import server/backend { Staff, Tx, User }
import server/private_rows
import ./account { is_owner }
import ./answer { Answer }
import ./codes
import ./petition { email_key, Lot, LotDetails, Petition }
import ./roles { Role }
import ./state { Event, State }

pub fn is_clerk(user: User) -> Bool { user.role >= Role.clerk.rank() }

pub fn owns(db: State, user: User, lot: Lot) -> Bool { is_owner(db, user.id, lot) }

pub fn may_see(db: State, user: User, saved: Petition) -> Bool {
  claim result
    == (user.role >= Role.clerk.rank()
      or (saved.stage != :draft and any lot in saved.lots { is_owner(db, user.id, lot) }))

  is_clerk(user) or (saved.stage is not :draft and saved.lots.any(lot => owns(db, user, lot)))
}

// Returns the petitions that the user may see, with their ids, newest first.
pub fn petitions(db: State, user: User) -> List<(Text, Petition)> {
  claim every listed in result { may_see(db, user, listed.1) }
  claim every listed in result { db.petitions.row(listed.0) == listed.1 }
  claim every id: Text {
    if db.petitions.row(id) is some(saved) and may_see(db, user, saved) { result.has((id, saved)) }
  }

  if is_clerk(user) { return db.petitions.all().to_list().reversed() }
  account = db.accounts.get(user.id) else return []
  listing_them = db.petitions.all_with_key(it => it.owner, account.email).to_list()
  prove every id: Text {
    if db.petitions.row(id) is some(saved) and may_see(db, user, saved) {
      saved.owner_emails().has(account.email)
    }
  }

  prove every id: Text {
    if db.petitions.row(id) is some(saved) and may_see(db, user, saved) {
      db.petitions.rows_with(it => it.owner, account.email).has(id)
    }
  }

  prove every id: Text {
    if db.petitions.row(id) is some(saved) and may_see(db, user, saved) {
      listing_them.has((id, saved))
    }
  }

  listing_them.filter(((_, saved)) => may_see(db, user, saved)).reversed()
}

// A petition that the user may not see gets the same answer as one that doesn't exist.
pub fn petition(db: State, user: User, id: Str) -> Petition {
  claim succeeds
    == (db.petitions.row(id) is some(asked)
      and (user.role >= Role.clerk.rank()
        or (asked.stage != :draft and any lot in asked.lots { is_owner(db, user.id, lot) })))

  claim if succeeds { db.petitions.row(id) == result }

  if db.petitions.get(id) is some(saved) and may_see(db, user, saved) { return saved }
  fail calls.not_found("There's no such petition, or it doesn't list a lot of yours.")
}

pub fn petition_to_change(db: State, clerk: Staff, id: Str) -> Petition {
  claim if clerk.role >= Role.clerk.rank() {
    succeeds == (db.petitions.row(id)?.stage is some(:draft | :open))
  }

  claim if succeeds { db.petitions.row(id) == result }

  saved = petition(db, User.of_staff(clerk), id)
  check_not_final(saved)
  saved
}

fn check_not_final(saved: Petition) {
  match saved.stage {
    :draft | :open => {}
    :certified(_) => fail calls.invalid("This petition has been certified, so it can't be changed.")
    :closed(_) => fail calls.invalid("This petition has been closed, so it can't be changed.")
  }
}

// A clerk who could put their own address on a lot could sign for it. They may go on
// `correcting` a lot that's theirs already, so long as it stays the same lot.
pub fn check_may_list(
  db: State,
  tx: Tx,
  saved: Petition,
  details: LotDetails,
  field: Str,
  correcting: Lot? = none,
) {
  if correcting is some(lot) and is_owner(db, tx.user_id, lot) and lot.is_at(details.address) {
    return
  }

  email = details.email else return
  if saved.stage is :open and db.accounts.get(tx.user_id)?.email == email_key("{email}") {
    fail calls.invalid(
      "The petition is open, so another clerk has to put your email address on {details.address.trim()}.",
      field: field,
    )
  }
}

// Returns one of the user's own lots, on a petition that they can still answer.
pub fn lot_to_answer(db: State, user: User, saved: Petition, lot_id: Int) -> Lot {
  claim if succeeds {
    saved.lots.has(result) and result.id == lot_id and is_owner(db, user.id, result)
  }

  lot = saved.lots[saved.position_of(lot_id)]
  if not owns(db, user, lot) {
    fail calls.forbidden("Only a lot's owner can answer for it.")
  }

  check_not_final(saved)
  if saved.stage is :draft { fail calls.invalid("This petition isn't taking signatures.") }
  lot
}

// Clerks see the codes, so they can't claim a lot.
pub fn email_to_claim_with(db: State, tx: Tx) -> Email {
  claim if succeeds {
    tx.role < Role.clerk.rank() and db.accounts.row(tx.user_id)?.email == email_key("{result}")
  }

  if tx.role >= Role.clerk.rank() {
    fail calls.forbidden("Clerks and admins see the codes, so they can't claim a lot.")
  }

  account = db.accounts.get(tx.user_id) else panic("joining saves an account")
  if Email.read(account.email) is some(address) and email_key("{address}") == account.email {
    return address
  }

  fail calls.invalid(
    "Your account's email address can't be put on a lot. Please create an account with another, and use your code there."
  )
}

// Returns the petition that a code is for, with its id and the lot's position. There's one refusal,
// so that it doesn't say whether a code ever worked.
pub fn lot_to_claim(db: State, code: Str) -> (Text, Petition, Size) {
  claim if succeeds {
    db.petitions.row(result.0) == result.1
      and result.1.stage is :open
      and result.1.lots.get(result.2) is some(lot)
      and result.1.lots.find_where(listed => listed.id == lot.id) == result.2
      and lot.details.email is none
      and db.printed_notices.row((result.0, lot.id)) is some(notice)
      and notice.code_hash == codes.hash(code)
      and notice.lot.details == lot.details
  }

  if db.printed_notices.find(it => it.code_hash, codes.hash(code)) is some(((id, lot_id), notice))
      and db.petitions.get(id) is some(saved)
      and saved.stage is :open
      and saved.lots.find_where(lot => lot.id == lot_id) is some(position)
      and saved.lots[position].details == notice.lot.details
      and notice.lot.details.email is none {
    return (id, saved, position)
  }

  fail calls.invalid(
    "That code doesn't work. Check it against your latest notice, or contact the county tax clerk's office.",
    field: "code",
  )
}

pub fn may_read_answer(db: State, user: User, lot: Lot) -> Bool {
  is_clerk(user) or owns(db, user, lot)
}

// Returns none if there's no answer, or if it's someone else's and the user isn't a clerk.
pub fn answer(db: State, user: User, id: Str, lot_id: Int) -> Answer? {
  claim if result is not none {
    is_clerk(user) or db.answers.row((id, lot_id))?.owner == user.id
  }

  stored = try db.answers.get((id, lot_id))
  copy try stored.read(private_rows.read_as(if is_clerk(user) { stored.owner } else { user.id }))
}

// Returns a petition's history, oldest first. Only a clerk can be given as `Staff`.
pub fn events(db: State, _clerk: Staff, id: Str) -> List<Event> {
  rows = db.history.all().under(id).values()
  rows.filter_map(stored => copy try stored.read(private_rows.read_as(id)))
}
