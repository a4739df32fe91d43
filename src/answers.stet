// How an owner signs, declines or withdraws.
import calls { Seen }
import server/backend { Tx, User }
import server/private_rows { Private }
import ../share/measures { dollars, Usd }
import ./access
import ./account { is_owner }
import ./answer { Answer }
import ./history
import ./petition { Lot, Petition }
import ./state { State }
import ./support { is_signed }

pub type Choice = answer.Choice

// Each answer is kept in the history for good, so without a limit one owner could fill the server.
// It never stops a withdrawal, and each of those takes a signature.
const max_answers = 50

pub fn times_answered(db: State, user: User, id: Str, lot: Lot) -> Int {
  // The claims about the limit call this, so only its own would notice if it counted a seller's
  // answers, or those from before the clerk's change.
  claim if result != 0 {
    db.answers.row((id, lot.id)) is some(stored)
      and stored.read(private_rows.read_as(stored.owner)) is some(given)
      and (given.lot, given.count) == (lot.as_answered(), result)
  }

  last = access.answer(db, user, id, lot.id) else return 0
  if last.lot == lot.as_answered() { last.count } else { 0 }
}

// What an owner was shown, which the page sends back with their choice. It has their last answer,
// so that a request that arrives late can't undo a newer one.
pub data Ballot {
  petition_id: Text,
  lot_id: Int,
  lot_revision: Int,
  charge: Usd,
  last_choice: Choice?,
  answered_at: Moment?,
}

pub fn ballot(db: State, user: User, id: Str, saved: Petition, lot: Lot) -> Ballot {
  last = access.answer(db, user, id, lot.id)
  Ballot {
    petition_id: id,
    lot_id: lot.id,
    lot_revision: lot.revision,
    charge: saved.charge_for(lot),
    last_choice: last?.choice,
    answered_at: last?.at,
  }
}

export mutation give(user: User, edit db: State, edit tx: Tx, seen: Seen<Ballot>, choice: Choice) {
  // The rules would all hold if every answer were refused, so this claims exactly when one is
  // taken.
  claim succeeds == is_valid(old db, user, seen.value, choice)
  claim if succeeds { is_saved(db, tx.user_id, seen.value, choice) }

  // It changes nobody else's answer, and no lot or account.
  claim db.answers.differs_only_at(old db.answers, (seen.value.petition_id, seen.value.lot_id))
  claim identical(db.petitions, old db.petitions) and identical(db.accounts, old db.accounts)

  id = seen.value.petition_id
  saved = access.petition(db, user, id)
  lot = access.lot_to_answer(db, user, saved, seen.value.lot_id)
  current = ballot(db, user, id, saved, lot)
  seen.check_unchanged(current, message: why_stale(seen.value, current))
  if choice is :withdrawn and not is_signed(db, id, saved, lot) {
    fail calls.invalid("This lot has no signature to withdraw.")
  }

  count = times_answered(db, user, id, lot) + 1
  if count > max_answers and choice is not :withdrawn {
    fail calls.invalid(
      "You've answered {max_answers} times for this lot, which is the limit. Please contact the clerk."
    )
  }

  given = Answer {
    choice,
    lot: lot.as_answered(),
    charge: saved.charge_for(lot),
    at: tx.now,
    count,
  }

  db.answers.put((id, lot.id), Private(tx.user_id, given))
  what: Text = "{verb(choice)} for {lot.details.address}, at an estimated {dollars(given.charge)}"
  history.record(edit db, tx, id, what)
}

// This doesn't call `ballot`, so that it would notice if that left something out.
spec fn is_valid(db: State, user: User, seen: Ballot, choice: Choice) -> Bool {
  saved = db.petitions.row(seen.petition_id) else return false
  lot = saved.lots.first_where(listed => listed.id == seen.lot_id) else return false
  last = access.answer(db, user, seen.petition_id, lot.id)
  saved.stage is :open
    and is_owner(db, user.id, lot)
    and (seen.lot_revision, seen.charge) == (lot.revision, saved.charge_for(lot))
    and (seen.last_choice, seen.answered_at) == (last?.choice, last?.at)
    and (choice is not :withdrawn or is_signed(db, seen.petition_id, saved, lot))
    and (choice is :withdrawn or times_answered(db, user, seen.petition_id, lot) < 50)
}

// Whether the lot's answer is this choice, for the charge that was seen, and counts as it should.
spec fn is_saved(db: State, user_id: Str, seen: Ballot, choice: Choice) -> Bool {
  saved = db.petitions.row(seen.petition_id) else return false
  lot = saved.lots.first_where(listed => listed.id == seen.lot_id) else return false
  stored = db.answers.row((seen.petition_id, lot.id)) else return false
  given = stored.read(private_rows.read_as(user_id)) else return false
  (given.choice, given.lot, given.charge) == (choice, lot.as_answered(), seen.charge)
    and is_signed(db, seen.petition_id, saved, lot) == (choice is :signed)
}

table verb(choice: Choice) -> Str {
  :signed    => "Signed"
  :declined  => "Declined"
  :withdrawn => "Withdrew the signature"
}

fn why_stale(seen: Ballot, current: Ballot) -> Text {
  if seen.charge != current.charge {
    "Your estimated charge has just changed to {dollars(current.charge)}, so nothing was saved. Please look again."
  } else if seen.lot_revision != current.lot_revision {
    "The clerk has just changed this lot, so nothing was saved. Please look again."
  } else {
    "You've just answered for this lot somewhere else, so nothing was saved. Please look again."
  }
}
