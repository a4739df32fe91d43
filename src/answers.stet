// How an owner signs, declines or withdraws.
import calls { Seen }
import server/backend { Tx, User }
import server/private_rows { Private }
import ../share/measures { dollars, Usd }
import ./access
import ./answer { Answer }
import ./history
import ./petition { Lot, Petition }
import ./state { State }

pub type Choice = answer.Choice

// What an owner was shown, which the page sends back with their choice. It has their last answer,
// so that a request that arrives late can't undo a newer one.
pub data Ballot {
  petition_id: Text,
  lot_id: Int,
  lot_revision: Int,
  charge: Usd,
  last_choice: Choice?,
  answered_at: Moment?,
}

pub fn ballot(db: State, user: User, id: Str, saved: Petition, lot: Lot) -> Ballot {
  last = access.answer(db, user, id, lot.id)
  Ballot {
    petition_id: id,
    lot_id: lot.id,
    lot_revision: lot.revision,
    charge: saved.charge_for(lot),
    last_choice: last?.choice,
    answered_at: last?.at,
  }
}

export mutation give(user: User, edit db: State, edit tx: Tx, seen: Seen<Ballot>, choice: Choice) {
  id = seen.value.petition_id
  saved = access.petition(db, user, id)
  lot = access.lot_to_answer(db, user, saved, seen.value.lot_id)
  current = ballot(db, user, id, saved, lot)
  seen.check_unchanged(current, message: why_stale(seen.value, current))
  if choice is :withdrawn and not db.is_signed(id, saved, lot) {
    fail calls.invalid("This lot has no signature to withdraw.")
  }

  given = Answer { choice, lot, charge: saved.charge_for(lot), at: tx.now }
  db.answers.put((id, lot.id), Private(tx.user_id, given))
  what: Text = "{verb(choice)} for {lot.details.address}, at an estimated {dollars(given.charge)}"
  history.record(edit db, tx, id, what)
}

table verb(choice: Choice) -> Str {
  :signed    => "Signed"
  :declined  => "Declined"
  :withdrawn => "Withdrew the signature"
}

fn why_stale(seen: Ballot, current: Ballot) -> Text {
  if seen.charge != current.charge {
    "Your estimated charge has just changed to {dollars(current.charge)}, so nothing was saved. Please look again."
  } else if seen.lot_revision != current.lot_revision {
    "The clerk has just changed this lot, so nothing was saved. Please look again."
  } else {
    "You've just answered for this lot somewhere else, so nothing was saved. Please look again."
  }
}
