// Keeps track of the lots that are unmailed, which clerks see marked "Mail not sent". A lot gets a
// row in `State.unmailed` when its mail is queued, and is unmailed until that's sent or answered.
import server/private_rows
import ./petition { Lot }
import ./state { State }

// Whether the mail that asks for this lot's answer is refused or waiting, and is still needed.
pub fn is_unmailed(db: State, id: Str, lot: Lot) -> Bool {
  lot.details.email is not none
    and db.unmailed.get((id, lot.id)) == lot.revision
    and not has_answered(db, id, lot)
}

// Whether its owner has answered for the lot as it stands, and so knows of its charge. That holds
// even if the answer has been voided since.
pub fn has_answered(db: State, id: Str, lot: Lot) -> Bool {
  // The rules and the code both call this, so only its claim would notice a mistake in it.
  claim result
    == (db.answers.row((id, lot.id)) is some(stored)
      and stored.read(private_rows.read_as(stored.owner))?.lot == lot.as_answered())

  stored = db.answers.get((id, lot.id)) else return false
  given = stored.read(private_rows.read_as(stored.owner)) else return false
  given.lot == lot.as_answered()
}

// Call this when mail is queued that asks for these lots' answers.
pub fn mark(edit db: State, id: Str, lots: [Lot]) {
  claim only_added_rows(old db, db, id, lots)

  for done, lot in lots {
    invariant only_added_rows(old db, db, id, lots[..done])

    if lot.details.email is not none { db.unmailed.put((id, lot.id), lot.revision) }
  }
}

// Whether each of these lots that has an email address has its row, and nothing else has changed.
pub spec fn only_added_rows(before: State, after: State, id: Str, lots: [Lot]) -> Bool {
  identical(after, State { ..before, unmailed: after.unmailed })
    and (every lot in lots {
      lot.details.email is none or has_row_from(after, id, lots, lot.id)
    })
    and every key: (Text, Int) {
      after.unmailed.row(key) == before.unmailed.row(key)
        or (key.0 == id and has_row_from(after, id, lots, key.1))
    }
}

spec fn has_row_from(db: State, id: Str, lots: [Lot], lot_id: Int) -> Bool {
  any lot in lots {
    lot.id == lot_id and db.unmailed.row((id, lot_id)) == lot.revision
  }
}

// `mailed` has the lots as the mail gave them. One that has changed since needs another.
pub fn unmark(edit db: State, id: Str, mailed: [Lot]) {
  for lot in mailed {
    if db.unmailed.get((id, lot.id)) == lot.revision { db.unmailed.remove((id, lot.id)) }
  }
}
