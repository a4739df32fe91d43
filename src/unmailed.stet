// Keeps track of the lots that are unmailed, which clerks see marked "Mail not sent".
import ./petition { Lot }
import ./state { State }

// Call this when mail is queued that asks for these lots' answers.
pub fn mark(edit db: State, id: Str, lots: [Lot]) {
  claim only_marked(old db, db, id, lots)

  for done, lot in lots {
    invariant only_marked(old db, db, id, lots[..done])

    if lot.details.email is not none { db.unsent_mail.put((id, lot.id), lot.revision) }
  }
}

// Whether each of these lots that has an email address is marked, and nothing else has changed.
spec fn only_marked(before: State, after: State, id: Str, lots: [Lot]) -> Bool {
  identical(after, State { ..before, unsent_mail: after.unsent_mail })
    and (every lot in lots {
      lot.details.email is none or is_marked(after, id, lots, lot.id)
    })
    and every key: (Text, Int) {
      after.unsent_mail.row(key) == before.unsent_mail.row(key)
        or (key.0 == id and is_marked(after, id, lots, key.1))
    }
}

spec fn is_marked(db: State, id: Str, lots: [Lot], lot_id: Int) -> Bool {
  any lot in lots {
    lot.id == lot_id and db.unsent_mail.row((id, lot_id)) == lot.revision
  }
}

// `mailed` has the lots as the mail gave them. One that has changed since needs another.
pub fn unmark(edit db: State, id: Str, mailed: [Lot]) {
  for lot in mailed {
    if db.unsent_mail.get((id, lot.id)) == lot.revision { db.unsent_mail.remove((id, lot.id)) }
  }
}
