// How an owner claims a lot, with the code on its notice.
import server/backend { Tx, User }
import ./access
import ./account { is_owner }
import ./codes
import ./history
import ./rules
import ./state { State }

// Returns the petition's id. This isn't a clerk's edit, so it's neither listed for owners nor
// mailed, as it would be by `changes.save`.
export mutation claim_lot(_: User, edit db: State, edit tx: Tx, code: Text) -> Text {
  // It takes the code on a lot's latest notice, and gives the caller that lot.
  claim if succeeds {
    db.petitions.row(result) is some(later) and any lot in later.lots {
      (old db).printed_notices.row((result, lot.id))?.code_hash == codes.hash(code)
        and is_owner(db, tx.user_id, lot)
    }
  }

  // Nobody can use that code again.
  claim if succeeds {
    every key: (Text, Int) { db.printed_notices.row(key)?.code_hash != codes.hash(code) }
  }

  // It signs nothing, and lists nothing for the neighbors.
  claim identical(db.answers, old db.answers) and identical(db.amendments, old db.amendments)

  email = access.email_to_claim_with(db, tx)
  var (id, saved, position) = access.lot_to_claim(db, code)
  lot = copy saved.lots[position]
  saved.give_lot(position, email)
  prove is_owner(db, tx.user_id, saved.lots[position])
  db.petitions.put(id, saved)
  db.printed_notices.remove((id, lot.id))
  prove rules.is_claim(old db, db, tx, id)

  // They can change their name later, so the entry has it as it is now.
  name = account.name_of(db, tx.user_id)
  history.record(edit db, tx, id, "{name} ({email}) claimed {lot.details.address} with its code")
  id
}
