// How an owner claims a lot, with the code on its notice.
import server/backend { Tx, User }
import ./access
import ./account
import ./history
import ./state { State }

// Returns the petition's id. This isn't a clerk's edit, so it's neither listed for owners nor
// mailed, as it would be by `changes.save`.
export mutation claim_lot(_: User, edit db: State, edit tx: Tx, code: Text) -> Text {
  email = access.email_to_claim_with(db, tx)
  var (id, saved, position) = access.lot_to_claim(db, code)
  lot = copy saved.lots[position]
  saved.give_lot(position, email)
  db.petitions.put(id, saved)
  db.printed_notices.remove((id, lot.id))

  // They can change their name later, so the entry has it as it is now.
  name = account.name_of(db, tx.user_id)
  history.record(edit db, tx, id, "{name} ({email}) claimed {lot.details.address} with its code")
  id
}
