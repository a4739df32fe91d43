// How a clerk lists the lots along a road. Each export's `id` is the petition's.
import calls { Edit, Seen }
import server/backend { Staff, User }
import ./access
import ./pasted_lots
import ./petition { Lot, LotDetails }
import ./state { State }

export query list(clerk: Staff, db: State, id: Text) -> List<Lot> {
  access.petition(db, User.of_staff(clerk), id).lots
}

export mutation add(clerk: Staff, edit db: State, id: Text, details: LotDetails) {
  var saved = access.petition_to_change(db, clerk, id)
  saved.add_lot(details)
  db.petitions.put(id, saved)
}

// Adds all of the lots at the end of the road, or else none. Returns how many there were.
export mutation paste(clerk: Staff, edit db: State, id: Text, text: Text) -> Int {
  var saved = access.petition_to_change(db, clerk, id)
  pasted = pasted_lots.read(text)
  for details in pasted {
    saved.add_lot(details) catch refusal { fail calls.invalid(refusal.message, field: "text") }
  }

  db.petitions.put(id, saved)
  pasted.size
}

export mutation correct(
  clerk: Staff,
  edit db: State,
  id: Text,
  lot_id: Int,
  change: Edit<LotDetails>,
) -> LotDetails {
  var saved = access.petition_to_change(db, clerk, id)
  position = saved.position_of(lot_id)
  details = change.over(saved.lots[position].details)
  if details == saved.lots[position].details { return details }

  saved.correct_lot(position, details)
  db.petitions.put(id, saved)
  details
}

export mutation move(clerk: Staff, edit db: State, id: Text, lot_id: Int, before_id: Int?) {
  var saved = access.petition_to_change(db, clerk, id)
  saved.move_lot(lot_id, before_id)
  db.petitions.put(id, saved)
}

export mutation remove(clerk: Staff, edit db: State, id: Text, seen: Seen<Lot>) {
  var saved = access.petition_to_change(db, clerk, id)
  position = saved.position_of(seen.value.id)
  seen.check_unchanged(saved.lots[position])
  saved.remove_lot(position)
  db.petitions.put(id, saved)
}
