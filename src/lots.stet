// How a clerk lists the lots along a road. Each export's `id` is the petition's.
import calls { Edit, Seen }
import server/backend { Staff, Tx, User }
import ./access
import ./account { is_owner }
import ./amendment { addition, Change, removal }
import ./changes
import ./history { describe_lot }
import ./overlaps
import ./pasted_lots
import ./petition { Lot, LotDetails, Petition }
import ./state { State }
import ./unmailed { is_unmailed }

export query list(clerk: Staff, db: State, id: Text) -> List<Lot> {
  access.petition(db, User.of_staff(clerk), id).lots
}

// Gives the ids of the lots to mark "Mail not sent".
export query unmailed(clerk: Staff, db: State, id: Text) -> List<Int> {
  saved = access.petition(db, User.of_staff(clerk), id)
  saved.lots.filter(lot => is_unmailed(db, id, lot)).map(lot => lot.id)
}

export mutation add(clerk: Staff, edit db: State, edit tx: Tx, id: Text, details: LotDetails) {
  var saved = access.petition_to_change(db, clerk, id)
  access.check_may_list(db, tx, saved, details, "email")
  overlaps.list_lots(db, id, edit saved, [copy details], "address", edited => {
    edited.add_lot(details)
  })

  what: Text = "Added {describe_lot(details)}"
  changes.save(edit db, edit tx, id, saved, what, listed: [addition(details)])
}

// Adds all of the lots at the end of the road, or else none. Returns how many there were.
export mutation paste(clerk: Staff, edit db: State, edit tx: Tx, id: Text, text: Text) -> Int {
  var saved = access.petition_to_change(db, clerk, id)
  pasted = pasted_lots.read(text)
  overlaps.list_lots(db, id, edit saved, pasted, "text", edited => {
    add_pasted(db, tx, edit edited, pasted)
  })

  what: Text = "Added {pasted.map(describe_lot).join("; ")}"
  changes.save(edit db, edit tx, id, saved, what, listed: pasted.map(addition))
  pasted.size
}

// A refusal is for the first line that has one, and is shown at the field that was pasted into.
fn add_pasted(db: State, tx: Tx, edit saved: Petition, pasted: [LotDetails]) {
  spec earlier = saved
  for details in pasted {
    invariant saved == earlier or saved.revision > earlier.revision
    invariant saved.terms == earlier.terms and saved.stage == earlier.stage
    invariant every lot in saved.lots {
      earlier.revision < lot.revision <= saved.revision or earlier.lots.has(lot)
    }

    invariant every lot in saved.lots {
      if saved.stage is :open and is_owner(db, tx.user_id, lot) { earlier.lots.has(lot) }
    }

    access.check_may_list(db, tx, saved, details, "text")
    saved.add_lot(details) catch refusal { fail calls.invalid(refusal.message, field: "text") }
  }
}

export mutation correct(
  clerk: Staff,
  edit db: State,
  edit tx: Tx,
  id: Text,
  lot_id: Int,
  change: Edit<LotDetails>,
) -> LotDetails {
  var saved = access.petition_to_change(db, clerk, id)
  position = saved.position_of(lot_id)
  was = copy saved.lots[position].details
  details = change.over(was)
  if details == was { return details }

  access.check_may_list(db, tx, saved, details, "email", correcting: saved.lots[position])
  is_same_lot = saved.lots[position].is_at(details.address)
  new_lots: List<LotDetails> = if is_same_lot { [] } else { [details] }
  overlaps.list_lots(db, id, edit saved, new_lots, "address", edited => {
    edited.correct_lot(position, details)
  })

  db.printed_notices.remove((id, lot_id))
  what: Text = "Corrected {describe_lot(was)} to {describe_lot(details)}"
  changes.save(edit db, edit tx, id, saved, what, listed: amendment.of_lot(was, details))
  details
}

export mutation move(
  clerk: Staff,
  edit db: State,
  edit tx: Tx,
  id: Text,
  lot_id: Int,
  before_id: Int?,
) {
  var saved = access.petition_to_change(db, clerk, id)
  (from, to) = saved.move_lot(lot_id, before_id)
  address = saved.lots[to].details.address
  listed: List<Change> = if from == to { [] } else { [:moved(address, from + 1, to + 1)] }
  changes.save(edit db, edit tx, id, saved, "Moved {address} to place {to + 1}", listed: listed)
}

export mutation remove(clerk: Staff, edit db: State, edit tx: Tx, id: Text, seen: Seen<Lot>) {
  var saved = access.petition_to_change(db, clerk, id)
  position = saved.position_of(seen.value.id)
  seen.check_unchanged(saved.lots[position])
  saved.remove_lot(position)
  db.printed_notices.remove((id, seen.value.id))
  what: Text = "Removed {describe_lot(seen.value.details)}"
  changes.save(edit db, edit tx, id, saved, what, listed: [removal(seen.value.details)])
}
