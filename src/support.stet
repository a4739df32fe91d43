// Which lots count as signed, and the stretch that they carry.
import server/private_rows
import ../share/stretch { Parcel, Stretch }
import ./petition { Lot, Petition }
import ./rules { is_enough }
import ./state { State }

// Whether a lot counts as support. Neighbors may know this much about an answer, and no more.
pub fn is_signed(db: State, id: Str, saved: Petition, lot: Lot) -> Bool {
  claim result
    == (db.answers.row((id, lot.id)) is some(stored)
      and stored.read(private_rows.read_as(stored.owner)) is some(given)
      and given.choice == :signed
      and not given.is_void
      and given.lot == lot.as_answered()
      and given.charge == saved.charge_for(lot))

  stored = db.answers.get((id, lot.id)) else return false
  given = stored.read(private_rows.read_as(stored.owner)) else return false
  given.choice is :signed and given.is_current(saved, lot)
}

pub fn parcels(db: State, id: Str, saved: Petition) -> List<Parcel> {
  claim result.size == saved.lots.size
  claim every i, lot in saved.lots {
    result[i].frontage == lot.details.frontage
      and result[i].is_signed == is_signed(db, id, saved, lot)
  }

  saved.lots.map(lot => Parcel {
    frontage: lot.details.frontage,
    is_signed: is_signed(db, id, saved, lot),
  })
}

pub fn longest_stretch(db: State, id: Str, saved: Petition) -> Stretch? {
  claim result == stretch.longest(parcels(db, id, saved), saved.terms.required_share)
  claim if result is some(found) { is_enough(db, id, saved, found) }

  stretch.longest(parcels(db, id, saved), saved.terms.required_share)
}
