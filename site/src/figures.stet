// The figures that the page works out from a road.
import ../../share/measures { Feet, Usd }
import ../../share/stretch { Parcel, Stretch }
import ../../src/roads { Road, RoadLot }

pub fn frontage_of(lots: [RoadLot]) -> Feet { lots.sum(lot => Feet(0) + lot.frontage) }

pub fn signed_frontage(road: Road) -> Feet {
  frontage_of(road.lots.filter(lot => lot.standing is :signed))
}

pub fn is_in_stretch(road: Road, position: Int) -> Bool {
  claim result == (road.stretch is some(found) and found.from <= position < found.to)

  road.stretch?.has(position) == true
}

// This is for a petition that has ended. One that was closed has no stretch.
pub fn has_uncharged_lots(road: Road) -> Bool {
  road.lots.size > if road.stretch is some(found) { found.to - found.from } else { 0 }
}

pub spec fn cents_charged(lots: [RoadLot], found: Stretch) -> Int {
  lots[found.from..found.to].sum(lot => lot.charge.units)
}

// Each lot's charge is rounded by itself, so this is what the bills add up to.
pub fn total_charge(road: Road, found: Stretch) -> Usd {
  claim result.units == cents_charged(road.lots, found)

  road.lots[found.from..found.to].sum(lot => lot.charge)
}

pub fn end_addresses(road: Road, found: Stretch) -> Text {
  address_range(road.lots[found.from..found.to])
}

pub fn address_range(lots: [RoadLot]) -> Text {
  (first, last) = (lots[0], lots[lots.size - 1])
  if first.id == last.id { first.address } else { "{first.address} to {last.address}" }
}

// Returns the stretch that there would be if one more lot were signed.
pub fn stretch_if_signed(road: Road, lot_id: Int) -> Stretch? {
  parcels = road.lots.map(lot => Parcel {
    frontage: lot.frontage,
    is_signed: lot.standing is :signed or lot.id == lot_id,
  })

  stretch.longest(parcels, road.terms.required_share)
}
