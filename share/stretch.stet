// Finds the longest unbroken stretch of a road whose supporters own enough of its frontage.
import ./measures { Feet, Frontage, Share }

// All that the search needs to know about a lot.
pub data Parcel { frontage: Frontage, is_signed: Bool }

// The lots from position `from` up to, but not including, `to`. A range can't skip any.
pub data Stretch { from: Size, to: Size, frontage: Feet, signed: Feet } where from < to

pub fn Stretch.has(self, position: Int) -> Bool { @from <= position < @to }

// People number lots from 1.
pub fn Stretch.lot_numbers(self) -> Text {
  if @to - @from == 1 { "Lot {@to}" } else { "Lots {@from + 1} to {@to}" }
}

// ## What the brief asks for, in hundredths of a foot

pub spec fn frontage_of(parcels: [Parcel]) -> Int { parcels.sum(parcel => parcel.frontage.units) }

pub spec fn signed_of(parcels: [Parcel]) -> Int {
  parcels.sum(parcel => if parcel.is_signed { parcel.frontage.units } else { 0 })
}

// A share's units are hundredths of a percent.
pub spec fn qualifies(parcels: [Parcel], share: Share) -> Bool {
  parcels.size > 0 and signed_of(parcels) * 10_000 >= frontage_of(parcels) * share.units
}

// Whether these lots fail to beat `best`. The longer stretch wins, then the one with more signed
// frontage, and then the one that's nearer the start.
spec fn is_no_better(parcels: [Parcel], from: Int, to: Int, share: Share, best: Stretch?) -> Bool {
  if not (0 <= from < to <= parcels.size) { return true }
  lots = parcels[from..to]
  if not qualifies(lots, share) { return true }
  found = best else return false
  if frontage_of(lots) != found.frontage.units { return frontage_of(lots) < found.frontage.units }
  if signed_of(lots) != found.signed.units { return signed_of(lots) < found.signed.units }
  found.from <= from
}

// Whether the stretch is on the road, has the right figures, and qualifies.
spec fn is_sound(parcels: [Parcel], share: Share, found: Stretch) -> Bool {
  found.to <= parcels.size
    and found.frontage.units == frontage_of(parcels[found.from..found.to])
    and found.signed.units == signed_of(parcels[found.from..found.to])
    and qualifies(parcels[found.from..found.to], share)
}

// ## The search

// Returns none if no stretch qualifies. A stretch that falls short may qualify again further on, so
// this tries them all.
pub fn longest(parcels: [Parcel], share: Share) -> Stretch? {
  claim if result is some(found) { is_sound(parcels, share, found) }
  claim every from in 0..parcels.size {
    every to in 0..=parcels.size { is_no_better(parcels, from, to, share, result) }
  }

  // Nobody is charged for a stretch that no one signed for, and no signature goes unnoticed.
  claim if result is some(found) { found.signed > 0 }
  claim if parcels.any(parcel => parcel.is_signed) { result is not none }

  var best: Stretch? = none
  for from in 0..parcels.size {
    invariant every start in 0..from {
      every to in 0..=parcels.size { is_no_better(parcels, start, to, share, best) }
    }

    invariant if best is some(held) { held.from < from and is_sound(parcels, share, held) }
    invariant if parcels[..from].any(parcel => parcel.is_signed) { best is not none }

    found = longest_from(parcels, from, share) else continue
    if best is some(held) and (held.frontage, held.signed) >= (found.frontage, found.signed) {
      continue
    }

    best = found
  }

  best
}

fn longest_from(parcels: [Parcel], from: Size, share: Share) -> Stretch? {
  require from < parcels.size
  claim if result is some(found) { found.from == from and is_sound(parcels, share, found) }
  claim every to in 0..=parcels.size { is_no_better(parcels, from, to, share, result) }
  claim if parcels[from].is_signed { result is not none }

  var best: Stretch? = none, frontage = Feet(0), signed = Feet(0)
  for last in from..parcels.size {
    invariant frontage.units == frontage_of(parcels[from..last])
    invariant signed.units == signed_of(parcels[from..last])
    invariant if best is some(held) {
      held.from == from and held.to <= last and is_sound(parcels, share, held)
    }

    invariant every to in 0..=last { is_no_better(parcels, from, to, share, best) }
    invariant every to in from..=last { frontage_of(parcels[from..to]) <= frontage.units }
    invariant if parcels[from].is_signed and last > from { best is not none }

    frontage += parcels[last].frontage
    if parcels[last].is_signed { signed += parcels[last].frontage }
    if signed >= needed(frontage, share) { best = Stretch { from, to: last + 1, frontage, signed } }
  }

  best
}

// Returns the least signed frontage that's enough for a stretch of this length.
pub fn needed(frontage: Feet, share: Share) -> Feet {
  claim result.units * 10_000 >= frontage.units * share.units
  claim (result.units - 1) * 10_000 < frontage.units * share.units

  Feet.units((frontage.units * share.units).ceil_div(10_000))
}
