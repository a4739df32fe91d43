// Keeps a lot from being in two petitions for the same road, and so from being charged twice.
// Also keeps the two sides of a certified stretch apart, so that no later stretch skips it.
import calls
import ../share/stretch { Stretch }
import ./petition { address_key, Lot, LotDetails, Petition }
import ./state { State }

// Every way of listing a lot goes through this. It calls `make_edit`, which puts the `listed` lots
// in the petition, and refuses any that can't be in it while it's open. A draft may list anything.
//
// A lot that another petition has is refused before the edit, so the clerk hears that first,
// whatever else the edit would refuse. The sides are compared after it, since they depend on all
// the lots that the petition ends up with, and a correction may replace its only lot on one side.
pub fn list_lots(
  db: State,
  id: Str,
  edit saved: Petition,
  listed: [LotDetails],
  field: Str?,
  make_edit: fn(edit Petition) fails calls.CallError,
) {
  is_checked = saved.stage is :open and not listed.is_empty()
  if is_checked { check_free(db, id, saved, listed, field) }
  make_edit(edit saved)
  if is_checked { check_one_side(db, id, saved, listed, field) }
}

// Refuses the first of these lots that's in another open petition or a certified stretch.
fn check_free(db: State, id: Str, saved: Petition, listed: [LotDetails], field: Str?) {
  for (_, other) in others_on_road(db, id, saved) {
    (keys, place) = if other.stage is :open {
      (other.lots.map(lot => lot.key()), "another open petition for")
    } else {
      (other.charged_keys(), "a certified stretch of")
    }

    if listed.first_where(details => keys.has(address_key(details.address))) is some(taken) {
      fail calls.invalid("{taken.address.trim()} is already in {place} this road.", field: field)
    }
  }
}

// Older data may list a lot twice, in one petition or in two.
pub fn charged_twice(db: State, id: Str, saved: Petition, found: Stretch) -> Lot? {
  claim (result is none) == is_charged_once(db, id, saved, found)

  keys = saved.keys_in(found)
  charged = others_on_road(db, id, saved).map(((_, other)) => other.charged_keys())
  position = try keys.find_where(key => {
    keys.count(other => other == key) != 1 or charged.any(theirs => theirs.has(key))
  })

  copy saved.lots[found.from + position]
}

// Whether this stretch has each of its lots once, and no other petition has charged any of them.
// This doesn't call `charged_keys` or `road_key`, so that it would notice a mistake in those.
pub spec fn is_charged_once(db: State, id: Str, saved: Petition, found: Stretch) -> Bool {
  keys = saved.keys_in(found)
  (every key in keys { keys.count(other => other == key) == 1 }) and every other_id: Text {
    if other_on_road(db, id, saved, other_id) is some(other) and other.stage is :certified(theirs) {
      every key in keys { not other.keys_in(theirs.stretch).has(key) }
    }
  }
}

pub spec fn other_on_road(db: State, id: Str, saved: Petition, other_id: Str) -> Petition? {
  other = try db.petitions.row(other_id)
  is_same_road = address_key(other.terms.road) == address_key(saved.terms.road)
  if other_id != id and is_same_road { other } else { none }
}

fn others_on_road(db: State, id: Str, saved: Petition) -> List<(Text, Petition)> {
  claim every listed in result { other_on_road(db, id, saved, listed.0) == listed.1 }
  claim every other_id: Text {
    if other_on_road(db, id, saved, other_id) is some(other) { result.has((other_id, other)) }
  }

  on_road = db.petitions.all_with_key(it => it.road, saved.road_key()).to_list()
  prove every other_id: Text {
    if other_on_road(db, id, saved, other_id) is not none {
      db.petitions.rows_with(it => it.road, saved.road_key()).has(other_id)
    }
  }

  on_road.filter(((other_id, _)) => other_id != id)
}

// ## The two sides of a certified stretch

// Refuses if one of the petition's newly `listed` lots is across a certified stretch from another.
fn check_one_side(db: State, id: Str, saved: Petition, listed: [LotDetails], field: Str?) {
  addresses = Set.of(listed.map(details => details.address))
  new_lots = saved.lots.filter(lot => addresses.has(lot.details.address))
  (near, far) = across_paving(db, id, saved, new_lots, saved.lots)
    else across_paving(db, id, saved, saved.lots, new_lots)
    else return
  fail calls.invalid(why_apart(near, far), field: field)
}

// Returns one of `near` that a certified petition listed before its stretch, and another lot, from
// `far`, that it listed after.
pub fn across_paving(db: State, id: Str, saved: Petition, near: [Lot], far: [Lot]) -> (Lot, Lot)? {
  claim (result is none) == nothing_separates(db, id, saved, near, far)

  for (_, other) in others_on_road(db, id, saved) {
    if across_stretch(other, near, far) is some(pair) { return pair }
  }

  none
}

fn across_stretch(other: Petition, near: [Lot], far: [Lot]) -> (Lot, Lot)? {
  claim (result is not none) == separates(other, near, far)

  :certified(theirs) = other.stage else return none
  before = also_in(other.lots[..theirs.stretch.from], near)
  after = also_in(other.lots[theirs.stretch.to..], far)
  for first in before {
    second = after.first_where(lot => lot.key() != first.key()) else continue
    return (copy first, copy second)
  }

  none
}

fn also_in(side: [Lot], lots: [Lot]) -> List<Lot> {
  keys = side.map(lot => lot.key())
  lots.filter(lot => keys.has(lot.key()))
}

pub fn why_apart(near: Lot, far: Lot) -> Text {
  "{near.details.address.trim()} and {far.details.address.trim()} are on opposite sides of a certified stretch of this road, so they need separate petitions."
}

pub spec fn is_unbroken(db: State, id: Str, saved: Petition, found: Stretch) -> Bool {
  lots = saved.lots[found.from..found.to]
  nothing_separates(db, id, saved, lots, lots)
}

spec fn nothing_separates(db: State, id: Str, saved: Petition, near: [Lot], far: [Lot]) -> Bool {
  every other_id: Text {
    if other_on_road(db, id, saved, other_id) is some(other) { not separates(other, near, far) }
  }
}

// Whether it listed two of these lots on opposite sides of its certified stretch. Older data may
// list a single lot on both sides.
pub spec fn separates(other: Petition, near: [Lot], far: [Lot]) -> Bool {
  :certified(theirs) = other.stage else return false
  any first in near {
    any second in far {
      first.key() != second.key()
        and (any i, lot in other.lots { i < theirs.stretch.from and lot.key() == first.key() })
        and any i, lot in other.lots { i >= theirs.stretch.to and lot.key() == second.key() }
    }
  }
}
