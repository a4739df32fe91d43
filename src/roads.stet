// Petitions as the page shows them, to clerks and owners alike. Nothing here has an email address.
import server/backend { User }
import ../share/measures { Frontage, Usd }
import ../share/stretch { Stretch }
import ./access
import ./account { is_owner }
import ./answers { Ballot }
import ./petition { Lot, Petition, Terms }
import ./state { State }
import ./support { is_signed, longest_stretch }

pub type Stage = petition.Stage

// Only `signed` counts as support. Neighbors are shown `not_signed` in place of all the others.
pub type Standing = signed | declined | withdrawn | lapsed | silent | not_signed

// `charge` is what the lot pays if it's in the stretch that's paved. It has a `ballot` if the user
// can answer for it.
pub data RoadLot {
  key id: Int,
  address: Text,
  owner: Text,
  frontage: Frontage,
  charge: Usd,
  standing: Standing,
  is_mine: Bool,
  ballot: Ballot?,
}

pub data Road {
  key id: Text,
  revision: Int,
  terms: Terms,
  stage: Stage,
  lots: List<RoadLot>,
  stretch: Stretch?,
}

export query list(user: User, db: State) -> List<Road> {
  // It has just the petitions that the user may see.
  claim succeeds and every road in result { is_true(db, user, road) }
  claim succeeds and every id: Text {
    if db.petitions.row(id) is some(saved) and access.may_see(db, user, saved) {
      any road in result { road.id == id }
    }
  }

  // privacy.stet rests on this.
  claim succeeds and every road in result {
    db.petitions.row(road.id) is some(saved) and road == shown_road(db, user, road.id, saved)
  }

  access.petitions(db, user).map(((id, saved)) => shown_road(db, user, id, saved))
}

export query one(user: User, db: State, id: Text) -> Road {
  claim succeeds == (db.petitions.row(id) is some(saved) and access.may_see(db, user, saved))
  claim if succeeds { result.id == id and is_true(db, user, result) }

  shown_road(db, user, id, access.petition(db, user, id))
}

// Whether the user may see this petition, and it's shown as it's saved.
pub spec fn is_true(db: State, user: User, road: Road) -> Bool {
  saved = db.petitions.row(road.id) else return false
  access.may_see(db, user, saved) and shows(db, user, saved, road)
}

spec fn shows(db: State, user: User, saved: Petition, road: Road) -> Bool {
  (road.revision, road.terms, road.stage) == (saved.revision, saved.terms, saved.stage)
    and road.lots.size == saved.lots.size
    and (every i, lot in saved.lots { shows_lot(db, user, road.id, saved, lot, road.lots[i]) })
    and (if saved.stage is :open { road.stretch == longest_stretch(db, road.id, saved) })
    and (if saved.stage is :certified(certificate) { road.stretch == certificate.stretch })
    and (if saved.stage is :draft | :closed(_) { road.stretch is none })
}

spec fn shows_lot(
  db: State,
  user: User,
  id: Str,
  saved: Petition,
  lot: Lot,
  shown: RoadLot,
) -> Bool {
  details = lot.details
  (shown.id, shown.address, shown.owner) == (lot.id, details.address, details.owner)
    and shown.frontage == details.frontage
    and shown.charge == saved.charge_for(lot)
    and (shown.standing is :signed) == is_signed(db, id, saved, lot)
    and shown.is_mine == is_owner(db, user.id, lot)
    and (shown.ballot is not none) == (shown.is_mine and saved.stage is :open)
    and (if shown.ballot is some(ballot) {
      (ballot.petition_id, ballot.lot_id, ballot.charge) == (id, lot.id, shown.charge)
    })
}

pub fn shown_road(db: State, user: User, id: Str, saved: Petition) -> Road {
  claim result.id == id and shows(db, user, saved, result)

  Road {
    id,
    revision: saved.revision,
    terms: saved.terms,
    stage: saved.stage,
    lots: saved.lots.map(lot => shown_lot(db, user, id, saved, lot)),
    stretch: match saved.stage {
      :draft | :closed(_) => none
      :open => longest_stretch(db, id, saved)
      :certified(certificate) => certificate.stretch
    },
  }
}

pub fn shown_lot(db: State, user: User, id: Str, saved: Petition, lot: Lot) -> RoadLot {
  claim shows_lot(db, user, id, saved, lot, result)

  is_mine = access.owns(db, user, lot)
  RoadLot {
    id: lot.id,
    address: lot.details.address,
    owner: lot.details.owner,
    frontage: lot.details.frontage,
    charge: saved.charge_for(lot),
    standing: standing_of(db, user, id, saved, lot),
    is_mine,
    ballot: if is_mine and saved.stage is :open {
      answers.ballot(db, user, id, saved, lot)
    } else {
      none
    },
  }
}

fn standing_of(db: State, user: User, id: Str, saved: Petition, lot: Lot) -> Standing {
  claim (result == :signed) == is_signed(db, id, saved, lot)
  claim if not access.may_read_answer(db, user, lot) { result is :signed | :not_signed }

  if is_signed(db, id, saved, lot) { return :signed }
  if not access.may_read_answer(db, user, lot) { return :not_signed }
  given = access.answer(db, user, id, lot.id) else return :silent
  is_by_this_owner = given.lot.owner_email() == lot.owner_email()
  match given.choice {
    :signed if is_by_this_owner => :lapsed
    :declined if given.is_current(saved, lot) => :declined
    :withdrawn if given.is_current(saved, lot) => :withdrawn
    else => :silent
  }
}
