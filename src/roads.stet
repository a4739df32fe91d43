// Petitions as the page shows them, to clerks and owners alike. Nothing here has an email address.
import server/backend { User }
import ../share/measures { Frontage, Usd }
import ../share/stretch { Stretch }
import ./access
import ./answers { Ballot }
import ./petition { Lot, Petition, Terms }
import ./state { State }

pub type Stage = petition.Stage

// Only `signed` counts as support. Neighbors are shown `not_signed` in place of all the others.
pub type Standing = signed | declined | withdrawn | lapsed | silent | not_signed

// `charge` is what the lot pays if it's in the stretch that's paved. It has a `ballot` if the user
// can answer for it.
pub data RoadLot {
  key id: Int,
  address: Text,
  owner: Text,
  frontage: Frontage,
  charge: Usd,
  standing: Standing,
  is_mine: Bool,
  ballot: Ballot?,
}

pub data Road {
  key id: Text,
  revision: Int,
  terms: Terms,
  stage: Stage,
  lots: List<RoadLot>,
  stretch: Stretch?,
}

export query list(user: User, db: State) -> List<Road> {
  access.petitions(db, user).map(((id, saved)) => shown_road(db, user, id, saved))
}

export query one(user: User, db: State, id: Text) -> Road {
  shown_road(db, user, id, access.petition(db, user, id))
}

fn shown_road(db: State, user: User, id: Str, saved: Petition) -> Road {
  Road {
    id,
    revision: saved.revision,
    terms: saved.terms,
    stage: saved.stage,
    lots: saved.lots.map(lot => shown_lot(db, user, id, saved, lot)),
    stretch: match saved.stage {
      :draft | :closed(_) => none
      :open => db.longest_stretch(id, saved)
      :certified(certificate) => certificate.stretch
    },
  }
}

fn shown_lot(db: State, user: User, id: Str, saved: Petition, lot: Lot) -> RoadLot {
  is_mine = access.owns(db, user, lot)
  RoadLot {
    id: lot.id,
    address: lot.details.address,
    owner: lot.details.owner,
    frontage: lot.details.frontage,
    charge: saved.charge_for(lot),
    standing: standing_of(db, user, id, saved, lot),
    is_mine,
    ballot: if is_mine and saved.stage is :open {
      answers.ballot(db, user, id, saved, lot)
    } else {
      none
    },
  }
}

fn standing_of(db: State, user: User, id: Str, saved: Petition, lot: Lot) -> Standing {
  claim (result == :signed) == db.is_signed(id, saved, lot)
  claim if not access.may_read_answer(db, user, lot) { result is :signed | :not_signed }

  if db.is_signed(id, saved, lot) { return :signed }
  if not access.may_read_answer(db, user, lot) { return :not_signed }
  given = access.answer(db, user, id, lot.id) else return :silent
  is_by_this_owner = given.lot.owner_email() == lot.owner_email()
  match given.choice {
    :signed if is_by_this_owner => :lapsed
    :declined if given.is_current(saved, lot) => :declined
    :withdrawn if given.is_current(saved, lot) => :withdrawn
    else => :silent
  }
}
