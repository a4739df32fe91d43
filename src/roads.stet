// Petitions as the page shows them, to clerks and owners alike. Nothing here has an email address.
import server/backend { User }
import ../share/measures { Frontage, Usd }
import ./access
import ./petition { Lot, Petition, Terms }
import ./state { State }

pub type Stage = petition.Stage

// `charge` is what the lot pays if it's in the stretch that's paved.
pub data RoadLot {
  key id: Int,
  address: Text,
  owner: Text,
  frontage: Frontage,
  charge: Usd,
  is_mine: Bool,
}

pub data Road { key id: Text, revision: Int, terms: Terms, stage: Stage, lots: List<RoadLot> }

export query list(user: User, db: State) -> List<Road> {
  access.petitions(db, user).map(((id, saved)) => shown_road(db, user, id, saved))
}

export query one(user: User, db: State, id: Text) -> Road {
  shown_road(db, user, id, access.petition(db, user, id))
}

fn shown_road(db: State, user: User, id: Str, saved: Petition) -> Road {
  Road {
    id,
    revision: saved.revision,
    terms: saved.terms,
    stage: saved.stage,
    lots: saved.lots.map(lot => shown_lot(db, user, saved, lot)),
  }
}

fn shown_lot(db: State, user: User, saved: Petition, lot: Lot) -> RoadLot {
  RoadLot {
    id: lot.id,
    address: lot.details.address,
    owner: lot.details.owner,
    frontage: lot.details.frontage,
    charge: measures.charge(lot.details.frontage, saved.terms.cost_per_foot),
    is_mine: access.owns(db, user, lot),
  }
}
