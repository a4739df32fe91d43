// Petitions as the page shows them, to clerks and owners alike.
import server/backend { User }
import ./access
import ./petition { Terms }
import ./state { State }

pub data Road { key id: Text, terms: Terms }

export query list(user: User, db: State) -> List<Road> {
  access.petitions(db, user).map(((id, saved)) => Road { id, terms: saved.terms })
}

export query one(user: User, db: State, id: Text) -> Road {
  Road { id, terms: access.petition(db, user, id).terms }
}
