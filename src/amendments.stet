// "Changes since opening", which is for everyone who can see the petition.
import server/backend { User }
import ./access
import ./amendment { Amendment }
import ./state { State }

// `amendments` are oldest first. Unless it `is_complete`, there may have been others before them.
pub data SinceOpening { amendments: List<Amendment>, is_complete: Bool }

export query list(user: User, db: State, id: Text) -> SinceOpening {
  claim succeeds == (db.petitions.row(id) is some(saved) and access.may_see(db, user, saved))
  claim if succeeds {
    db.petitions.row(id)?.has_all_amendments == result.is_complete
  }

  claim if succeeds {
    every number: Int {
      if db.amendments.row((id, number)) is some(saved) { result.amendments.has(saved) }
    }
  }

  is_complete = access.petition(db, user, id).has_all_amendments
  SinceOpening { amendments: db.amendments.all().under(id).values(), is_complete }
}
