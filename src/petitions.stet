// What a clerk does to a petition as a whole.
import server/backend { Staff, Tx }
import ./petition { Petition, Terms }
import ./state { State }

// Returns the new petition's id.
export mutation create(_: Staff, edit db: State, edit tx: Tx, terms: Terms) -> Text {
  id = tx.new_id()
  db.petitions.insert(id, Petition { terms })
  id
}
