// Who may see and do what. Queries and mutations get their rows from these functions, and don't
// test the user themselves.
import server/backend { User }
import ./petition { Petition }
import ./roles { Role }
import ./state { State }

pub fn is_clerk(user: User) -> Bool { user.role >= Role.clerk.rank() }

// Returns the petitions that the user may see, with their ids, newest first.
pub fn petitions(db: State, user: User) -> List<(Text, Petition)> {
  if is_clerk(user) { db.petitions.all().to_list().reversed() } else { [] }
}
