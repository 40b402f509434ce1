// Who may see and do what. Queries and mutations get their rows from these functions, and don't
// test the user themselves. Only an instructor's call has a `Staff`.
import server/backend { Staff }
import ./plant { Plant }
import ./state { State }

// Every plant with its id, newest first.
pub fn all_plants(db: State, _instructor: Staff) -> List<(Text, Plant)> {
  db.plants.all().reversed().to_list()
}
