// Who may see and do what. Queries and mutations get their rows from these functions, and don't
// test the user themselves. Only an instructor's call has a `Staff`.
import calls
import server/backend { Staff }
import ../share/circuit { Circuit }
import ../share/floor { Floor }
import ./account
import ./plant { Plant }
import ./state { State }

// Every plant with its id, newest first.
pub fn all_plants(db: State, _instructor: Staff) -> List<(Text, Plant)> {
  db.plants.all().reversed().to_list()
}

// Any instructor may change any plant.
pub fn plant_to_run(db: State, _instructor: Staff, id: Str) -> Plant {
  db.plants.get(id) else fail calls.not_found("There's no such plant.")
}

pub fn instructors_floor(db: State, _instructor: Staff, plant: Plant) -> Floor {
  floor_of(db, plant.circuit, plant.stuck.keys())
}

fn floor_of(db: State, circuit: Circuit, stuck: List<Int>) -> Floor {
  names = Map.of(circuit.locks, lock => (lock.owner_id, account.name_of(db, lock.owner_id)))
  Floor { circuit, stuck, names }
}
