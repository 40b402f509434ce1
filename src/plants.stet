// The instructors' list of practice plants.
import server/backend { Staff, Tx }
import ../share/floor { Floor }
import ./access
import ./exercise { CrewMember }
import ./plant { Plant, PlantName }
import ./sample
import ./state { State }

pub data PlantSummary { key id: Text, name: Text }

export query list(staff: Staff, db: State) -> List<PlantSummary> {
  access.all_plants(db, staff).map(((id, plant)) => PlantSummary { id, name: plant.name })
}

pub data PlantView {
  id: Text,
  name: PlantName,
  floor: Floor,
  crew: List<CrewMember>,
  refusal_count: Int,
}

export query one(staff: Staff, db: State, id: Text) -> PlantView {
  plant = access.plant_to_run(db, staff, id)
  PlantView {
    id,
    name: plant.name,
    floor: access.instructors_floor(db, staff, plant),
    crew: exercise.crew_of(db, plant),
    refusal_count: access.refusal_count(db, staff, id),
  }
}

export mutation create(_: Staff, edit db: State, edit tx: Tx, name: PlantName) -> Text {
  id = tx.new_id()
  db.plants.insert(id, Plant { name })
  id
}

export mutation load_sample(_: Staff, edit db: State, edit tx: Tx) -> Text {
  id = tx.new_id()
  db.plants.insert(id, sample.quarry())
  id
}
