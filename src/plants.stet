// The instructors' list of practice plants.
import calls { Edit }
import server/backend { Now, Staff, Tx }
import ../share/circuit { Circuit }
import ../share/floor { Floor }
import ./access
import ./account
import ./clearance
import ./exercise { CrewMember }
import ./plant { Discovery, Plant, PlantName }
import ./sample
import ./state { State }

pub data PlantSummary {
  key id: Text,
  name: Text,
  is_closed: Bool,
  floor: Floor,
  crew_count: Int,
  working_count: Int,
  refusal_count: Int,
}

// The closed plants come last.
export query list(staff: Staff, db: State) -> List<PlantSummary> {
  summaries = access.all_plants(db, staff).map(((id, plant)) => PlantSummary {
    id,
    name: plant.name,
    is_closed: plant.is_closed,
    floor: access.instructors_floor(db, staff, plant),
    crew_count: plant.jobs.size,
    working_count: plant.jobs.count((_, job) => job.stage is :cleared),
    refusal_count: access.refusal_count(db, staff, id),
  })

  summaries.sorted_by(summary => summary.is_closed)
}

// Someone who hasn't answered her "Stop work". She may no longer be in the crew.
pub data Warned { key id: Text, name: Text, conveyor: Text }

fn warned_in(db: State, staff: Staff, plant_id: Str) -> List<Warned> {
  warned = access.warnings_in(db, staff, plant_id).map(((id, warning)) => {
    Warned { id, name: account.name_of(db, id), conveyor: warning.conveyor }
  })

  warned.sorted_by(trainee => trainee.name[..])
}

pub data PlantView {
  id: Text,
  name: PlantName,
  is_closed: Bool,
  floor: Floor,
  crew: List<CrewMember>,
  warned: List<Warned>,
  refusal_count: Int,
}

export query one(staff: Staff, db: State, id: Text) -> PlantView {
  plant = access.plant_to_run(db, staff, id)
  floor = access.instructors_floor(db, staff, plant)
  PlantView {
    id,
    name: plant.name,
    is_closed: plant.is_closed,
    crew: exercise.crew_of(db, plant, floor),
    floor,
    warned: warned_in(db, staff, id),
    refusal_count: access.refusal_count(db, staff, id),
  }
}

export mutation create(_: Staff, edit db: State, edit tx: Tx, name: PlantName) -> Text {
  id = tx.new_id()
  db.plants.insert(id, Plant { name })
  id
}

export mutation load_sample(_: Staff, edit db: State, edit tx: Tx) -> Text {
  id = tx.new_id()
  db.plants.insert(id, sample.quarry())
  id
}

export mutation rename(
  staff: Staff,
  edit db: State,
  now: Now,
  id: Text,
  name: Edit<PlantName>,
) -> PlantName {
  var plant = access.plant_to_run(db, staff, id)
  plant.name = name.over(plant.name)
  db.save(id, plant, now)
  plant.name
}

// The copy has the switches as they stand, though nobody has turned them there. It has no locks or
// jobs, and its faults are hidden again.
export mutation make_copy(staff: Staff, edit db: State, edit tx: Tx, id: Text) -> Text {
  original = access.plant_to_run(db, staff, id)
  fresh = Plant {
    name: PlantName.of("{original.name} (copy)") else original.name,
    circuit: Circuit { ..original.circuit, locks: [] },
    stuck: Map.of(original.stuck.keys(), switch_id => (switch_id, Discovery.hidden)),
    welded: original.welded,
    turned_off_by: Map(),
  }

  copy_id = tx.new_id()
  db.plants.insert(copy_id, fresh)
  copy_id
}

// The page passes the cleared trainees whom it has named to the instructor, so that a screen that's
// behind doesn't stop someone else's work unasked.
export mutation set_closed(
  staff: Staff,
  edit db: State,
  now: Now,
  id: Text,
  is_closed: Bool,
  named_ids: List<Text>? = none,
) {
  claim if succeeds and is_closed {
    (old db).plants.row(id) is some(was)
      and db.plants.row(id) is some(closed)
      and closed.is_closed
      and identical(closed.circuit, was.circuit)
      and every _, job in closed.jobs { job.stage is not :cleared }
  }

  var plant = access.plant_to_run(db, staff, id)
  if named_ids is some(named)
      and plant.jobs.any((trainee_id, job) => job.stage is :cleared and not named.has(trainee_id)) {
    fail calls.invalid(
      "It's still open, since someone has just been cleared. Try again to see who."
    )
  }

  if is_closed { clearance.close(edit plant) } else { plant.is_closed = false }
  db.save(id, plant, now)
}
