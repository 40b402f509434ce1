// Drawing a plant. Each call makes one small change, so that instructors can draw together.
import calls { Edit, Seen }
import server/backend { Now, Staff }
import ../share/layout { Kind, Part, PartName, Spot }
import ./access
import ./state { State }
import ./wiring

// Returns the new part's id.
export mutation add_part(
  staff: Staff,
  edit db: State,
  now: Now,
  plant_id: Text,
  kind: Kind,
  spot: Spot,
) -> Int {
  var plant = access.plant_to_run(db, staff, plant_id)
  name = wiring.free_name(plant.circuit.layout, kind)
  id = wiring.add_part(edit plant, Part { name, kind, spot })
  db.save(plant_id, plant, now)
  id
}

export mutation rename_part(
  staff: Staff,
  edit db: State,
  now: Now,
  plant_id: Text,
  id: Int,
  name: Edit<PartName>,
) -> PartName {
  var plant = access.plant_to_run(db, staff, plant_id)
  var part = wiring.part_of(plant, id)
  part.name = name.over(part.name)
  wiring.put_part(edit plant, id, part)
  db.save(plant_id, plant, now)
  part.name
}

export mutation move_part(
  staff: Staff,
  edit db: State,
  now: Now,
  plant_id: Text,
  id: Int,
  spot: Spot,
) {
  var plant = access.plant_to_run(db, staff, plant_id)
  moved = Part { ..wiring.part_of(plant, id), spot }
  wiring.put_part(edit plant, id, moved)
  db.save(plant_id, plant, now)
}

export mutation remove_part(
  staff: Staff,
  edit db: State,
  now: Now,
  plant_id: Text,
  id: Int,
  seen: Seen<Part>,
) {
  var plant = access.plant_to_run(db, staff, plant_id)
  seen.check_unchanged(wiring.part_of(plant, id))
  wiring.remove_part(edit plant, id)
  db.save(plant_id, plant, now)
}

export mutation join(staff: Staff, edit db: State, now: Now, plant_id: Text, from: Int, to: Int) {
  var plant = access.plant_to_run(db, staff, plant_id)
  wiring.join(edit plant, from, to)
  db.save(plant_id, plant, now)
}

export mutation separate(
  staff: Staff,
  edit db: State,
  now: Now,
  plant_id: Text,
  from: Int,
  to: Int,
) {
  var plant = access.plant_to_run(db, staff, plant_id)
  wiring.separate(edit plant, from, to)
  db.save(plant_id, plant, now)
}
