// An instructor's changes to a plant's drawing.
import calls
import ../share/layout { Kind, Layout, Part, PartName }
import ../share/paths { Cable }
import ./naming { as_read }
import ./plant { Plant }
import ./plant_rules { is_sound }
import ./proof_steps
import ./welds

// This is more than a diagram can show, and keeps every search short.
const max_cables = 200

pub fn part_of(plant: Plant, id: Int) -> Part {
  plant.circuit.layout.parts.get(id)
    else fail calls.not_found("That part is no longer in the plant.")
}

pub fn add_part(edit plant: Plant, part: Part) -> Int {
  id = plant.circuit.layout.next_id
  if plant.circuit.layout.parts.has(id) { panic("a new part would replace an old one") }
  put_part(edit plant, id, part)
  plant.circuit.layout.next_id += 1
  id
}

// Traces and records go by name, so no two parts may share one.
pub fn put_part(edit plant: Plant, id: Int, part: Part) {
  spec kind = (old plant).circuit.layout.parts.get(id)?.kind
  claim if is_sound(old plant) and (kind is none or kind == part.kind) { is_sound(plant) }

  // An earlier release may have saved two names that read the same, and those parts can still move.
  is_new_name = plant.circuit.layout.parts.get(id)?.name != part.name
  for other_id, other in plant.circuit.layout.parts {
    if other_id == id { continue }
    if other.spot == part.spot { fail calls.invalid("{other.name} is already there.") }
    if is_new_name and is_named(other, part.name) {
      fail calls.invalid("Another part has that name.")
    }
  }

  plant.circuit.layout.parts[id] = part
}

fn is_named(part: Part, name: Str) -> Bool { as_read(part.name) == as_read(name) }

// The first free name such as "Switch 3".
pub fn free_name(drawing: Layout, kind: Kind) -> PartName {
  var number = 1
  while drawing.parts.any((_, part) => is_named(part, "{kind.label} {number}")) { number += 1 }
  "{kind.label} {number}"
}

// Its cables go with it.
pub fn remove_part(edit plant: Plant, id: Int) {
  claim if is_sound(old plant) { is_sound(plant) }
  claim if succeeds { proof_steps.is_setup(old plant, plant) }

  name = part_of(plant, id).name
  if plant.circuit.is_locked(id) {
    fail calls.invalid("{name} can't be removed while anyone's lock is on it.")
  }

  if plant.jobs.any((_, job) => job.conveyor_id == id) {
    fail calls.invalid("Someone has a job on {name}. Take that back first.")
  }

  _ = plant.circuit.layout.parts.swap_remove(id)
  plant.circuit.layout.cables.retain(cable => cable.from != id and cable.to != id)
  plant.circuit.off.swap_remove(id)
  _ = plant.stuck.swap_remove(id)
  plant.turned_off_by.retain((other, _) => other != id)
  welds.free(edit plant, id)
}

pub fn join(edit plant: Plant, from: Int, to: Int) {
  claim if is_sound(old plant) { is_sound(plant) }
  claim if succeeds { proof_steps.is_setup(old plant, plant) }

  _ = (part_of(plant, from), part_of(plant, to))
  edit cables = plant.circuit.layout.cables
  if from == to { fail calls.invalid("A cable joins two different parts.") }
  if cables.any(cable => cable.joins(from, to)) { return }
  if cables.size >= max_cables {
    fail calls.invalid("A plant can have up to {max_cables} cables.")
  }

  cables.push(Cable { from, to })
  for _, edit job in plant.jobs { job.lapse_test() }
}

pub fn separate(edit plant: Plant, from: Int, to: Int) {
  plant.circuit.layout.cables.retain(cable => not cable.joins(from, to))
}
