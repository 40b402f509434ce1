// What people do to a plant's switches: turning them, and hanging and removing locks.
import calls
import ../share/circuit { Lock }
import ./plant { Plant }
import ./plant_rules { is_sound }
import ./proof_steps
import ./welds

pub type Turned = moved | already_there | stuck

// Refuses the call unless this is one of the plant's switches.
pub fn switch_name(plant: Plant, id: Int) -> Text {
  if plant.circuit.layout.parts.get(id) is some(part) and part.kind is :switch { return part.name }
  fail calls.not_found("That switch is no longer in the plant.")
}

pub spec fn can_try_turning(plant: Plant, id: Int, is_on: Bool) -> Bool {
  is_locked = any lock in plant.circuit.locks { lock.switch_id == id }
  plant.circuit.layout.has_kind(id, :switch) and not (is_on and is_locked)
}

pub fn turn(edit plant: Plant, id: Int, is_on: Bool) -> Turned {
  claim if is_sound(old plant) { is_sound(plant) }
  claim succeeds == can_try_turning(old plant, id, is_on)
  claim if succeeds and not plant.stuck.has(id) { plant.circuit.off.has(id) != is_on }

  name = switch_name(plant, id)
  if is_on and plant.circuit.is_locked(id) {
    fail calls.invalid("{name} can't be turned on while anyone's lock is on it.")
  }

  if plant.circuit.off.has(id) != is_on { return :already_there }
  if plant.stuck.has(id) { return :stuck }
  if is_on { plant.circuit.off.swap_remove(id) } else { plant.circuit.off.add(id) }
  plant.turned_off_by.retain((other, _) => other != id)
  :moved
}

// A trainee's turn. If the switch won't move, everyone then knows that it's stuck.
pub fn try_turning(edit plant: Plant, id: Int, is_on: Bool, trainee_id: Str) -> Turned {
  claim if is_sound(old plant) { is_sound(plant) }
  claim if succeeds {
    proof_steps.is_own_deed(
      old plant,
      plant,
      trainee_id,
      if result is :stuck { :found_stuck } else if is_on { :turned_on } else { :turned_off },
    )
  }

  turned = turn(edit plant, id, is_on)
  if turned is :stuck { plant.stuck[id] = :found }
  if turned is :moved and not is_on { plant.turned_off_by[id] = trainee_id }
  turned
}

pub spec fn can_hang_lock(plant: Plant, id: Int, owner_id: Str) -> Bool {
  plant.circuit.layout.parts.get(id)?.kind == :switch
    and plant.circuit.off.has(id)
    and not plant.circuit.has_lock(id, owner_id)
}

pub fn hang_lock(edit plant: Plant, id: Int, owner_id: Str, now: Moment) {
  spec was = old plant.circuit
  claim if is_sound(old plant) and plant.jobs.has(owner_id) { is_sound(plant) }
  claim if succeeds { proof_steps.is_own_deed(old plant, plant, owner_id, :locked) }
  claim succeeds == can_hang_lock(old plant, id, owner_id)
  claim if succeeds { plant.circuit.locked_off_by(owner_id).has(id) }
  claim if succeeds {
    plant.circuit.locks == was.locks + [Lock { switch_id: id, owner_id, since: now }]
  }

  name = switch_name(plant, id)
  if not plant.circuit.off.has(id) {
    fail calls.invalid("{name} is on. Turn it off before you lock it.")
  }

  if plant.circuit.has_lock(id, owner_id) { fail calls.invalid("Your lock is already on {name}.") }
  plant.circuit.locks.push(Lock { switch_id: id, owner_id, since: now })
  if edit plant.jobs.get(owner_id) is some(job) { job.lapse_test() }
}

pub spec fn can_remove_lock(plant: Plant, id: Int, owner_id: Str) -> Bool {
  plant.circuit.layout.parts.get(id)?.kind == :switch
    and plant.circuit.has_lock(id, owner_id)
    and plant.jobs.get(owner_id)?.stage != :cleared
}

pub fn remove_lock(edit plant: Plant, id: Int, owner_id: Str) {
  claim if is_sound(old plant) { is_sound(plant) }
  claim if succeeds {
    proof_steps.is_own_deed(old plant, plant, owner_id, :unlocked)
  }

  claim succeeds == can_remove_lock(old plant, id, owner_id)
  claim if succeeds { not plant.circuit.has_lock(id, owner_id) }
  claim every lock in old plant.circuit.locks {
    plant.circuit.locks.has(lock) or (lock.switch_id == id and lock.owner_id == owner_id)
  }

  name = switch_name(plant, id)
  if not plant.circuit.has_lock(id, owner_id) {
    fail calls.invalid("You have no lock on {name}, and you can remove only your own.")
  }

  if plant.jobs.get(owner_id)?.stage == :cleared {
    fail calls.invalid("You're still cleared to work. Finish, or hand back your clearance first.")
  }

  plant.circuit.locks.retain(lock => lock.switch_id != id or lock.owner_id != owner_id)
  if edit plant.jobs.get(owner_id) is some(job) { job.lapse_test() }
}

// A switch sticks where it is, whether that's on or off.
pub fn set_stuck(edit plant: Plant, id: Int, is_stuck: Bool) {
  claim if is_sound(old plant) { is_sound(plant) }
  claim every other: Int {
    other == id or plant.stuck.get(other) == (old plant).stuck.get(other)
  }

  name = switch_name(plant, id)
  if not is_stuck {
    _ = plant.stuck.swap_remove(id)
  } else if plant.welded.has(id) {
    fail calls.invalid("{name} is welded. Free it first.")
  } else if not plant.stuck.has(id) {
    plant.stuck[id] = :hidden
  }
}

// Someone may be relying on a locked switch, so that isn't welded under her.
pub fn set_welded(edit plant: Plant, id: Int, is_welded: Bool) {
  claim if is_sound(old plant) { is_sound(plant) }
  claim if succeeds { proof_steps.is_setup(old plant, plant) }

  name = switch_name(plant, id)
  if not is_welded {
    welds.free(edit plant, id)
  } else if plant.circuit.is_locked(id) {
    fail calls.invalid("{name} can't be marked as welded while anyone's lock is on it.")
  } else if plant.stuck.has(id) {
    fail calls.invalid("{name} is stuck. Free it first.")
  } else if not plant.welded.has(id) {
    plant.welded.push(id)
  }
}
