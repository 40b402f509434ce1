// How a plant may change. `State.rules` holds every save to these. They share no helpers with the
// code that makes the changes, so that one slip can't be in both.
import ./plant { Plant }

// A lock goes only on a switch that's off, and that switch then stays off, and stays in the plant.
pub fn locked_switches_stay_off(was: Plant, now: Plant) -> Bool {
  now.circuit.locks.all(lock => was.circuit.locks.has(lock) or is_off(now, lock.switch_id))
    and was.circuit.locks.all(
      lock => is_off(now, lock.switch_id) or not is_off(was, lock.switch_id)
    )
}

fn is_off(plant: Plant, id: Int) -> Bool {
  plant.circuit.layout.parts.has(id) and plant.circuit.off.has(id)
}

pub fn only_own_locks_change(was: Plant, now: Plant, user_id: Str) -> Bool {
  (was.circuit.locks.all(lock => lock.owner_id == user_id or now.circuit.locks.has(lock)))
    and (now.circuit.locks.all(lock => lock.owner_id == user_id or was.circuit.locks.has(lock)))
}

pub fn stuck_switches_stay_put(was: Plant, now: Plant) -> Bool {
  was.stuck.all((id, _) => {
    not now.circuit.layout.parts.has(id) or now.circuit.off.has(id) == was.circuit.off.has(id)
  })
}
