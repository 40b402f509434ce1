// These tests break each rule in `State.rules` on purpose. The mutations never do, so nothing else
// would notice if a rule were weakened or removed.
import ../share/circuit { Lock, lock_off }
import ../share/paths { Cable }
import ./clearance { with_ann_cleared }
import ./plant { Job }
import ./switching { small_plant }

const instructor = Role.instructor.rank()

// Ann and Bo have jobs. Ann has locked off switch 1, and switch 3 is stuck on.
fn sample_state() -> State {
  var mill = small_plant(), sample = State {}
  lock_off(edit mill.circuit, 1, "ann")
  mill.stuck[3] = :hidden
  for name in ["ann", "bo"] { mill.jobs[name] = Job { conveyor_id: 2, repair: "" } }
  sample.plants.put("mill", mill)
  sample
}

// Returns whether the rules let `user_id` make this edit.
fn is_allowed(
  user_id: Str,
  role: Int = 0,
  before: State = sample_state(),
  make_edit: fn(edit State),
) -> Bool {
  var after = copy before, tx = saved_state.fake_tx(user_id, Moment.epoch(), role)
  make_edit(edit after)
  saved_state.run_rules(before, after, edit tx)
  tx.broken_rule is none  // It's an Error, whose text() is the rule's message, or else its name.
}

fn may_edit_mill(user_id: Str, role: Int = 0, make_edit: fn(edit Plant)) -> Bool {
  is_allowed(user_id, role, current => { _ = current.plants.update("mill", make_edit) })
}

test "only an instructor can set someone else's name" {
  expect is_allowed("ann", current => current.names.put("ann", "Ann"))
  expect not is_allowed("bo", current => current.names.put("ann", "Ann"))
  expect is_allowed("bo", instructor, current => current.names.put("ann", "Ann"))
}

test "only an instructor sets up a plant" {
  quarry = Plant { name: "Quarry" }
  expect is_allowed("ida", instructor, current => current.plants.put("1", quarry))
  expect not is_allowed("ann", current => current.plants.put("1", quarry))
}

test "a locked switch is off and in the plant, even as its lock comes off" {
  on_live_switch = Lock { switch_id: 3, owner_id: "ann", since: Moment.epoch() }
  expect not may_edit_mill("ann", instructor, mill => mill.circuit.locks.push(on_live_switch))
  expect not may_edit_mill("ann", instructor, mill => mill.circuit.off.clear())
  expect not may_edit_mill("ann", instructor, mill => mill.circuit.layout.parts.clear())
  expect not may_edit_mill("ann", instructor, mill => {
    mill.circuit.locks.clear()
    mill.circuit.off.clear()
  })
}

test "only its owner hangs a lock or removes it" {
  expect may_edit_mill("ann", mill => mill.circuit.locks.clear())
  expect may_edit_mill("bo", mill => lock_off(edit mill.circuit, 1, "bo"))
  expect not may_edit_mill("bo", instructor, mill => mill.circuit.locks.clear())
  expect not may_edit_mill("bo", instructor, mill => lock_off(edit mill.circuit, 1, "cy"))
  expect not is_allowed("ida", instructor, current => current.plants.remove("mill"))
}

test "a stuck switch doesn't move" {
  expect not may_edit_mill("ida", instructor, mill => { mill.circuit.off.add(3) })
}

test "a trainee does only her own job" {
  expect may_edit_mill("bo", mill => mill.stuck[3] = :found)
  expect may_edit_mill("bo", mill => mill.jobs["bo"].stage = :refused)
  expect not may_edit_mill("cy", mill => lock_off(edit mill.circuit, 1, "cy"))
  expect not may_edit_mill("bo", mill => mill.circuit.layout.cables.clear())
  expect not may_edit_mill("bo", mill => mill.stuck.clear())
  expect not may_edit_mill("bo", mill => mill.is_closed = true)
  expect not may_edit_mill("bo", mill => mill.stuck[1] = :found)
  expect not may_edit_mill("bo", mill => mill.jobs["bo"].conveyor_id = 99)
  expect not may_edit_mill("bo", mill => mill.jobs["ann"].stage = :repaired)
}

test "nobody is cleared while a path is live, or stays cleared once one is" {
  expect not may_edit_mill("ann", mill => mill.jobs["ann"].stage = :cleared)

  var mill = with_ann_cleared(), working = State {}
  working.plants.put("mill", mill)
  (to, is_harmless) = each((3, true), (2, false))
  mill.circuit.layout.cables.push(Cable { from: 0, to })
  expect is_allowed("ida", instructor, working, it => it.plants.put("mill", mill)) == is_harmless
}

test "nobody is cleared unless she asked herself" {
  user_id = each("ann", "ida")
  is_saved = may_edit_mill(user_id, instructor, mill => {
    mill.circuit.layout.cables.clear()
    mill.jobs["ann"].stage = :cleared
  })

  expect is_saved == (user_id == "ann")
}

test "no record is changed or removed" {
  refused = Request {
    at: Moment.epoch(),
    conveyor_id: 2,
    is_granted: false,
    circuit: small_plant().circuit,
    live_sources: [0, 4],
    known_stuck: [],
  }

  granted = Private("ann", Request { ..refused, is_granted: true })
  var asked = sample_state()
  asked.requests.put(("mill", "ann", 1), Private("ann", refused))
  expect is_allowed("ann", 0, asked, it => it.requests.put(("mill", "ann", 2), granted))
  expect not is_allowed("ann", 0, asked, it => it.requests.put(("mill", "ann", 1), granted))
  expect not is_allowed("ida", instructor, asked, it => it.requests.remove(("mill", "ann", 1)))

  asked.add_to_log("mill", "ann", Entry(Moment.epoch(), :refused, refused.circuit, 2))
  expect not is_allowed("ida", instructor, asked, it => it.log.remove(("mill", 0)))
}
