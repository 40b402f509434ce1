import ../share/circuit { lock_off }
import ../share/paths { Cable }
import ./state { State }
import ./switching { small_plant }
import ./wiring

pub fn test_and_decide(edit plant: Plant, trainee_id: Str) -> Bool {
  _ = test_for_dead(edit plant, trainee_id)
  decide(edit plant, trainee_id)
}

// Ann has locked off both feeds of the conveyor, which is part 2.
pub fn with_ann_cleared() -> Plant {
  var plant = small_plant()
  assign(edit plant, ["ann"], 2, "")
  for id in [1, 3] { lock_off(edit plant.circuit, id, "ann") }
  expect test_and_decide(edit plant, "ann")
  plant
}

test "Bo isn't cleared behind Ann's locks, but is behind his own" {
  var plant = with_ann_cleared()
  assign(edit plant, ["bo"], 2, "")
  for id in [1, 3] {
    expect not test_and_decide(edit plant, "bo")
    expect plant.jobs["bo"].stage is :refused
    lock_off(edit plant.circuit, id, "bo")
  }

  expect test_and_decide(edit plant, "bo")
}

test "she's cleared exactly when no path is live and her test read dead" {
  var plant = with_ann_cleared()
  (reading, is_locked) = (each(none, some(Reading.live), some(Reading.dead)), each(true, false))
  plant.jobs["ann"] = Job { conveyor_id: 2, repair: "", reading }
  if not is_locked { plant.circuit.locks.clear() }
  expect decide(edit plant, "ann") == (is_locked and reading == :dead)
}

test "her locks stay on until she has handed back her clearance" {
  var plant = with_ann_cleared()
  expect switching.remove_lock(edit plant, 1, "ann") fails e and e.message.contains("cleared")
  hand_back(edit plant, "ann", each(true, false))
  switching.remove_lock(edit plant, 1, "ann")
}

test "a repair is finished only under a clearance, and only once" {
  var plant = with_ann_cleared()
  hand_back(edit plant, "ann", false)
  expect hand_back(edit plant, "ann", true) fails _
  expect test_and_decide(edit plant, "ann")
  hand_back(edit plant, "ann", true)
  expect decide(edit plant, "ann") fails e and e.message.contains("already finished")
}

test "a new cable withdraws a clearance only if it opens a path" {
  var plant = with_ann_cleared()
  plant.circuit.layout.cables.push(Cable { from: 0, to: 3 })
  withdraw_unsafe(edit plant)
  expect plant.jobs["ann"].stage is :cleared
  plant.circuit.layout.cables.push(Cable { from: 4, to: 2 })
  withdraw_unsafe(edit plant)
  expect plant.jobs["ann"].stage is :withdrawn
}

test "a job isn't changed under her while she works, or taken back while her locks hang" {
  var plant = with_ann_cleared()
  expect assign(edit plant, ["ann"], 2, "") fails e and e.message.contains("Wait until")
  expect take_back(edit plant, "ann") fails e and e.message.contains("still have locks")
  expect assign(edit plant, ["bo"], each(1, 99), "") fails e and e.message.contains("conveyor")
}

test "a clearance that an earlier release left in a closed plant stays until it's withdrawn" {
  var db = State {}, plant = Plant { ..with_ann_cleared(), is_closed: true }
  db.plants.put("mill", plant)
  db.save("mill", plant, Moment.epoch())
  expect db.plants.get("mill") == plant and db.warnings.size() == 0

  is_rewired = each(true, false)
  if is_rewired {
    plant.circuit.layout.cables.push(Cable { from: 4, to: 2 })
  } else {
    close(edit plant)
  }

  db.save("mill", plant, Moment.epoch())
  expect db.plants.get("mill")?.jobs["ann"].stage == if is_rewired { :withdrawn } else { :shut_out }
  expect db.warnings.has(("mill", "ann")) and db.log.size() == 1
}

// ## When a test lapses

table Change             | lapses_her_test: Bool {
  she_locks              | true
  she_unlocks            | true
  cable_is_added         | true
  same_job_is_given      | true
  she_turns              | false
  she_asks               | false
  bo_locks_and_unlocks   | false
  bo_gets_a_job          | false
  cable_is_there_already | false
  cable_is_removed       | false
  part_is_removed        | false
  switch_is_stuck        | false
  switch_is_welded       | false
  plant_is_closed        | false
}

fn make(edit plant: Plant, change: Change) {
  match change {
    :she_locks => switching.hang_lock(edit plant, 3, "ann", Moment.epoch())
    :she_unlocks => switching.remove_lock(edit plant, 1, "ann")
    :cable_is_added => wiring.join(edit plant, 0, 4)
    :same_job_is_given => assign(edit plant, ["ann"], 2, "")
    :she_turns => _ = switching.try_turning(edit plant, 3, true, "ann")
    :she_asks => _ = decide(edit plant, "ann")
    :bo_locks_and_unlocks => {
      switching.hang_lock(edit plant, 1, "bo", Moment.epoch())
      switching.remove_lock(edit plant, 1, "bo")
    }
    :bo_gets_a_job => assign(edit plant, ["bo"], 2, "")
    :cable_is_there_already => wiring.join(edit plant, 1, 0)
    :cable_is_removed => wiring.separate(edit plant, 3, 4)
    :part_is_removed => wiring.remove_part(edit plant, 3)
    :switch_is_stuck => switching.set_stuck(edit plant, 3, true)
    :switch_is_welded => switching.set_welded(edit plant, 3, true)
    :plant_is_closed => close(edit plant)
  }

  withdraw_unsafe(edit plant)
}

test "only her own locks, a new cable or a new job make her test lapse before she's cleared" {
  var plant = small_plant()
  (change, reading) = (each(Change.all), each(Reading.all))
  lock_off(edit plant.circuit, 1, "ann")
  plant.circuit.off.add(3)
  assign(edit plant, ["ann", "bo"], 2, "")
  plant.jobs["ann"].reading = reading
  make(edit plant, change)
  expect plant.jobs["ann"].reading == if change.lapses_her_test { none } else { some(reading) }
}

test "her test lapses however her clearance ends" {
  var plant = with_ann_cleared()
  expect test_for_dead(edit plant, "ann") is :dead
  match each(0..3) {
    0 => hand_back(edit plant, "ann", each(true, false))
    1 => close(edit plant)
    else => plant.circuit.layout.cables.push(Cable { from: 4, to: 2 })
  }

  withdraw_unsafe(edit plant)
  expect plant.jobs["ann"].stage is not :cleared and plant.jobs["ann"].reading is none
}
