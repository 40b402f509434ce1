import ../share/circuit { with_two_feeds }

// Its switches are parts 1 and 3.
pub fn small_plant() -> Plant { Plant { name: "Mill", circuit: with_two_feeds() } }

test "a switch stays off until the last lock is gone" {
  var plant = small_plant()
  expect turn(edit plant, 1, false) is :moved
  for name in ["ann", "bo"] { hang_lock(edit plant, 1, name, Moment.epoch()) }
  for name in ["ann", "bo"] {
    expect turn(edit plant, 1, true) fails e and e.message.contains("anyone's lock")
    remove_lock(edit plant, 1, name)
  }

  expect turn(edit plant, 1, true) is :moved
}

test "a lock goes only on a switch that's off, and only once" {
  var plant = small_plant()
  expect hang_lock(edit plant, 1, "ann", Moment.epoch()) fails e and e.message.contains("is on")
  expect hang_lock(edit plant, each(0, 2, 99), "ann", Moment.epoch()) fails e
    and e.kind is :not_found
  _ = turn(edit plant, 1, false)
  hang_lock(edit plant, 1, "ann", Moment.epoch())
  expect hang_lock(edit plant, 1, "ann", Moment.epoch()) fails e and e.message.contains("already")
  expect remove_lock(edit plant, 1, "bo") fails e and e.message.contains("only your own")
}

test "a switch sticks on or off, until it's freed" {
  var plant = small_plant()
  is_on = each(true, false)
  _ = turn(edit plant, 1, is_on)
  set_stuck(edit plant, 1, true)
  expect turn(edit plant, 1, not is_on) is :stuck
  expect turn(edit plant, 1, is_on) is :already_there
  set_stuck(edit plant, 1, false)
  expect turn(edit plant, 1, not is_on) is :moved
}

test "a welded switch turns and takes locks as usual, but cuts no path until it's freed" {
  var plant = small_plant()
  set_welded(edit plant, 1, true)
  for id in [1, 3] {
    expect turn(edit plant, id, false) is :moved
    hang_lock(edit plant, id, "ann", Moment.epoch())
  }

  expect not plant.true_circuit().is_isolated(2, "ann")
  set_welded(edit plant, 1, false)
  expect plant.true_circuit().is_isolated(2, "ann")
}

test "only a switch is welded, and not while it's locked or stuck" {
  var plant = small_plant()
  expect set_welded(edit plant, each(0, 2, 99), true) fails e and e.kind is :not_found
  _ = turn(edit plant, 1, false)
  hang_lock(edit plant, 1, "ann", Moment.epoch())
  expect set_welded(edit plant, 1, true) fails e and e.message.contains("anyone's lock")
  set_stuck(edit plant, 3, true)
  expect set_welded(edit plant, 3, true) fails e and e.message.contains("is stuck")

  set_stuck(edit plant, 3, false)
  for _ in 0..2 { set_welded(edit plant, 3, true) }
  expect set_stuck(edit plant, 3, true) fails e and e.message.contains("is welded")
  expect plant.welded == [3] and plant.stuck.is_empty()
}
