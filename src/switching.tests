import ../share/circuit { with_two_feeds }

// Its switches are parts 1 and 3.
pub fn small_plant() -> Plant { Plant { name: "Mill", circuit: with_two_feeds() } }

test "a switch stays off until the last lock is gone" {
  var plant = small_plant()
  expect turn(edit plant, 1, false) is :moved
  for name in ["ann", "bo"] { hang_lock(edit plant, 1, name, Moment.epoch()) }
  for name in ["ann", "bo"] {
    expect turn(edit plant, 1, true) fails e and e.message.contains("anyone's lock")
    remove_lock(edit plant, 1, name)
  }

  expect turn(edit plant, 1, true) is :moved
}

test "a lock goes only on a switch that's off, and only once" {
  var plant = small_plant()
  expect hang_lock(edit plant, 1, "ann", Moment.epoch()) fails e and e.message.contains("is on")
  expect hang_lock(edit plant, each(0, 2, 99), "ann", Moment.epoch()) fails e
    and e.kind is :not_found
  _ = turn(edit plant, 1, false)
  hang_lock(edit plant, 1, "ann", Moment.epoch())
  expect hang_lock(edit plant, 1, "ann", Moment.epoch()) fails e and e.message.contains("already")
  expect remove_lock(edit plant, 1, "bo") fails e and e.message.contains("only your own")
}

test "a switch sticks on or off, until it's freed" {
  var plant = small_plant()
  is_on = each(true, false)
  _ = turn(edit plant, 1, is_on)
  set_stuck(edit plant, 1, true)
  expect turn(edit plant, 1, not is_on) is :stuck
  expect turn(edit plant, 1, is_on) is :already_there
  set_stuck(edit plant, 1, false)
  expect turn(edit plant, 1, not is_on) is :moved
}
