import ../share/circuit { Drawn, built_from, every_live_path, lock_off, switches_among }
import ./clearance { assign, decide, test_and_decide, withdraw_unsafe }
import ./switching { small_plant }

// Random cables seldom make a path through a switch that's both welded and hers, so parts 1 and 2
// are always such switches, and part 6 is always a source.
fn welded_mill(take drawn: Drawn, welds: [Bool; 7]) -> Plant {
  for id in [1, 2] {
    drawn.kinds[id - 1] = :switch
    drawn.settings[id] = :hers
  }

  drawn.kinds[5] = :mains
  circuit = built_from(drawn)
  welded = [1, 2] + switches_among(circuit, welds).filter(id => id > 2)
  var plant = Plant { name: "Mill", circuit, welded }
  assign(edit plant, ["ann", "bo"], 0, "")
  plant
}

test "she finds just the welds that have her lock and are on one of the model's live paths" (
  drawn: Drawn,
  welds: [Bool; 7],
  was_cleared: Bool,
) {
  var plant = welded_mill(drawn, welds)
  if was_cleared {
    plant.jobs["ann"].stage = :cleared
    withdraw_unsafe(edit plant)
  } else {
    for _ in 0..2 {
      if test_and_decide(edit plant, "ann") { break }
    }
  }

  (live_paths, found) =
    (every_live_path(plant.circuit, [0], plant.welded), plant.jobs["ann"].found_welds)
  expect found.sorted() == plant.welded.filter(id => {
    plant.circuit.has_lock(id, "ann") and live_paths.any(path => path.has(id))
  })

  // That's enough for her diagram to trace every path that's really live.
  expect every_live_path(plant.circuit, [0], found) == live_paths
  expect plant.jobs["bo"].found_welds.is_empty()
}

test "a weld that's freed and made again is hidden again" {
  var plant = small_plant()
  assign(edit plant, ["ann"], 2, "")
  switching.set_welded(edit plant, 1, true)
  lock_off(edit plant.circuit, 1, "ann")
  expect not decide(edit plant, "ann")
  switching.remove_lock(edit plant, 1, "ann")
  switching.set_welded(edit plant, 1, true)
  expect plant.jobs["ann"].found_welds == [1]

  for is_welded in [false, true] { switching.set_welded(edit plant, 1, is_welded) }
  expect plant.jobs["ann"].found_welds.is_empty()
}
