import ./circuit { Drawn, built_from, every_live_path, lock_off, wired, with_two_feeds }

test "power stops at a switch that's off, but the trace stops only at her lock" {
  var plant = with_two_feeds()
  lock_off(edit plant, 1, "ann")
  plant.off.add(3)
  expect powered_parts(plant) == [0, 4]
  expect trace_live(plant, 2, "ann").routes == [[4, 3, 2]]
  expect trace_live(plant, 2, "bo").routes == [[0, 1, 2], [4, 3, 2]]
}

test "both sides of a ring are traced, but not a loop that leads nowhere" {
  plant = wired(
    [:conveyor, :switch, :switch, :mains, :panel, :panel],
    [(0, 1), (0, 2), (1, 3), (2, 3), (1, 4), (4, 5), (5, 1)],
  )

  expect trace_live(plant, 0, "ann").parts.sorted() == [0, 1, 2, 3]
}

test "a trace has just the parts and cables of the model's live paths" (drawn: Drawn) {
  plant = built_from(drawn)
  (traced, live_paths) = (trace_live(plant, 0, "ann"), every_live_path(plant, [0]))
  for id, _ in plant.layout.parts {
    expect traced.parts.has(id) == live_paths.any(path => path.has(id))
  }

  steps = live_paths.flat_map(path => List.filled_by(path.size - 1, i => (path[i], path[i + 1])))
  expect traced.cables == plant.layout.cables.filter(it => steps.any(((a, b)) => it.joins(a, b)))
  expect traced.routes.all(route => live_paths.has(route.reversed()))
  for path in live_paths {
    expect traced.routes.any(route => route.first() == path.last() and route.size <= path.size)
  }
}

test "the diagram and a test agree on where the power is" (drawn: Drawn) {
  plant = built_from(drawn)
  for id, _ in plant.layout.parts { expect powered_parts(plant).has(id) == plant.has_power(id) }
}
