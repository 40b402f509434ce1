import ./circuit { Setting, lock_off, wired }
import ./layout { Kind }

fn floor_of(plant: Circuit, stuck: List<Int> = [], welded: List<Int> = []) -> Floor {
  Floor { circuit: plant, stuck, welded, names: Map(), turned_off_by: Map(), under_repair: [] }
}

// Ann's conveyor is part 0. Switch 1 is its own, and switch 3 is shared with conveyor 5.
fn with_shared_feed() -> Circuit {
  wired(
    [:conveyor, :switch, :panel, :switch, :mains, :conveyor],
    [(0, 1), (1, 2), (2, 3), (3, 4), (2, 5)],
  )
}

test "a switch is passed over if it's welded or stuck on, but not if it's stuck off" {
  var plant = with_shared_feed()
  lock_off(edit plant, 3, "ann")
  expect nearest_switches(floor_of(plant), 0) == [1]
  expect stopped_needlessly(floor_of(plant), 0, "ann") == [5]
  for faulty in [floor_of(plant, stuck: [1]), floor_of(plant, welded: [1])] {
    expect nearest_switches(faulty, 0) == [3] and stopped_needlessly(faulty, 0, "ann").is_empty()
  }

  plant.off.add(1)
  expect nearest_switches(floor_of(plant, stuck: [1]), 0) == [1]
  expect nearest_switches(floor_of(plant, welded: [1]), 0) == [3]
}

test "she isn't blamed for a switch that's stuck off, or that only someone else has locked" {
  var plant = with_shared_feed()
  lock_off(edit plant, 1, "ann")
  lock_off(edit plant, 3, "bo")
  expect stopped_needlessly(floor_of(plant), 0, "ann").is_empty()
  lock_off(edit plant, 3, "ann")
  expect stopped_needlessly(floor_of(plant), 0, "ann") == [5]
  expect stopped_needlessly(floor_of(plant, stuck: [3]), 0, "ann").is_empty()
}

test "a switch isn't needed if it leads nowhere, or only to another of the nearest" {
  plant = wired(
    [:conveyor, :switch, :switch, :switch, :mains, :conveyor],
    [(0, 1), (0, 2), (0, 3), (1, 2), (2, 4), (3, 5)],
  )

  expect nearest_switches(floor_of(plant), 0) == [2]
}

// ## Against a slow model

// Every part that `from` is joined to without crossing one that's `cut`.
fn joined_to(plant: Circuit, from: Int, cut: [Int]) -> List<Int> {
  var found: List<Int> = [from]
  for _ in 0..plant.layout.parts.size {
    for cable in plant.layout.cables {
      for (near, far) in [(cable.from, cable.to), (cable.to, cable.from)] {
        if found.has(near) and not found.has(far) and not cut.has(far) { found.push(far) }
      }
    }
  }

  found
}

fn is_fed(plant: Circuit, id: Int, cut: [Int]) -> Bool {
  joined_to(plant, id, cut).any(other => plant.layout.parts[other].kind is :mains | :backup)
}

// The rules under "Advice" in NOTES.md, worked out the slow way. `turned` are the switches that she
// turned off and nobody has moved since, and others are cleared on `at_work`. Returns the nearest
// switches and the conveyors.
pub fn model_advice(
  floor: Floor,
  belt: Int,
  trainee_id: Str,
  turned: [Int],
  at_work: [Int],
) -> (List<Int>, List<Int>) {
  Floor { circuit: plant, stuck, welded, .. } = floor
  switches = plant.layout.parts.filter((_, part) => part.kind is :switch).keys()
  of_use = switches.filter(id => not (welded.has(id) or (stuck.has(id) and not plant.off.has(id))))
  var nearest = of_use.filter(id => joined_to(plant, belt, of_use.filter(it => it != id)).has(id))
  for id in copy nearest {
    others = nearest.filter(it => it != id)
    if not is_fed(plant, belt, others) { nearest = others }
  }

  off_now = switches.filter(id => plant.off.has(id) and not welded.has(id))
  off_then = switches.filter(id => {
    is_hers = turned.has(id)
      or plant.locks.any(lock => lock.switch_id == id and lock.owner_id == trainee_id)
    nearest.has(id) or (off_now.has(id) and (stuck.has(id) or not is_hers))
  })

  stopped = plant.layout.parts.filter((id, part) => {
    part.kind is :conveyor
      and id != belt
      and not at_work.has(id)
      and not is_fed(plant, id, off_now)
      and is_fed(plant, id, off_then)
  })

  (nearest, stopped.keys())
}

type Fault = sound | stuck | welded
type Junction = Int where 0 <= it <= 4
type Turner = nobody | ann | bo
data Link { from: Junction, to: Junction, setting: Setting, fault: Fault, turner: Turner }

// Three conveyors, a panel and a source, with a switch on each link between them. Parts that are
// joined at random seldom have anything to stop.
fn linked(links: [Link]) -> Floor {
  var kinds: List<Kind> = [:conveyor, :conveyor, :conveyor, :panel, :mains]
  var cables = List<(Int, Int)>()
  for link in links {
    cables += [(Int(link.from), kinds.size), (kinds.size, Int(link.to))]
    kinds.push(:switch)
  }

  var floor = floor_of(wired(kinds, cables))
  for i, link in links {
    id = i + 5
    if link.setting is not :on { floor.circuit.off.add(id) }
    if link.setting is :hers | :both { lock_off(edit floor.circuit, id, "ann") }
    if link.setting is :his | :both { lock_off(edit floor.circuit, id, "bo") }
    if link.setting is not :on and link.turner is not :nobody {
      floor.turned_off_by[id] = link.turner.name
    }

    if link.fault is :stuck { floor.stuck.push(id) }
    if link.fault is :welded { floor.welded.push(id) }
  }

  floor
}

fn expect_models_advice(floor: Floor) {
  // Only then could she be cleared.
  if not floor.can_be_isolated(0) { return }
  turned = floor.turned_off_by.filter((_, name) => name == "ann").keys()
  expect (nearest_switches(floor, 0).sorted(), stopped_needlessly(floor, 0, "ann").sorted())
    == model_advice(floor, 0, "ann", turned, floor.under_repair)
}

test "the advice is the model's, however the switches are set" (links: [Link; 7]) {
  floor = linked(links)
  expect_models_advice(floor)
  expect_models_advice(Floor { ..floor, under_repair: [0, 1] })
}

test "the advice is the model's, however the parts are joined" (
  drawn: circuit.Drawn,
  faults: [Fault; 7],
) {
  plant = circuit.built_from(drawn)
  switches = plant.layout.ids_of(:switch)
  expect_models_advice(
    floor_of(
      plant,
      stuck: switches.filter(id => faults[id] is :stuck),
      welded: switches.filter(id => faults[id] is :welded),
    )
  )
}
