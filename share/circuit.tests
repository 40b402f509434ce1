import ./layout { Kind, Part, Spot }
import ./paths { Cable }

// Part n is of the kind `kinds[n]`, and is named "n".
pub fn wired(kinds: [Kind], cables: [(Int, Int)]) -> Circuit {
  var built = Circuit {}
  for id, kind in kinds {
    built.layout.parts[id] = Part { name: "{id}", kind, spot: Spot { column: id, row: 0 } }
  }

  built.layout.cables = cables.map(((from, to)) => Cable { from, to })
  built.layout.next_id = kinds.size
  built
}

pub fn lock_off(edit locked: Circuit, switch_id: Int, owner_id: Str) {
  locked.off.add(switch_id)
  locked.locks.push(Lock { switch_id, owner_id, since: Moment.epoch() })
}

// The conveyor, which is part 2, has the mains on one side and a backup on the other.
pub fn with_two_feeds() -> Circuit {
  wired([:mains, :switch, :conveyor, :switch, :backup], [(0, 1), (1, 2), (2, 3), (3, 4)])
}

test "the backup feed has to be locked off too" {
  var plant = with_two_feeds()
  lock_off(edit plant, 1, "ann")
  expect not plant.is_isolated(2, "ann")
  lock_off(edit plant, 3, "ann")
  expect plant.is_isolated(2, "ann")
}

test "a switch that's only off, or has only another's lock, doesn't protect her" {
  var plant = with_two_feeds()
  lock_off(edit plant, 1, "ann")
  plant.off.add(3)
  expect not plant.is_isolated(2, "ann")
  lock_off(edit plant, 3, "bo")
  expect not plant.is_isolated(2, each("ann", "bo"))
}

test "power comes through another conveyor" {
  var plant = wired([:mains, :switch, :conveyor, :conveyor], [(0, 1), (1, 2), (0, 3), (2, 3)])
  lock_off(edit plant, 1, "ann")
  expect not plant.is_isolated(2, "ann")
}

test "a conveyor that no source can reach needs no lock" {
  expect wired([:mains, :switch, :conveyor], [(1, 2)]).is_isolated(2, "ann")
}

// ## Against a slow model

pub type SmallId = Int where 0 <= it <= 6
pub type Setting = on | off | hers | his | both

pub data Drawn { kinds: [Kind; 6], cables: [(SmallId, SmallId); 9], settings: [Setting; 7] }

// Part 0 is Ann's conveyor.
pub fn built_from(drawn: Drawn) -> Circuit {
  var kinds: List<Kind> = [:conveyor]
  kinds.extend(drawn.kinds)
  var plant = wired(kinds, drawn.cables.map(((from, to)) => (Int(from), Int(to))))
  for id, setting in drawn.settings {
    if kinds[id] is not :switch or setting is :on { continue }
    plant.off.add(id)
    if setting is :hers | :both { lock_off(edit plant, id, "ann") }
    if setting is :his | :both { lock_off(edit plant, id, "bo") }
  }

  plant
}

// Tries every way of going on from `path` to a source, without crossing an unwelded switch that
// Ann has locked.
pub fn every_live_path(plant: Circuit, path: List<Int>, welded: [Int] = []) -> List<List<Int>> {
  here = path[path.size - 1]
  is_hers = plant.locks.any(lock => lock.switch_id == here and lock.owner_id == "ann")
  if is_hers and not welded.has(here) { return [] }
  if plant.layout.parts[here].kind is :mains | :backup { return [path] }
  var found = List<List<Int>>()
  for cable in plant.layout.cables {
    for (near, far) in [(cable.from, cable.to), (cable.to, cable.from)] {
      if near == here and not path.has(far) {
        found += every_live_path(plant, path + [far], welded)
      }
    }
  }

  found
}

test "a conveyor is isolated just when the model finds no live path" (drawn: Drawn) {
  plant = built_from(drawn)
  expect plant.is_isolated(0, "ann") == every_live_path(plant, [0]).is_empty()
}

// Those of the plant's switches that are marked true.
pub fn switches_among(plant: Circuit, marks: [Bool; 7]) -> List<Int> {
  plant.layout.ids_of(:switch).filter(id => marks[id])
}

test "the same holds with welded switches" (drawn: Drawn, welds: [Bool; 7]) {
  plant = built_from(drawn)
  welded = switches_among(plant, welds)
  expect plant.with_welds(welded).is_isolated(0, "ann")
    == every_live_path(plant, [0], welded).is_empty()
}
