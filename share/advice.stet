// What a cleared trainee could have left running. It's worked out from a `Floor`, so it goes by the
// stuck and welded switches that its reader knows of, and can't give away any other.
import ./circuit { Circuit }
import ./floor { Floor }
import ./paths { Cable, Reached, has_no_way_out, is_open_path }
import ./tracing { fed_parts }

// The first switch that's of use in each direction from the conveyor, less those that the others
// make unnecessary.
pub fn nearest_switches(floor: Floor, conveyor_id: Int) -> List<Int> {
  spec plant = floor.circuit
  claim every id in result {
    floor.lockable().has(id) and is_first(floor, conveyor_id, id)
  }

  // None is unnecessary, since a source can get to each without crossing another.
  claim every id in result { is_first_from_a_source(plant, result, id) }

  // Locking them off would isolate the conveyor, if anything would.
  claim if plant.layout.has_kind(conveyor_id, :conveyor)
      and not plant.is_fed(conveyor_id, floor.lockable()) {
    not plant.is_fed(conveyor_id, result)
  }

  (cables, lockable) = (floor.circuit.layout.cables, floor.lockable())
  around = paths.search(cables, [conveyor_id], lockable)
  first = bordering(cables, around, lockable)
  fed = fed_parts(floor.circuit, first)
  nearest = bordering(cables, fed, first)

  proof if plant.layout.has_kind(conveyor_id, :conveyor)
      and not floor.circuit.is_fed(conveyor_id, floor.lockable()) {
    first_are_enough(plant, conveyor_id, lockable, first, around)
    nearest_are_enough(plant, conveyor_id, first, nearest, fed)
  }

  prove every id, _ in fed { plant.is_fed(id, nearest) } by {
    blocking_more(plant, plant, id, nearest, first)
  }

  nearest
}

// Whether a path from the conveyor gets to this part before any switch that could be locked off.
spec fn is_first(floor: Floor, conveyor_id: Int, id: Int) -> Bool {
  any path: List<Int> {
    is_open_path(floor.circuit.layout.cables, floor.lockable(), path)
      and path[0] == conveyor_id
      and any cable in floor.circuit.layout.cables { cable.joins(path[path.size - 1], id) }
  }
}

spec fn is_first_from_a_source(plant: Circuit, switches: [Int], id: Int) -> Bool {
  any cable in plant.layout.cables {
    (cable.from == id and plant.is_fed(cable.to, switches))
      or (cable.to == id and plant.is_fed(cable.from, switches))
  }
}

// The blocked parts that a search ran into.
fn bordering(cables: [Cable], reached: Reached, blocked: [Int]) -> List<Int> {
  claim every id in result { blocked.has(id) and is_beside(cables, reached, id) }
  claim if has_no_way_out(cables, blocked, reached) { has_no_way_out(cables, result, reached) }

  blocked.filter(id => is_beside(cables, reached, id))
}

fn is_beside(cables: [Cable], reached: Reached, id: Int) -> Bool {
  cables.any(cable => {
    (cable.from == id and reached.has(cable.to)) or (cable.to == id and reached.has(cable.from))
  })
}

// The conveyors that have no power and that nobody is cleared on, but that would have power if she
// had turned off only the nearest switches.
pub fn stopped_needlessly(floor: Floor, conveyor_id: Int, trainee_id: Str) -> List<Int> {
  spec needed = nearest_switches(floor, conveyor_id)
  spec now = floor.known_circuit()
  spec then = with_only(floor, trainee_id, needed)
  claim every id: Int {
    result.has(id)
      == (floor.circuit.layout.has_kind(id, :conveyor)
        and not floor.under_repair.has(id)
        and not now.is_fed(id, now.off.keys())
        and then.is_fed(id, then.off.keys()))
  }

  // She's never blamed for her own conveyor, or for anything if she has cut only what it took.
  claim if now.is_isolated(conveyor_id, trainee_id) { not result.has(conveyor_id) }
  claim if floor.circuit.off.all(id => needed.has(id) or not is_hers(floor, trainee_id, id)) {
    result.is_empty()
  }

  // Nor is she blamed for a conveyor that someone may be inside.
  claim every id in floor.under_repair { not result.has(id) }

  nearest = nearest_switches(floor, conveyor_id)
  (actual, imagined) = (floor.known_circuit(), with_only(floor, trainee_id, nearest))
  (powered, could_run) = (tracing.powered_parts(actual), tracing.powered_parts(imagined))

  proof if actual.is_isolated(conveyor_id, trainee_id) {
    cleared_can_be_isolated(floor, conveyor_id, trainee_id)
    blocking_more(floor.circuit, imagined, conveyor_id, nearest, imagined.off.keys())
  }

  proof if floor.circuit.off.all(id => nearest.has(id) or not is_hers(floor, trainee_id, id)) {
    prove every id in could_run { powered.has(id) } by {
      blocking_more(actual, imagined, id, actual.off.keys(), imagined.off.keys())
    }
  }

  could_run.filter(id => {
    floor.circuit.layout.has_kind(id, :conveyor)
      and not (powered.has(id) or floor.under_repair.has(id))
  })
}

spec fn is_hers(floor: Floor, trainee_id: Str, id: Int) -> Bool {
  floor.circuit.locked_off_by(trainee_id).has(id) or floor.turned_off_by.get(id) == trainee_id
}

// The circuit with these switches off in place of those that she has locked or turned off. Hers go
// back on whoever else has locked them, unless they're stuck.
fn with_only(floor: Floor, trainee_id: Str, switches: [Int]) -> Circuit {
  proved require switches.all(id => floor.lockable().has(id))
  claim identical(result, Circuit { ..floor.circuit, off: result.off })
  claim every id: Int {
    result.off.has(id)
      == if floor.welded.has(id) {
        false
      } else if floor.stuck.has(id) {
        floor.circuit.off.has(id)
      } else {
        switches.has(id) or (floor.circuit.off.has(id) and not is_hers(floor, trainee_id, id))
      }
  }

  locked = floor.circuit.locked_off_by(trainee_id)
  var off = floor.known_circuit().off.filter(id => {
    floor.stuck.has(id) or not (locked.has(id) or floor.turned_off_by.get(id) == trainee_id)
  })

  for id in switches { off.add(id) }
  Circuit { ..floor.circuit, off }
}

// ## Proofs

// Her own locks are among those that could be hung, so `nearest_switches` covers every clearance.
proof fn cleared_can_be_isolated(floor: Floor, conveyor_id: Int, trainee_id: Str) {
  require floor.known_circuit().is_isolated(conveyor_id, trainee_id)
  claim not floor.circuit.is_fed(conveyor_id, floor.lockable())
}

proof fn blocking_more(plant: Circuit, twin: Circuit, from: Int, fewer: [Int], more: [Int]) {
  require identical(plant.layout, twin.layout)
    and every id: Int { more.has(id) or not fewer.has(id) }
  claim if twin.is_fed(from, more) { plant.is_fed(from, fewer) }
}

// A path from the conveyor can't get past the first switches without crossing one.
proof fn first_are_enough(
  plant: Circuit,
  from: Int,
  lockable: [Int],
  first: [Int],
  around: Reached,
) {
  require paths.has_real_paths(plant.layout.cables, [from], lockable, around) and around.has(from)
  require has_no_way_out(plant.layout.cables, first, around)
  require not plant.is_fed(from, lockable)
  claim not plant.is_fed(from, first)

  prove every path: List<Int> { not plant.leads_to_source(from, first, path) } by {
    if plant.leads_to_source(from, first, path) {
      paths.path_stays_inside(plant.layout.cables, first, around, path)
    }
  }
}

// Nor can the power leave the parts that it reaches without crossing a switch that borders them.
proof fn nearest_are_enough(plant: Circuit, from: Int, first: [Int], nearest: [Int], fed: Reached) {
  require every id: Int { fed.has(id) == plant.is_fed(id, first) }
  require has_no_way_out(plant.layout.cables, nearest, fed)
  require not plant.is_fed(from, first) and not first.any(id => plant.layout.is_source(id))
  claim not plant.is_fed(from, nearest)

  prove every path: List<Int> { not plant.leads_to_source(from, nearest, path) } by {
    if plant.leads_to_source(from, nearest, path) {
      source = path[path.size - 1]
      prove plant.leads_to_source(source, first, [source])
      paths.ends_are_reached_together(plant.layout.cables, nearest, fed, path, 0, path.size - 1)
    }
  }
}
