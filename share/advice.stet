// What a cleared trainee could have left running. It's worked out from a `Floor`, so it goes by the
// stuck and welded switches that its reader knows of, and can't give away any other.
import ./circuit { Circuit }
import ./floor { Floor }
import ./paths { Cable, Reached }
import ./tracing

// The first switch that's of use in each direction from the conveyor, less those that the others
// make unnecessary.
pub fn nearest_switches(floor: Floor, conveyor_id: Int) -> List<Int> {
  (cables, lockable) = (floor.circuit.layout.cables, floor.lockable())
  around = paths.search(cables, [conveyor_id], lockable)
  first = lockable.filter(id => is_beside(cables, around, id))

  // One is needed just when a source can get to it without crossing another.
  fed = paths.search(cables, tracing.sources(floor.circuit.layout), first)
  first.filter(id => is_beside(cables, fed, id))
}

fn is_beside(cables: [Cable], reached: Reached, id: Int) -> Bool {
  cables.any(cable => {
    (cable.from == id and reached.has(cable.to)) or (cable.to == id and reached.has(cable.from))
  })
}

// The conveyors that have no power, but would have if she had locked off only the nearest switches.
pub fn stopped_needlessly(floor: Floor, conveyor_id: Int, trainee_id: Str) -> List<Int> {
  powered = tracing.powered_parts(floor.known_circuit())
  could_run = tracing.powered_parts(with_only_nearest_off(floor, conveyor_id, trainee_id))
  could_run.filter(id => floor.circuit.layout.has_kind(id, :conveyor) and not powered.has(id))
}

// Her other switches go back on, whoever else has locked them, unless they're stuck.
fn with_only_nearest_off(floor: Floor, conveyor_id: Int, trainee_id: Str) -> Circuit {
  hers = floor.circuit.locked_off_by(trainee_id)
  var imagined = floor.known_circuit()
  imagined.off = imagined.off.filter(id => floor.stuck.has(id) or not hers.has(id))
  for id in nearest_switches(floor, conveyor_id) { imagined.off.add(id) }
  imagined
}
