// What the diagram highlights: where the power is now, and the paths that are live for a trainee.
// None of this decides a clearance, which is `Circuit.is_isolated`'s job.
import ./circuit { Circuit }
import ./layout { Layout }
import ./paths { Cable }

pub data Trace {
  // Each part and cable that's on any live path. A path ends at the first source that it meets.
  parts: List<Int> = [],
  cables: List<Cable> = [],

  // A shortest path to the conveyor from each source that can reach it.
  routes: List<List<Int>> = [],
}

fn sources(drawing: Layout) -> List<Int> {
  drawing.parts.keys().filter(id => drawing.is_source(id))
}

// The parts that power reaches as the switches stand.
pub fn powered_parts(plant: Circuit) -> List<Int> {
  off = plant.layout.parts.keys().filter(id => plant.off.has(id))
  paths.search(plant.layout.cables, sources(plant.layout), off).keys()
}

pub fn live_routes(plant: Circuit, conveyor_id: Int, trainee_id: Str) -> List<List<Int>> {
  (locked, all_sources) = (plant.locked_off_by(trainee_id), sources(plant.layout))
  all_sources.filter_map(source => {
    var blocked = all_sources.filter(other => other != source)
    blocked.extend(locked)
    copy paths.search(plant.layout.cables, [source], blocked).get(conveyor_id)
  })
}

pub fn trace_live(plant: Circuit, conveyor_id: Int, trainee_id: Str) -> Trace {
  routes = live_routes(plant, conveyor_id, trainee_id)
  if routes.is_empty() { return Trace {} }

  (all_cables, locked) = (plant.layout.cables, plant.locked_off_by(trainee_id))
  feeds = routes.map(route => route[0])
  nearby = paths.search(all_cables, [conveyor_id], locked + feeds).keys()
  parts = feeds + without_dead_ends(nearby, all_cables, feeds + [conveyor_id], locked)
  cables = all_cables.filter(cable => {
    cable.from != cable.to
      and parts.has(cable.from)
      and parts.has(cable.to)
      and not (feeds.has(cable.from) and feeds.has(cable.to))
  })

  Trace { parts, cables, routes }
}

// A part is up a dead end if one other part cuts it off from all the ends of the paths.
fn without_dead_ends(parts: [Int], cables: [Cable], ends: [Int], locked: [Int]) -> List<Int> {
  var kept: List<Int> = parts
  for cut in parts {
    var blocked: List<Int> = [cut]
    blocked.extend(locked)
    reached = paths.search(cables, ends, blocked)
    kept.retain(id => id == cut or reached.has(id))
  }

  kept
}

// A route in words, as in "Generator → Bus B → Stacker belt".
pub fn describe(drawing: Layout, route: [Int]) -> Text {
  route.map(id => drawing.name_of(id)).join(" → ")
}
