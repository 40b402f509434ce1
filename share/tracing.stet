// What the diagram highlights: where the power is now, and the paths that are live for a trainee.
// None of this decides a clearance, which is `Circuit.is_isolated`'s job.
import ./circuit { Circuit }
import ./layout { Layout }
import ./paths { Cable, is_open_path, never_doubles_back }

pub data Trace {
  // Each part and cable that's on any live path. A path ends at the first source that it meets.
  parts: List<Int> = [],
  cables: List<Cable> = [],

  // A shortest path to the conveyor from each source that can reach it.
  routes: List<List<Int>> = [],
}

fn sources(drawing: Layout) -> List<Int> {
  claim every id: Int { result.has(id) == drawing.is_source(id) }

  drawing.parts.keys().filter(id => drawing.is_source(id))
}

// The parts that power reaches as the switches stand.
pub fn powered_parts(plant: Circuit) -> List<Int> {
  claim every id: Int { result.has(id) == plant.is_fed(id, plant.off.keys()) }

  fed_parts(plant, plant.off.keys()).keys()
}

// The parts that a source can reach without touching one that's blocked.
pub fn fed_parts(plant: Circuit, blocked: [Int]) -> paths.Reached {
  claim every id: Int { result.has(id) == plant.is_fed(id, blocked) }
  claim paths.has_no_way_out(plant.layout.cables, blocked, result)

  fed = paths.search(plant.layout.cables, sources(plant.layout), blocked)
  prove every id, path in fed { plant.leads_to_source(id, blocked, path.reversed()) }
  prove every id: Int {
    every path: List<Int> {
      if plant.leads_to_source(id, blocked, path) { fed.has(id) }
    }
  } by {
    paths.ends_are_reached_together(plant.layout.cables, blocked, fed, path, 0, path.size - 1)
  }

  fed
}

// A live path that ends at the first source that it meets.
pub spec fn is_feed_path(plant: Circuit, conveyor_id: Int, trainee_id: Str, path: [Int]) -> Bool {
  plant.is_live_path(conveyor_id, trainee_id, path)
    and (every i in 0..path.size - 1 { not plant.layout.is_source(path[i]) })
}

pub fn live_routes(plant: Circuit, conveyor_id: Int, trainee_id: Str) -> List<List<Int>> {
  claim every route in result {
    plant.is_live_path(conveyor_id, trainee_id, route.reversed())
  }

  claim every path: List<Int> {
    if is_feed_path(plant, conveyor_id, trainee_id, path) {
      any route in result { route[0] == path[path.size - 1] }
    }
  }

  (locked, all_sources) = (plant.locked_off_by(trainee_id), sources(plant.layout))
  all_sources.filter_map(source => {
    route_from(source, conveyor_id, plant.layout.cables, locked, all_sources)
  })
}

// There's a route to show exactly when she would be refused.
pub proof fn routes_match_the_answer(plant: Circuit, conveyor_id: Int, trainee_id: Str) {
  claim live_routes(plant, conveyor_id, trainee_id).is_empty()
    == plant.is_isolated(conveyor_id, trainee_id)

  routes = live_routes(plant, conveyor_id, trainee_id)
  if routes.is_empty() {
    prove every path: List<Int> { not plant.is_live_path(conveyor_id, trainee_id, path) } by {
      if path.find_where(id => plant.layout.is_source(id)) is some(first) {
        prove is_feed_path(plant, conveyor_id, trainee_id, path[..first + 1])
      }
    }
  } else {
    prove plant.is_live_path(conveyor_id, trainee_id, routes[0].reversed())
  }
}

pub fn live_sources(plant: Circuit, conveyor_id: Int, trainee_id: Str) -> List<Int> {
  claim result.is_empty() == plant.is_isolated(conveyor_id, trainee_id)

  proof routes_match_the_answer(plant, conveyor_id, trainee_id)
  live_routes(plant, conveyor_id, trainee_id).map(route => route[0])
}

// A shortest route from a source that crosses neither a lock nor another source.
fn route_from(
  source: Int,
  conveyor_id: Int,
  cables: [Cable],
  locked: [Int],
  all_sources: [Int],
) -> List<Int>? {
  claim if result is some(route) {
    is_open_path(cables, locked, route.reversed())
      and route[0] == source
      and route[route.size - 1] == conveyor_id
  }

  claim every path: List<Int> {
    if is_open_path(cables, locked, path)
        and path[0] == conveyor_id
        and path[path.size - 1] == source
        and (every i in 0..path.size - 1 { not all_sources.has(path[i]) }) {
      result is not none
    }
  }

  var blocked = all_sources.filter(other => other != source)
  blocked.extend(locked)
  reached = paths.search(cables, [source], blocked)
  prove every path: List<Int> {
    if is_open_path(cables, blocked, path) and path[path.size - 1] == source {
      reached.has(path[0])
    }
  } by {
    paths.ends_are_reached_together(cables, blocked, reached, path, 0, path.size - 1)
  }

  copy reached.get(conveyor_id)
}

pub fn trace_live(plant: Circuit, conveyor_id: Int, trainee_id: Str) -> Trace {
  claim result.parts.is_empty() == plant.is_isolated(conveyor_id, trainee_id)
  claim if result.parts.is_empty() { result.cables.is_empty() }

  // No live path is left off the diagram.
  claim every path: List<Int> {
    if is_feed_path(plant, conveyor_id, trainee_id, path) and never_doubles_back(path) {
      every i in 0..path.size { result.parts.has(path[i]) }
    }
  }

  claim every cable in plant.layout.cables {
    if result.parts.has(cable.from) and result.parts.has(cable.to) and cable.from != cable.to {
      result.cables.has(cable)
        or (plant.layout.is_source(cable.from) and plant.layout.is_source(cable.to))
    }
  }

  routes = live_routes(plant, conveyor_id, trainee_id)
  proof routes_match_the_answer(plant, conveyor_id, trainee_id)
  if routes.is_empty() { return Trace {} }

  (all_cables, locked) = (plant.layout.cables, plant.locked_off_by(trainee_id))
  feeds = routes.map(route => route[0])
  prove every id in feeds { plant.layout.is_source(id) }
  parts = parts_between(conveyor_id, feeds, all_cables, locked)
  cables = all_cables.filter(cable => {
    cable.from != cable.to
      and parts.has(cable.from)
      and parts.has(cable.to)
      and not (feeds.has(cable.from) and feeds.has(cable.to))
  })

  Trace { parts, cables, routes }
}

fn parts_between(
  conveyor_id: Int,
  feeds: List<Int>,
  cables: [Cable],
  locked: List<Int>,
) -> List<Int> {
  claim result.size >= feeds.size
  claim every path: List<Int> {
    if is_open_path(cables, locked, path)
        and never_doubles_back(path)
        and path[0] == conveyor_id
        and feeds.has(path[path.size - 1])
        and (every i in 0..path.size - 1 { not feeds.has(path[i]) }) {
      every i in 0..path.size { result.has(path[i]) }
    }
  }

  blocked = locked + feeds
  nearby = paths.search(cables, [conveyor_id], blocked)
  prove every path: List<Int> {
    every at in 0..path.size {
      if is_open_path(cables, locked, path)
          and path[0] == conveyor_id
          and (every i in 0..=at { not feeds.has(path[i]) }) {
        nearby.has(path[at])
      }
    }
  } by {
    paths.ends_are_reached_together(cables, blocked, nearby, path, 0, at)
  }

  feeds + without_dead_ends(nearby.keys(), cables, feeds + [conveyor_id], locked)
}

spec fn joins_ends(cables: [Cable], ends: [Int], locked: [Int], path: [Int]) -> Bool {
  is_open_path(cables, locked, path)
    and never_doubles_back(path)
    and ends.has(path[0])
    and ends.has(path[path.size - 1])
}

// A part is up a dead end if one other part cuts it off from all the ends of the paths.
fn without_dead_ends(parts: [Int], cables: [Cable], ends: [Int], locked: [Int]) -> List<Int> {
  claim every path: List<Int> {
    every at in 0..path.size {
      if joins_ends(cables, ends, locked, path) and parts.has(path[at]) { result.has(path[at]) }
    }
  }

  var kept: List<Int> = parts
  for cut in parts {
    reached = reached_around(cut, cables, ends, locked)
    kept.retain(id => id == cut or reached.has(id))
  }

  kept
}

fn reached_around(cut: Int, cables: [Cable], ends: [Int], locked: [Int]) -> paths.Reached {
  // The cut can only be on one side of a part, so the search comes from the other.
  claim every path: List<Int> {
    every at in 0..path.size {
      if joins_ends(cables, ends, locked, path) and path[at] != cut { result.has(path[at]) }
    }
  } by {
    if every i in 0..at { path[i] != cut } {
      paths.ends_are_reached_together(cables, [cut] + locked, result, path, 0, at)
    } else {
      paths.ends_are_reached_together(cables, [cut] + locked, result, path, at, path.size - 1)
    }
  }

  var blocked: List<Int> = [cut]
  blocked.extend(locked)
  paths.search(cables, ends, blocked)
}

// A route in words, as in "Generator → Bus B → Stacker belt".
pub fn describe(drawing: Layout, route: [Int]) -> Text {
  route.map(id => drawing.name_of(id)).join(" → ")
}
