// Paths along cables. Parts are just ids here, and a cable carries power either way.

pub data Cable { from: Int, to: Int }

pub fn Cable.joins(self, a: Int, b: Int) -> Bool {
  (@from == a and @to == b) or (@from == b and @to == a)
}

// Whether `path` goes from part to part along cables, and touches nothing that's blocked.
pub spec fn is_open_path(cables: [Cable], blocked: [Int], path: [Int]) -> Bool {
  path.size > 0
    and (every i in 0..path.size { not blocked.has(path[i]) })
    and (every i in 1..path.size {
      any cable in cables { cable.joins(path[i - 1], path[i]) }
    })
}

pub spec fn never_doubles_back(path: [Int]) -> Bool {
  every i in 0..path.size {
    every j in 0..i { path[i] != path[j] }
  }
}

// Each part that a search has reached, with a path that leads to it.
pub type Reached = Map<Int, List<Int>>

pub spec fn has_real_paths(
  cables: [Cable],
  starts: [Int],
  blocked: [Int],
  reached: Reached,
) -> Bool {
  every id, path in reached {
    is_open_path(cables, blocked, path) and starts.has(path[0]) and path[path.size - 1] == id
  }
}

// Whether every cable that leaves the reached parts ends at one that's blocked.
pub spec fn has_no_way_out(cables: [Cable], blocked: [Int], reached: Reached) -> Bool {
  every cable in cables {
    (if reached.has(cable.from) { reached.has(cable.to) or blocked.has(cable.to) })
      and (if reached.has(cable.to) { reached.has(cable.from) or blocked.has(cable.from) })
  }
}

// Finds everything that can be reached from `starts` without touching a blocked part. The nearest
// come first, and each has a shortest path.
pub fn search(cables: [Cable], starts: [Int], blocked: [Int]) -> Reached {
  claim has_real_paths(cables, starts, blocked, result)
  claim every start in starts { result.has(start) or blocked.has(start) }
  claim has_no_way_out(cables, blocked, result)
  claim never panics
  claim terminates

  var reached = Reached()
  for start in starts {
    if not blocked.has(start) { reached[start] = [start] }
  }

  loop {
    decreases loose_ends(cables, reached)
    invariant has_real_paths(cables, starts, blocked, reached)
    invariant every start in starts { reached.has(start) or blocked.has(start) }

    steps = ways_out(cables, blocked, reached)
    if steps.is_empty() { return reached }
    spec earlier = reached
    for at, step in steps {
      invariant every id, _ in earlier { reached.has(id) }
      invariant at == 0 or reached.has(steps[0].to)
      invariant has_real_paths(cables, starts, blocked, reached)
      invariant every start in starts { reached.has(start) or blocked.has(start) }
      invariant every other in steps { reached.has(other.from) }

      if not reached.has(step.to) { reached[step.to] = reached[step.from] + [step.to] }
    }

    proof fewer_loose_ends(cables, earlier, reached, steps[0].to)
  }
}

// How many of the cables' ends haven't been reached. Each round of a search leaves fewer.
spec fn loose_ends(cables: [Cable], reached: Reached) -> Int {
  cables.count(cable => not reached.has(cable.from))
    + cables.count(cable => not reached.has(cable.to))
}

proof fn fewer_loose_ends(cables: [Cable], was: Reached, now: Reached, added: Int) {
  require (every id, _ in was { now.has(id) }) and now.has(added) and not was.has(added)
  claim loose_ends(cables, now) <= loose_ends(cables, was)
  claim if any cable in cables { cable.from == added or cable.to == added } {
    loose_ends(cables, now) < loose_ends(cables, was)
  }

  if cables.size > 0 { fewer_loose_ends(cables[..cables.size - 1], was, now, added) }
}

// The cables that lead `from` a part that has been reached `to` a new one.
fn ways_out(cables: [Cable], blocked: [Int], reached: Reached) -> List<Cable> {
  claim every step in result {
    any cable in cables { cable.joins(step.from, step.to) }
  }

  claim every step in result {
    reached.has(step.from) and not reached.has(step.to) and not blocked.has(step.to)
  }

  claim if result.is_empty() { has_no_way_out(cables, blocked, reached) }

  var steps = List<Cable>()
  for cable in cables {
    step = if reached.has(cable.from) { cable } else { Cable { from: cable.to, to: cable.from } }
    if reached.has(step.from) and not reached.has(step.to) and not blocked.has(step.to) {
      steps.push(step)
    }
  }

  steps
}

// A search misses nothing: an open path that begins among its parts also ends among them.
pub proof fn path_stays_inside(cables: [Cable], blocked: [Int], reached: Reached, path: [Int]) {
  require has_no_way_out(cables, blocked, reached)
  require is_open_path(cables, blocked, path) and reached.has(path[0])
  claim reached.has(path[path.size - 1])

  if path.size > 1 {
    path_stays_inside(cables, blocked, reached, path[..path.size - 1])
  }
}

// If a stretch of a path isn't blocked, a search that reaches one end of it reaches the other.
pub proof fn ends_are_reached_together(
  cables: [Cable],
  blocked: [Int],
  reached: Reached,
  path: [Int],
  from: Int,
  to: Int,
) {
  require has_no_way_out(cables, blocked, reached) and is_open_path(cables, [], path)
  require 0 <= from <= to < path.size
  require every i in from..=to { not blocked.has(path[i]) }
  claim reached.has(path[from]) == reached.has(path[to])

  if from < to {
    ends_are_reached_together(cables, blocked, reached, path, from, to - 1)
  }
}
