// A plant's wiring, switches and locks, and the rule that says when a conveyor is isolated.
import ./layout { Layout }
import ./paths { is_open_path }

pub data Lock { switch_id: Int, owner_id: Text, since: Moment }

// Anyone who stood in the plant could see all of this, so the page is sent it whole.
pub data Circuit {
  layout: Layout = Layout {},
  off: Set<Int> = Set(),  // the switches that are off
  locks: List<Lock> = [],
}

pub fn Circuit.is_locked(self, switch_id: Int) -> Bool {
  @locks.any(lock => lock.switch_id == switch_id)
}

pub fn Circuit.has_lock(self, switch_id: Int, owner_id: Str) -> Bool {
  // The code and its claims both call this, so only this claim would notice a slip in it.
  claim result == any since: Moment { @locks.has(Lock { switch_id, owner_id, since }) }

  @locks.any(lock => lock.switch_id == switch_id and lock.owner_id == owner_id)
}

pub fn Circuit.lock_count(self, owner_id: Str) -> Int {
  @locks.count(lock => lock.owner_id == owner_id)
}

// The switches that are off and have this trainee's own lock on them.
pub fn Circuit.locked_off_by(self, trainee_id: Str) -> List<Int> {
  claim every id: Int {
    result.has(id)
      == (@layout.parts.get(id)?.kind == :switch
        and @off.has(id)
        and any lock in @locks { lock.switch_id == id and lock.owner_id == trainee_id })
  }

  @locks
    .filter(lock => lock.owner_id == trainee_id)
    .map(lock => lock.switch_id)
    .filter(id => @layout.has_kind(id, :switch) and @off.has(id))
}

// The circuit as the power finds it. A welded switch passes power whichever way it's turned, so
// here it's on, and a lock on it cuts no path.
pub fn Circuit.with_welds(self, welded: [Int]) -> Circuit {
  claim identical(result, Circuit { ..self, off: result.off })
  claim every id: Int { result.off.has(id) == (@off.has(id) and not welded.has(id)) }

  Circuit { ..self, off: @off.filter(id => not welded.has(id)) }
}

// The brief's rule, word for word. A path is live if it connects the conveyor to a source without
// crossing a switch that this trainee has locked off. A switch that's merely off doesn't count, and
// nor does someone else's lock, since either can change while she works.
pub spec fn Circuit.is_live_path(self, conveyor_id: Int, trainee_id: Str, path: [Int]) -> Bool {
  is_open_path(@layout.cables, @locked_off_by(trainee_id), path)
    and path[0] == conveyor_id
    and @layout.is_source(path[path.size - 1])
}

pub fn Circuit.is_isolated(self, conveyor_id: Int, trainee_id: Str) -> Bool {
  claim result == (every path: List<Int> { not @is_live_path(conveyor_id, trainee_id, path) })

  not @reaches_source(conveyor_id, @locked_off_by(trainee_id))
}

// Whether power reaches a part as the switches stand, whoever has locked what.
pub fn Circuit.has_power(self, part_id: Int) -> Bool {
  claim result == any path: List<Int> { @leads_to_source(part_id, @off.keys(), path) }

  @reaches_source(part_id, @off.keys())
}

pub spec fn Circuit.leads_to_source(self, from: Int, blocked: [Int], path: [Int]) -> Bool {
  is_open_path(@layout.cables, blocked, path)
    and path[0] == from
    and @layout.is_source(path[path.size - 1])
}

pub spec fn Circuit.is_fed(self, id: Int, blocked: [Int]) -> Bool {
  any path: List<Int> { @leads_to_source(id, blocked, path) }
}

pub fn Circuit.reaches_source(self, from: Int, blocked: [Int]) -> Bool {
  claim result == any path: List<Int> { @leads_to_source(from, blocked, path) }

  reached = paths.search(@layout.cables, [from], blocked)
  for id, path in reached {
    if @layout.is_source(id) {
      prove @leads_to_source(from, blocked, path)
      return true
    }
  }

  prove every path: List<Int> { not @leads_to_source(from, blocked, path) } by {
    if @leads_to_source(from, blocked, path) {
      paths.path_stays_inside(@layout.cables, blocked, reached, path)
    }
  }

  false
}
