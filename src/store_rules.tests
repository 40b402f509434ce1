// These tests break each of the store's rules on purpose. The mutations never do, so nothing else
// would notice if a rule were weakened or removed.
import ../share/circuit { Lock, lock_off }
import ../share/layout { Part, Spot }
import ../share/paths { Cable }
import ../share/tracing
import ./clearance { with_ann_cleared }
import ./plant { Discovery, Job, Reading, Reason, Stage }
import ./records { Deed, Warning }
import ./switching { small_plant }
import ./wiring

const instructor = Role.instructor.rank()

// Ann and Bo have jobs. Ann has locked off switch 1, and switch 3 is stuck on.
fn sample_mill() -> Plant {
  var mill = small_plant()
  lock_off(edit mill.circuit, 1, "ann")
  mill.stuck[3] = :hidden
  for name in ["ann", "bo"] { mill.jobs[name] = Job { conveyor_id: 2, repair: "" } }
  mill
}

fn state_with(mill: Plant) -> State {
  var sample = State {}
  sample.plants.put("mill", mill)
  sample
}

fn sample_state() -> State { state_with(sample_mill()) }

const saved = "saved"
const unrecorded = "every answer is recorded"
const untested = "nobody is cleared unless she has tested dead"
const untrue = "a record says what was asked and decided"

// Returns `saved`, or the name of the first rule that refuses `user_id` this edit. The tests
// compare names, so that one rule can't cover for another that has been weakened.
fn verdict(
  user_id: Str,
  role: Int = 0,
  before: State = sample_state(),
  make_edit: fn(edit State),
) -> Text {
  var after = copy before, tx = saved_state.fake_tx(user_id, Moment.epoch(), role)
  make_edit(edit after)
  saved_state.run_rules(before, after, edit tx)
  if tx.broken_rule is some(rule) { "{rule.text()}" } else { saved }
}

fn mill_verdict(
  user_id: Str,
  role: Int = 0,
  before: State = sample_state(),
  make_edit: fn(edit Plant),
) -> Text {
  verdict(user_id, role, before, current => { _ = current.plants.update("mill", make_edit) })
}

// The record of a request for conveyor 2. It has the true reasons, whatever its answer.
fn request_in(mill: Plant, is_granted: Bool, trainee_id: Str = "ann") -> Request {
  Request {
    at: Moment.epoch(),
    conveyor_id: 2,
    is_granted,
    circuit: mill.circuit,
    live_sources: tracing.live_sources(mill.true_circuit(), 2, trainee_id),
    known_stuck: [],
    found_welds: mill.jobs[trainee_id].found_welds,
    is_untested: mill.jobs[trainee_id].reading != :dead,
  }
}

// Moves a job to a stage, and records a request if that stage is an answer to one. Otherwise her
// test lapses.
fn move_job(edit current: State, trainee_id: Str, stage: Stage) {
  var mill = current.plants.get("mill") else panic("there's no mill")
  if stage is :cleared | :refused {
    number = current.requests.count_under(("mill", trainee_id)) + 1
    request = request_in(mill, stage is :cleared, trainee_id)
    current.requests.put(("mill", trainee_id, number), Private(trainee_id, request))
  }

  if stage is not (:cleared | :refused) { mill.jobs[trainee_id].reading = none }
  mill.jobs[trainee_id].stage = stage
  current.plants.put("mill", mill)
}

test "only an instructor can set someone else's name" {
  rule = "only an instructor can set someone else's name"
  expect verdict("ann", current => current.names.put("ann", "Ann")) == saved
  expect verdict("bo", current => current.names.put("ann", "Ann")) == rule
  expect verdict("bo", instructor, current => current.names.put("ann", "Ann")) == saved
}

test "only an instructor sets up a plant" {
  quarry = Plant { name: "Quarry" }
  expect verdict("ida", instructor, it => it.plants.put("1", quarry)) == saved
  expect verdict("ann", it => it.plants.put("1", quarry)) == "a trainee does only her own job"
}

test "a locked switch is off and in the plant, even as its lock comes off" {
  rule = "a switch isn't turned on while anyone's lock is on it"
  on_live_switch = Lock { switch_id: 3, owner_id: "ann", since: Moment.epoch() }
  expect mill_verdict("ann", instructor, mill => mill.circuit.locks.push(on_live_switch)) == rule
  expect mill_verdict("ann", instructor, mill => mill.circuit.off.clear()) == rule
  expect mill_verdict("ann", instructor, mill => mill.circuit.layout.parts.clear()) == rule
  expect verdict("ida", instructor, current => current.plants.remove("mill")) == rule
  expect rule == mill_verdict("ann", instructor, mill => {
    mill.circuit.locks.clear()
    mill.circuit.off.clear()
  })
}

test "a lock goes only on a switch, which then stays a switch" {
  rule = "a switch isn't turned on while anyone's lock is on it"
  expect mill_verdict("ann", mill => lock_off(edit mill.circuit, 2, "ann")) == rule
  expect mill_verdict("ida", instructor, mill => mill.circuit.layout.parts[1].kind = :panel) == rule
}

test "a plant isn't saved with a lock on a live switch, even if it had one already" {
  var mill = sample_mill()
  mill.circuit.off.clear()
  expect mill_verdict("ida", instructor, state_with(mill), it => it.name = "Old mill")
    == "every lock is on a switch that's off"
}

test "only a switch is off or stuck" {
  (rule, id) = ("only a switch is off or stuck", each(0, 2, 99))
  expect mill_verdict("ida", instructor, mill => { mill.circuit.off.add(id) }) == rule
  expect turning([id], "bo", :turned_off, id) == rule
  expect mill_verdict("ida", instructor, mill => mill.stuck[id] = :hidden) == rule
}

test "only its owner hangs a lock or removes it" {
  rule = "only its owner hangs a lock or removes it"
  expect mill_verdict("ann", mill => mill.circuit.locks.clear()) == saved
  expect mill_verdict("bo", mill => lock_off(edit mill.circuit, 1, "bo")) == saved
  expect mill_verdict("bo", instructor, mill => mill.circuit.locks.clear()) == rule
  expect mill_verdict("bo", instructor, mill => lock_off(edit mill.circuit, 1, "cy")) == rule
}

test "a stuck switch doesn't move" {
  rule = "a stuck switch doesn't move"
  expect mill_verdict("ida", instructor, mill => { mill.circuit.off.add(3) }) == rule
}

// Bo turns these switches the other way, with none locked or stuck, and logs this.
fn turning(ids: [Int], trainee_id: Str, deed: Deed, logged_id: Int) -> Text {
  var mill = Plant { ..sample_mill(), stuck: Map() }
  mill.circuit.locks.clear()
  verdict("bo", 0, state_with(mill), it => {
    _ = it.plants.update("mill", turned => {
      for id in ids {
        if mill.circuit.off.has(id) {
          turned.circuit.off.swap_remove(id)
        } else {
          turned.circuit.off.add(id)
        }
      }
    })

    it.add_to_log("mill", trainee_id, Entry(Moment.epoch(), deed, mill.circuit, logged_id))
  })
}

test "a trainee moves a switch only by a logged turn" {
  rule = "a trainee moves a switch only by a logged turn"
  (id, other_id, deed, other_deed) =
    each((1, 3, Deed.turned_on, Deed.turned_off), (3, 1, Deed.turned_off, Deed.turned_on))
  expect turning([id], "bo", deed, id) == saved
  expect turning([id], "bo", :handed_back, id) == rule
    and turning([id], "bo", other_deed, id) == rule
  expect turning([id], "bo", deed, other_id) == rule and turning([id], "ann", deed, id) == rule
  expect turning([id, other_id], "bo", deed, id) == rule
}

// Bo's change leaves switch 1 like this and logs this deed. Ann had turned it off, if it was off.
fn noting(was_off: Bool, is_off: Bool, turner_id: Text?, deed: Deed) -> Text {
  var mill = Plant { ..sample_mill(), circuit: small_plant().circuit }
  if was_off {
    mill.circuit.off.add(1)
    mill.turned_off_by[1] = "ann"
  }

  verdict("bo", instructor, state_with(mill), it => {
    _ = it.plants.update("mill", turned => {
      if is_off { turned.circuit.off.add(1) } else { turned.circuit.off.swap_remove(1) }
      turned.turned_off_by.clear()
      if turner_id is some(id) { turned.turned_off_by[1] = id }
    })

    it.add_to_log("mill", "bo", Entry(Moment.epoch(), deed, mill.circuit, 1))
  })
}

test "a turn is kept as hers until that switch next moves" {
  rule = "a turn is kept as hers until that switch next moves"
  expect noting(false, true, "bo", :turned_off) == saved
  expect noting(false, true, "ann", :turned_off) == rule
    and noting(false, true, "bo", :locked) == rule
  expect noting(false, false, "bo", :turned_off) == rule
  expect noting(true, true, "ann", :locked) == saved
    and noting(true, false, none, :turned_on) == saved
  expect noting(true, true, "bo", :turned_off) == rule and noting(true, true, none, :locked) == rule
  expect noting(true, false, "ann", :turned_on) == rule
    and noting(true, false, "bo", :turned_off) == rule
}

// Bo marks switch 3 as found, and logs this.
fn finding(trainee_id: Str, deed: Deed) -> Text {
  verdict("bo", it => {
    _ = it.plants.update("mill", mill => mill.stuck[3] = :found)
    it.add_to_log("mill", trainee_id, Entry(Moment.epoch(), deed, sample_mill().circuit, 3))
  })
}

test "a stuck switch is found only by a logged try" {
  rule = "a stuck switch is found only by a logged try"
  expect finding("bo", :locked) == rule and finding("ann", :found_stuck) == rule
  expect mill_verdict("bo", mill => mill.stuck[3] = :found) == rule
  expect mill_verdict("ida", instructor, mill => mill.stuck[1] = :found) == rule
}

test "a found switch stays shown until it's freed or removed" {
  rule = "a found switch stays shown until it's freed or removed"
  found = state_with(Plant { ..sample_mill(), stuck: Map.of([3], id => (id, Discovery.found)) })
  expect mill_verdict("bo", each(0, instructor), found, mill => mill.stuck[3] = :hidden) == rule
  expect mill_verdict("ida", instructor, found, mill => mill.stuck.clear()) == saved
  expect saved == mill_verdict("ida", instructor, found, mill => wiring.remove_part(edit mill, 3))

  // Nor is it freed along the way by a change that's for something else.
  other_change = each(0..5)
  expect rule == mill_verdict("ida", instructor, found, mill => {
    mill.stuck.clear()
    match other_change {
      0 => mill.name = "Old mill"
      1 => mill.is_closed = true
      2 => mill.circuit.layout.cables.clear()
      3 => mill.jobs["bo"].repair = "A new belt"
      else => _ = mill.jobs.swap_remove("bo")
    }
  })
}

test "a trainee does only her own job" {
  rule = "a trainee does only her own job"
  expect finding("bo", :found_stuck) == saved
  expect verdict("bo", it => move_job(edit it, "bo", :refused)) == saved
  expect mill_verdict("cy", mill => lock_off(edit mill.circuit, 1, "cy")) == rule
  expect mill_verdict("bo", mill => mill.circuit.layout.cables.clear()) == rule
  expect mill_verdict("bo", mill => mill.stuck.clear()) == rule
  expect mill_verdict("bo", mill => mill.welded.push(1)) == rule
  expect mill_verdict("bo", mill => mill.is_closed = true) == rule
  expect mill_verdict("bo", mill => mill.name = "Bo's mill") == rule
  expect mill_verdict("bo", mill => mill.stuck[1] = :found) == rule
  expect mill_verdict("bo", mill => mill.jobs["bo"].conveyor_id = 99) == rule
  expect mill_verdict("bo", mill => mill.jobs["ann"].stage = :repaired) == rule
}

test "a trainee neither works in a closed plant nor opens it" {
  rule = "a trainee does only her own job"
  closed = state_with(Plant { ..sample_mill(), is_closed: true })
  expect mill_verdict("ann", 0, closed, mill => mill.circuit.locks.clear()) == rule
  expect mill_verdict("ann", 0, closed, mill => mill.is_closed = false) == rule
}

test "nobody is cleared while a path is live, or stays cleared once one is" {
  rule = "nobody is cleared while a path is live"
  var fed = sample_mill()
  fed.jobs["ann"].reading = :dead
  expect mill_verdict("ann", 0, state_with(fed), mill => mill.jobs["ann"].stage = :cleared)
    == unrecorded
  expect verdict("ann", 0, state_with(fed), it => move_job(edit it, "ann", :cleared)) == untrue

  var ready = with_ann_cleared()
  ready.jobs["ann"].stage = :isolating
  spare = wiring.add_part(edit ready, Part {
    name: "Spare",
    kind: :panel,
    spot: Spot { column: 5, row: 0 },
  })

  ready.circuit.layout.cables.push(Cable { from: spare, to: 2 })
  expect rule == verdict("ann", instructor, state_with(ready), it => {
    move_job(edit it, "ann", :cleared)
    _ = it.plants.update("mill", mill => mill.circuit.layout.parts[spare].kind = :mains)
  })

  (to, is_harmless) = each((3, true), (2, false))
  rewired = mill_verdict("ida", instructor, state_with(with_ann_cleared()), mill => {
    mill.circuit.layout.cables.push(Cable { from: 0, to })
    mill.jobs["ann"].reading = none
  })

  expect rewired == if is_harmless { saved } else { rule }
}

test "nobody is cleared behind her lock on a welded switch" {
  var mill = Plant { ..with_ann_cleared(), welded: [3] }
  expect mill_verdict("ida", instructor, state_with(mill), it => it.name = "Old mill")
    == "nobody is cleared while a path is live"
  mill.jobs["ann"].stage = :isolating
  expect verdict("ann", 0, state_with(mill), it => move_job(edit it, "ann", :cleared)) == untrue
}

test "nobody is cleared unless she asked herself" {
  user_id = each("ann", "ida")
  var mill = sample_mill()
  mill.circuit.layout.cables.clear()
  mill.jobs["ann"].reading = :dead
  cleared = verdict(user_id, instructor, state_with(mill), it => move_job(edit it, "ann", :cleared))
  expect cleared
    == if user_id == "ann" { saved } else { "nobody is cleared unless she asked herself" }
}

const out_of_order = "a job goes through its stages in order"

// The stages that this user may move Ann's job to, when her conveyor is isolated.
fn next_stages(user_id: Str, role: Int, stage: Stage) -> List<Stage> {
  var mill = with_ann_cleared()
  mill.jobs["ann"].stage = stage
  mill.jobs["bo"] = Job { conveyor_id: 2, repair: "" }
  Stage.all.filter(next => {
    next != stage
      and verdict(user_id, role, state_with(mill), it => move_job(edit it, "ann", next)) == saved
  })
}

test "a trainee asks, and finishes or hands back only once she's cleared" {
  expect mill_verdict("ann", mill => mill.jobs["ann"].stage = :repaired) == out_of_order
  expect next_stages("ann", 0, :isolating) == [:cleared]
  expect next_stages("ann", 0, :refused) == [:cleared]
  expect next_stages("ann", 0, :cleared) == [:isolating, :repaired]
  expect next_stages("ann", 0, :withdrawn) == [:cleared]
  expect next_stages("ann", 0, :shut_out) == [:cleared]
  expect next_stages("ann", 0, :repaired) == []
}

test "only an instructor moves another's job, and only to start it again" {
  stage = each(Stage.all)
  expect next_stages("bo", 0, stage) == []
  expect next_stages("ida", instructor, stage)
    == if stage is :isolating | :cleared { List<Stage>() } else { [:isolating] }
}

test "a job begins with isolating, even if it replaces another" {
  (trainee_id, stage) = (each("bo", "cy"), each(Stage.refused, :withdrawn, :shut_out, :repaired))
  job = Job { conveyor_id: 2, repair: "A new belt", stage }
  expect mill_verdict(trainee_id, instructor, mill => mill.jobs[trainee_id] = job) == out_of_order
}

test "a clearance isn't used for other work" {
  other = Job { conveyor_id: 2, repair: "A new belt", stage: each(Stage.all) }
  working = state_with(with_ann_cleared())
  expect mill_verdict("ann", instructor, working, mill => mill.jobs["ann"] = other) == out_of_order
}

test "a clearance is withdrawn when a path opens, and no other job is" {
  expect mill_verdict("bo", mill => mill.jobs["ann"].stage = :withdrawn) == out_of_order
  expect rewiring(it => it.warnings.put(("mill", "ann"), anns_warning())) == saved
}

fn mill_warning(reason: Reason = :rewired) -> Warning {
  Warning { plant: "Mill", conveyor: small_plant().circuit.layout.name_of(2), reason }
}

fn anns_warning() -> Private<Warning> { Private("ann", mill_warning()) }

// Ida opens a path to Ann's conveyor, withdraws her clearance, and then does this.
fn rewiring(warn: fn(edit State)) -> Text {
  verdict("ida", instructor, state_with(with_ann_cleared()), it => {
    _ = it.plants.update("mill", mill => {
      mill.circuit.layout.cables.push(Cable { from: 0, to: 2 })
      mill.jobs["ann"] = Job { conveyor_id: 2, repair: "", stage: :withdrawn }
    })

    warn(edit it)
  })
}

test "whoever loses a clearance is warned, of the right conveyor and reason" {
  rule = "whoever loses a clearance is warned"
  expect rewiring(_ => {}) == rule
  expect rewiring(it => it.warnings.put(("mill", "bo"), anns_warning())) == rule

  right = mill_warning()
  wrong = each(
    Private("bo", right),
    Private("ann", mill_warning(:closed)),
    Private("ann", Warning { ..right, plant: "Quarry" }),
    Private("ann", Warning { ..right, conveyor: "Another belt" }),
  )
  expect rewiring(it => it.warnings.put(("mill", "ann"), wrong)) == rule
}

test "only a lost clearance brings a warning" {
  plant_id = each("mill", "quarry")
  expect verdict("ida", instructor, it => it.warnings.put((plant_id, "ann"), anns_warning()))
    == "only a lost clearance brings a warning"
}

fn with_ann_warned() -> State {
  var warned = sample_state()
  warned.warnings.put(("mill", "ann"), anns_warning())
  warned
}

// This user removes Ann's warning, and logs this.
fn answering(user_id: Str, deed: Deed) -> Text {
  verdict(user_id, instructor, with_ann_warned(), it => {
    it.warnings.remove(("mill", "ann"))
    it.add_to_log("mill", user_id, Entry(Moment.epoch(), deed, sample_mill().circuit, 2))
  })
}

test "nobody asks until she has answered her warning" {
  (user_id, expected) =
    each(("ann", "nobody asks until she has answered her warning"), ("bo", saved))
  expect verdict(user_id, 0, with_ann_warned(), it => move_job(edit it, user_id, :refused))
    == expected
}

test "a warning stays until its trainee answers it" {
  rule = "a warning stays until its trainee answers it"
  expect answering("ann", :stopped_work) == saved
  expect answering("ann", :unlocked) == rule and answering("ida", :stopped_work) == rule
  expect verdict("ann", 0, with_ann_warned(), it => it.warnings.remove(("mill", "ann"))) == rule
}

test "a clearance lasts until it's handed back or withdrawn" {
  rule = "a clearance lasts until it's handed back or withdrawn"
  (user_id, stage) = (each("ann", "ida"), each(Stage.all))
  var unwired = small_plant()
  unwired.circuit.layout.cables.clear()
  unwired.jobs["ann"] = Job { conveyor_id: 2, repair: "", stage }
  expect mill_verdict(user_id, instructor, state_with(unwired), mill => mill.jobs.clear())
    == if stage is :cleared { rule } else { saved }

  expect rule == mill_verdict("ida", instructor, state_with(with_ann_cleared()), mill => {
    mill.jobs["ann"].stage = :isolating
  })
}

test "no lock comes off while its owner is cleared, even as her clearance ends" {
  stage = each(Stage.cleared, :repaired, :withdrawn)
  unlocked = mill_verdict("ann", 0, state_with(with_ann_cleared()), mill => {
    mill.circuit.locks.clear()
    mill.jobs["ann"].stage = stage
  })

  expect unlocked == "no lock comes off while its owner is cleared"
}

test "closing ends every clearance, and leaves every lock" {
  rule = "closing ends every clearance, and leaves every lock"
  working = state_with(with_ann_cleared())
  expect mill_verdict("ida", instructor, mill => mill.is_closed = true) == saved
  expect mill_verdict("ida", instructor, working, mill => mill.is_closed = true) == rule
  expect rule == mill_verdict("ann", instructor, mill => {
    mill.is_closed = true
    mill.circuit.locks.clear()
  })
}

test "her job and her warning say that the plant was closed only if it was" {
  dropped = "a clearance lasts until it's handed back or withdrawn"
  (is_closed, stage, reason, expected) = each(
    (true, Stage.shut_out, Reason.closed, saved),
    (true, Stage.shut_out, Reason.rewired, "whoever loses a clearance is warned"),
    (true, Stage.withdrawn, Reason.rewired, dropped),
    (false, Stage.shut_out, Reason.closed, dropped),
  )

  expect expected == verdict("ida", instructor, state_with(with_ann_cleared()), it => {
    _ = it.plants.update("mill", mill => {
      mill.is_closed = is_closed
      mill.jobs["ann"] = Job { conveyor_id: 2, repair: "", stage }
    })

    it.warnings.put(("mill", "ann"), Private("ann", mill_warning(reason)))
  })
}

test "nobody is cleared in a closed plant, unless an earlier release left her so" {
  var mill = Plant { ..with_ann_cleared(), is_closed: true }
  expect mill_verdict("ida", instructor, state_with(mill), it => it.name = "Old mill") == saved
  mill.jobs["ann"].stage = :isolating
  expect verdict("ann", instructor, state_with(mill), it => move_job(edit it, "ann", :cleared))
    == "closing ends every clearance, and leaves every lock"
}

test "a job isn't removed while its trainee's locks hang" {
  rule = "a lock's owner has a job in its plant"
  expect mill_verdict("ida", instructor, mill => { _ = mill.jobs.swap_remove("bo") }) == saved
  expect mill_verdict("ida", instructor, mill => { _ = mill.jobs.swap_remove("ann") }) == rule
  expect mill_verdict("ida", instructor, mill => lock_off(edit mill.circuit, 1, "ida")) == rule
}

test "every job is on a conveyor in its plant" {
  rule = "every job is on a conveyor in its plant"
  expect mill_verdict("ida", instructor, mill => mill.circuit.layout.parts[2].kind = :panel) == rule
  expect rule
    == mill_verdict("ida", instructor, mill => { _ = mill.circuit.layout.parts.swap_remove(2) })

  (conveyor_id, expected) = each((2, saved), (1, rule), (99, rule))
  job = Job { conveyor_id, repair: "" }
  expect mill_verdict("ida", instructor, mill => mill.jobs["cy"] = job) == expected
}

test "a cleared job on a missing part isn't saved, though no path starts there" {
  var mill = sample_mill()
  mill.jobs["ann"] = Job { conveyor_id: 99, repair: "", stage: :cleared }
  expect mill_verdict("ida", instructor, state_with(mill), it => it.name = "Old mill")
    == "every job is on a conveyor in its plant"
}

test "a plant is never deleted" {
  expect verdict("ida", instructor, state_with(small_plant()), it => it.plants.remove("mill"))
    == "a plant is never deleted"
}

test "every answer is recorded" {
  expect mill_verdict("bo", mill => mill.jobs["bo"].stage = :refused) == unrecorded

  // An earlier request doesn't do for a new answer.
  var asked = state_with(with_ann_cleared())
  for stage in [Stage.cleared, :isolating] { move_job(edit asked, "ann", stage) }
  _ = asked.plants.update("mill", mill => mill.jobs["ann"].reading = :dead)
  expect mill_verdict("ann", 0, asked, mill => mill.jobs["ann"].stage = :cleared) == unrecorded
  expect verdict("ann", 0, asked, it => move_job(edit it, "ann", :cleared)) == saved
}

// Ann and Bo have each been refused once.
fn after_refusals() -> State {
  var asked = sample_state()
  for name in ["ann", "bo"] { move_job(edit asked, name, :refused) }
  asked
}

fn filing(request: Request, key: RequestKey = ("mill", "ann", 2), owner: Str = "ann") -> Text {
  verdict("ann", instructor, after_refusals(), it => it.requests.put(key, Private(owner, request)))
}

test "a record is filed as the next request of the trainee who asked" {
  refused = request_in(sample_mill(), false)
  expect filing(refused) == saved
  expect filing(refused, owner: "bo") == untrue
  expect filing(refused, key: ("mill", "bo", 2), owner: each("ann", "bo")) == untrue
  expect filing(refused, key: ("mill", "ann", 3)) == untrue
  expect filing(refused, key: ("quarry", "ann", 1)) == untrue
}

test "a record has her conveyor, the right answer and the plant as she saw it" {
  refused = request_in(sample_mill(), false)
  expect filing(Request { ..refused, conveyor_id: 4 }) == untrue
  expect filing(Request { ..refused, is_granted: true }) == untrue
  expect filing(Request { ..refused, at: Moment.epoch() + 1m }) == untrue
  expect filing(Request { ..refused, circuit: small_plant().circuit }) == untrue
  expect filing(Request { ..refused, known_stuck: [3] }) == untrue
  expect filing(Request { ..refused, live_sources: [] }) == untrue
  expect filing(Request { ..refused, is_untested: false }) == untrue
}

test "a record has just her own turns, and the conveyors that others are cleared on" {
  var mill = with_ann_cleared()
  mill.jobs["bo"] = Job { conveyor_id: 2, repair: "" }
  mill.turned_off_by = Map.of([(1, "ann"), (3, "bo")], ((id, name)) => (id, Text(name)))
  right = Request {
    ..request_in(mill, false, "bo"),
    turned_off_by: mill.turns_of("bo"),
    under_repair: [2],
  }

  request = each(
    right,
    Request { ..right, turned_off_by: Map() },
    Request { ..right, turned_off_by: mill.turned_off_by },
    Request { ..right, turned_off_by: Map.of([1, 3], id => (id, Text("bo"))) },
    Request { ..right, under_repair: [] },
    Request { ..right, under_repair: [2, 4] },
  )

  expect verdict("bo", 0, state_with(mill), it => {
    move_job(edit it, "bo", :refused)
    it.requests.put(("mill", "bo", 1), Private("bo", request))
  }) == if request == right { saved } else { untrue }
}

test "a record's answer is the one that her job was given" {
  rule = "a record's answer is the one that her job was given"
  var mill = with_ann_cleared()
  granted = Private("ann", request_in(mill, true))
  mill.jobs["ann"].stage = each(Stage.all)
  expect verdict("ann", 0, state_with(mill), it => it.requests.put(("mill", "ann", 1), granted))
    == if mill.jobs["ann"].stage is :cleared | :repaired { untrue } else { rule }
}

test "she's refused only when a path is live, or she hasn't tested dead" {
  var mill = with_ann_cleared()
  mill.jobs["ann"].stage = each(Stage.isolating, :refused, :withdrawn, :shut_out)
  expect verdict("ann", 0, state_with(mill), it => move_job(edit it, "ann", :refused)) == untrue
  match each(0..3) {
    0 => mill.circuit.locks.clear()
    1 => mill.jobs["ann"].reading = none
    else => mill.jobs["ann"].reading = :live
  }

  expect verdict("ann", 0, state_with(mill), it => move_job(edit it, "ann", :refused)) == saved
  granted = Private("ann", request_in(mill, true))
  expect verdict("ann", 0, state_with(mill), it => it.requests.put(("mill", "ann", 1), granted))
    == untrue
  expect verdict("ann", 0, state_with(mill), it => move_job(edit it, "ann", :cleared))
    == if mill.jobs["ann"].reading == :dead { untrue } else { untested }
}

test "no record is changed or removed" {
  rule = "no record is changed or removed"
  granted = Private("ann", request_in(sample_mill(), true))
  var asked = after_refusals()
  expect verdict("ann", 0, asked, it => it.requests.put(("mill", "ann", 1), granted)) == rule
  expect verdict("ida", instructor, asked, it => it.requests.remove(("mill", "ann", 1))) == rule

  asked.add_to_log("mill", "ann", Entry(Moment.epoch(), :refused, sample_mill().circuit, 2))
  expect verdict("ida", instructor, asked, it => it.log.remove(("mill", 0))) == rule
}

test "nobody goes over her requests for the day" {
  rule = "nobody goes over her requests for the day"
  (count, expected) = each((499, saved), (500, rule), (501, rule))
  var asked = sample_state()
  for _ in 0..count { move_job(edit asked, "ann", :refused) }
  expect verdict("ann", 0, asked, it => move_job(edit it, "ann", :refused)) == expected
  expect verdict("ann", 0, asked, it => it.names.put("ann", "Ann")) == saved
  expect verdict("bo", 0, asked, it => move_job(edit it, "bo", :refused)) == saved
}

test "nobody goes over her moves for the day, in whichever plants" {
  rule = "nobody goes over her moves for the day"
  move = Entry { at: Moment.epoch(), deed: :turned_off, part: "1" }
  var busy = sample_state()
  for _ in 0..4_999 { busy.add_to_log("quarry", "ann", move) }
  expect verdict("ann", 0, busy, it => it.add_to_log("mill", "ann", move)) == saved
  busy.add_to_log("mill", "ann", move)

  refused = Deed.all.filter(deed => {
    verdict("ann", 0, busy, it => it.add_to_log("mill", "ann", Entry { ..move, deed })) == rule
  })

  expect refused == [:turned_off, :turned_on, :found_stuck, :locked, :tested_live, :tested_dead]
  expect verdict("bo", 0, busy, it => it.add_to_log("mill", "bo", move)) == saved
}

// ## Tests for dead

const stale = "a reading is of her own test, and goes when that lapses"

// Ann has locked off both feeds and tested dead, but hasn't asked.
fn tested_mill() -> Plant {
  var mill = with_ann_cleared()
  mill.jobs["ann"].stage = :isolating
  mill
}

test "nobody is cleared unless she has tested dead, but an earlier release's clearance stays" {
  expect verdict("ann", 0, state_with(tested_mill()), it => {
    move_job(edit it, "ann", :cleared)
    _ = it.plants.update("mill", mill => mill.jobs["ann"].reading = none)
  }) == untested

  var unready = tested_mill()
  unready.jobs["ann"].reading = each(none, some(Reading.live))
  var cleared = copy unready
  cleared.jobs["ann"].stage = :cleared
  expect not plant_rules.only_tested_work_is_cleared(unready, cleared)
  expect mill_verdict("ida", instructor, state_with(cleared), it => it.name = "Old mill") == saved
}

// This user gives Ann's job a reading, and logs this. Her conveyor has power through switch 3.
fn testing(user_id: Str, reading: Reading, deed: Deed) -> Text {
  verdict(user_id, instructor, it => {
    _ = it.plants.update("mill", mill => mill.jobs["ann"].reading = reading)
    it.add_to_log("mill", user_id, Entry(Moment.epoch(), deed, sample_mill().circuit, 2))
  })
}

test "a reading is true, and comes from her own logged test" {
  expect testing("ann", :live, :tested_live) == saved
  expect testing("ann", :dead, :tested_dead) == stale
    and testing("ida", :live, :tested_live) == stale
  expect testing("ann", :live, each(Deed.tested_dead, :locked)) == stale
}

test "her reading goes with her locks, a new cable, her clearance or her job" {
  (change, lapses) = (each(0..5), each(true, false))
  var before = tested_mill()
  if change == 1 { before.circuit.locks.clear() }
  if change == 3 { before.jobs["ann"].stage = :cleared }
  expect (if lapses { saved } else { stale })
    == mill_verdict("ann", instructor, state_with(before), mill => {
      match change {
        0 => mill.circuit.locks.clear()
        1 => lock_off(edit mill.circuit, 1, "ann")
        2 => mill.circuit.layout.cables.push(Cable { from: 0, to: 4 })
        3 => mill.jobs["ann"].stage = :isolating
        else => mill.jobs["ann"].repair = "A new belt"
      }

      if lapses { mill.jobs["ann"].reading = none }
    })
}

test "nothing else makes a test lapse" {
  rule = "nothing else makes a test lapse"
  tested = state_with(tested_mill())
  expect mill_verdict("ann", 0, tested, mill => mill.jobs["ann"].reading = none) == rule
  change = each(0..4)
  expect rule == mill_verdict("ida", instructor, tested, mill => {
    mill.jobs["ann"].reading = none
    match change {
      0 => mill.circuit.layout.cables.clear()
      1 => mill.is_closed = true
      2 => mill.stuck[1] = :hidden
      else => lock_off(edit mill.circuit, 1, "ida")
    }
  })
}

// ## Welded switches

test "a weld is on a switch that's neither locked nor stuck" {
  unreal = "a weld is on a switch that isn't stuck, and only a real one is found"
  expect mill_verdict("ida", instructor, mill => mill.welded = [1])
    == "a locked switch isn't marked as welded"
  expect mill_verdict("ida", instructor, mill => mill.welded = [each(0, 2, 3, 99)]) == unreal
  expect saved == mill_verdict("ida", instructor, mill => {
    mill.stuck.clear()
    mill.welded = [3]
  })

  expect mill_verdict("ida", instructor, state_with(with_weld_found()), mill => mill.welded.clear())
    == unreal
}

// Ann has locked off switch 1, which is welded.
fn welded_mill() -> Plant { Plant { ..sample_mill(), welded: [1] } }

fn with_weld_found() -> Plant {
  var mill = welded_mill()
  mill.jobs["ann"].found_welds = [1]
  mill
}

// This trainee is refused and logs `deed`, and the finder's job is given the weld.
fn refusing(trainee_id: Str, finder_id: Str, deed: Deed = :refused) -> Text {
  mill = welded_mill()
  verdict(trainee_id, instructor, state_with(mill), it => {
    _ = it.plants.update("mill", found => found.jobs[finder_id].found_welds = [1])
    move_job(edit it, trainee_id, :refused)
    it.add_to_log("mill", trainee_id, Entry(Moment.epoch(), deed, mill.circuit, 2))
  })
}

test "a weld is shown only to someone who has found it" {
  rule = "a weld is shown only to someone who has found it"
  expect refusing("ann", "ann") == saved and refusing("ann", "ann", deed: :locked) == rule
  expect refusing("bo", "bo") == rule
    and refusing("ann", "bo") == rule
    and refusing("bo", "ann") == rule

  job = Job { conveyor_id: 2, repair: "", found_welds: [1] }
  expect mill_verdict(
    "ida",
    instructor,
    state_with(welded_mill()),
    mill => mill.jobs[each("ann", "cy")] = job,
  ) == rule
}

test "a record has just the welds that she has found" {
  request = Request { ..request_in(welded_mill(), false), found_welds: [1] }
  expect verdict("ann", 0, state_with(welded_mill()), it => {
    move_job(edit it, "ann", :refused)
    it.requests.put(("mill", "ann", 1), Private("ann", request))
  }) == "a record's answer is the one that her job was given"
}

test "a found weld stays shown until it's freed, or she has a new job" {
  (rule, found) =
    ("a found weld stays shown for the rest of her job", state_with(with_weld_found()))
  expect mill_verdict("ann", 0, found, mill => mill.jobs["ann"].found_welds.clear()) == rule
  expect mill_verdict("ida", instructor, found, mill => clearance.assign(edit mill, ["ann"], 2, ""))
    == saved
  expect rule == mill_verdict("ida", instructor, found, mill => {
    mill.jobs["ann"].found_welds.clear()
    mill.is_closed = true
  })

  expect saved == mill_verdict("ida", instructor, found, mill => {
    mill.jobs["ann"].found_welds.clear()
    mill.welded.clear()
  })
}
