// These tests break each of the store's rules on purpose, in the same groups. The mutations never
// do, so nothing else would notice if a rule were weakened or removed.
import ../share/circuit { Lock, lock_off }
import ../share/layout { Part, Spot }
import ../share/paths { Cable }
import ../share/tracing
import ./clearance { with_ann_cleared }
import ./plant { Discovery, Job, Reading, Reason, Stage }
import ./records { Warning }
import ./switching { small_plant }
import ./wiring

// ## The mill, and who changes it

// The mill's parts, which are joined in this order.
const mains = 0
const mains_switch = 1
const belt = 2
const backup_switch = 3
const backup = 4
const missing_part = 99

// Ann and Bo have jobs. Ann has locked off the mains switch, and the backup's is stuck on.
fn sample_mill() -> Plant {
  var mill = small_plant()
  lock_off(edit mill.circuit, mains_switch, "ann")
  mill.stuck[backup_switch] = :hidden
  for name in ["ann", "bo"] { mill.jobs[name] = job_at(:isolating) }
  mill
}

// Ann has locked off both switches and tested dead, but hasn't asked.
fn tested_mill() -> Plant {
  var mill = with_ann_cleared()
  mill.jobs["ann"].stage = :isolating
  mill
}

fn job_at(stage: Stage) -> Job { Job { conveyor_id: belt, repair: "", stage } }

fn state_with(mill: Plant) -> State {
  var sample = State {}
  sample.plants.put("mill", mill)
  sample
}

data Caller { id: Text, role: Role = :trainee }

const ann = Caller { id: "ann" }
const bo = Caller { id: "bo" }
const cy = Caller { id: "cy" }
const ida = Caller { id: "ida", role: :instructor }

// This gets a change past "a trainee does only her own job", to the rule that's being tried.
fn Caller.as_instructor(self) -> Caller { Caller { ..self, role: :instructor } }

// Returns `saved`, or the name of the first rule that refuses this change. The tests compare names,
// so that one rule can't cover for another that has been weakened.
fn Caller.changes(
  self,
  from: State = state_with(sample_mill()),
  make_change: fn(edit State),
) -> Text {
  var after = copy from, tx = saved_state.fake_tx(@id, Moment.epoch(), @role.rank())
  make_change(edit after)
  saved_state.run_rules(from, after, edit tx)
  if tx.broken_rule is some(rule) { "{rule.text()}" } else { saved }
}

const saved = "saved"

// The same, for a change to the mill and nothing else.
fn Caller.edits(self, from: Plant = sample_mill(), make_edit: fn(edit Plant)) -> Text {
  @changes(from: state_with(from), db => edit_mill(edit db, make_edit))
}

// A change that's harmless, unless the mill was already one that mustn't be saved.
fn Caller.renames(self, mill: Plant) -> Text { @edits(from: mill, it => it.name = "Old mill") }

// She asks, and is given this answer, whether or not it's the right one.
fn Caller.is_answered(self, answer: Stage, from: Plant = sample_mill()) -> Text {
  @changes(from: state_with(from), db => move_job(edit db, @id, answer))
}

fn edit_mill(edit db: State, make_edit: fn(edit Plant)) { _ = db.plants.update("mill", make_edit) }

fn log(edit db: State, trainee_id: Str, deed: Deed, part_id: Int) {
  db.add_to_log("mill", trainee_id, Entry(Moment.epoch(), deed, small_plant().circuit, part_id))
}

// Moves a job to a stage, and records a request if that stage is an answer to one. Otherwise her
// test lapses.
fn move_job(edit db: State, trainee_id: Str, stage: Stage) {
  var mill = db.plants.get("mill") else panic("there's no mill")
  if stage is :cleared | :refused {
    number = db.requests.count_under(("mill", trainee_id)) + 1
    file(edit db, trainee_id, number, request_in(mill, is_granted: stage is :cleared, trainee_id))
  } else {
    mill.jobs[trainee_id].reading = none
  }

  mill.jobs[trainee_id].stage = stage
  db.plants.put("mill", mill)
}

// The record of a request for the belt. It has the true reasons, whatever its answer.
fn request_in(mill: Plant, is_granted: Bool, trainee_id: Str = "ann") -> Request {
  Request {
    at: Moment.epoch(),
    conveyor_id: belt,
    is_granted,
    circuit: mill.circuit,
    live_sources: tracing.live_sources(mill.true_circuit(), belt, trainee_id),
    known_stuck: [],
    found_welds: mill.jobs[trainee_id].found_welds,
    is_untested: mill.jobs[trainee_id].reading != :dead,
  }
}

fn file(edit db: State, trainee_id: Str, number: Int, request: Request) {
  db.requests.put(("mill", trainee_id, number), Private(trainee_id, request))
}

// ## Who may change what

const not_her_job = "a trainee does only her own job"

test "only an instructor can set someone else's name" {
  rule = "only an instructor can set someone else's name"
  expect ann.changes(db => db.names.put("ann", "Ann")) == saved
  expect bo.changes(db => db.names.put("ann", "Ann")) == rule
  expect bo.as_instructor().changes(db => db.names.put("ann", "Ann")) == saved
}

test "only an instructor sets up a plant" {
  quarry = Plant { name: "Quarry" }
  expect ida.changes(db => db.plants.put("quarry", quarry)) == saved
  expect ann.changes(db => db.plants.put("quarry", quarry)) == not_her_job
}

test "a trainee does only her own job" {
  expect bo_finds_it_stuck(logged: :found_stuck) == saved
  expect bo.is_answered(:refused) == saved
  expect cy.edits(mill => lock_off(edit mill.circuit, mains_switch, "cy")) == not_her_job
  expect bo.edits(mill => mill.circuit.layout.cables.clear()) == not_her_job
  expect bo.edits(mill => mill.stuck.clear()) == not_her_job
  expect bo.edits(mill => mill.welded.push(mains_switch)) == not_her_job
  expect bo.edits(mill => mill.is_closed = true) == not_her_job
  expect bo.edits(mill => mill.name = "Bo's mill") == not_her_job
  expect bo.edits(mill => mill.stuck[mains_switch] = :found) == not_her_job
  expect bo.edits(mill => mill.jobs["bo"].conveyor_id = missing_part) == not_her_job
  expect bo.edits(mill => mill.jobs["ann"].stage = :repaired) == not_her_job
}

test "a trainee neither works in a closed plant nor opens it" {
  closed = Plant { ..sample_mill(), is_closed: true }
  expect ann.edits(from: closed, mill => mill.circuit.locks.clear()) == not_her_job
  expect ann.edits(from: closed, mill => mill.is_closed = false) == not_her_job
}

// ## Locks

const locked_on = "a switch isn't turned on while anyone's lock is on it"

test "a locked switch is off and in the plant, even as its lock comes off" {
  owner = ann.as_instructor()
  on_live_switch = Lock { switch_id: backup_switch, owner_id: "ann", since: Moment.epoch() }
  expect owner.edits(mill => mill.circuit.locks.push(on_live_switch)) == locked_on
  expect owner.edits(mill => mill.circuit.off.clear()) == locked_on
  expect owner.edits(mill => mill.circuit.layout.parts.clear()) == locked_on
  expect ida.changes(db => db.plants.remove("mill")) == locked_on
  expect locked_on == owner.edits(mill => {
    mill.circuit.locks.clear()
    mill.circuit.off.clear()
  })
}

test "a lock goes only on a switch, which then stays a switch" {
  expect ann.edits(mill => lock_off(edit mill.circuit, belt, "ann")) == locked_on
  expect ida.edits(mill => mill.circuit.layout.parts[mains_switch].kind = :panel) == locked_on
}

test "only its owner hangs a lock or removes it" {
  rule = "only its owner hangs a lock or removes it"
  expect ann.edits(mill => mill.circuit.locks.clear()) == saved
  expect bo.edits(mill => lock_off(edit mill.circuit, mains_switch, "bo")) == saved
  expect bo.as_instructor().edits(mill => mill.circuit.locks.clear()) == rule
  expect bo.as_instructor().edits(mill => lock_off(edit mill.circuit, mains_switch, "cy")) == rule
}

test "no lock comes off while its owner is cleared, even as her clearance ends" {
  stage = each(Stage.cleared, :repaired, :withdrawn)
  unlocking = ann.edits(from: with_ann_cleared(), mill => {
    mill.circuit.locks.clear()
    mill.jobs["ann"].stage = stage
  })

  expect unlocking == "no lock comes off while its owner is cleared"
}

// ## Turning switches, and stuck ones

test "a stuck switch doesn't move" {
  expect ida.edits(mill => { mill.circuit.off.add(backup_switch) }) == "a stuck switch doesn't move"
}

// Bo marks the backup switch as found.
fn bo_finds_it_stuck(logged: Deed, logged_under: Str = "bo") -> Text {
  bo.changes(db => {
    edit_mill(edit db, mill => mill.stuck[backup_switch] = :found)
    log(edit db, logged_under, logged, backup_switch)
  })
}

test "a stuck switch is found only by a logged try" {
  rule = "a stuck switch is found only by a logged try"
  expect bo_finds_it_stuck(logged: :locked) == rule
  expect bo_finds_it_stuck(logged: :found_stuck, logged_under: "ann") == rule
  expect bo.edits(mill => mill.stuck[backup_switch] = :found) == rule
  expect ida.edits(mill => mill.stuck[mains_switch] = :found) == rule
}

type OtherBusiness = renaming | closing | rewiring | changing_a_job | taking_back_a_job

test "a found switch stays shown until it's freed or removed" {
  rule = "a found switch stays shown until it's freed or removed"
  found = Plant { ..sample_mill(), stuck: Map.of([backup_switch], id => (id, Discovery.found)) }
  expect each(bo, bo.as_instructor()).edits(from: found, it => it.stuck[backup_switch] = :hidden)
    == rule
  expect ida.edits(from: found, mill => mill.stuck.clear()) == saved
  expect ida.edits(from: found, mill => wiring.remove_part(edit mill, backup_switch)) == saved

  // Nor is it freed along the way by a change that's for something else.
  other_business = each(OtherBusiness.all)
  expect rule == ida.edits(from: found, mill => {
    mill.stuck.clear()
    match other_business {
      :renaming => mill.name = "Old mill"
      :closing => mill.is_closed = true
      :rewiring => mill.circuit.layout.cables.clear()
      :changing_a_job => mill.jobs["bo"].repair = "A new belt"
      :taking_back_a_job => _ = mill.jobs.swap_remove("bo")
    }
  })
}

// Bo turns these parts the other way. The mains switch was off, and nothing is locked or stuck.
fn bo_turns(ids: [Int], logged: Deed, of: Int, logged_under: Str = "bo") -> Text {
  var before = Plant { ..sample_mill(), stuck: Map() }
  before.circuit.locks.clear()
  bo.changes(from: state_with(before), db => {
    for id in ids {
      edit_mill(edit db, mill => set_off(edit mill, id, not before.circuit.off.has(id)))
    }

    log(edit db, logged_under, logged, of)
  })
}

fn set_off(edit mill: Plant, id: Int, is_off: Bool) {
  if is_off { mill.circuit.off.add(id) } else { mill.circuit.off.swap_remove(id) }
}

test "a trainee moves a switch only by a logged turn" {
  rule = "a trainee moves a switch only by a logged turn"
  (id, deed, other_id, other_deed) = each(
    (mains_switch, Deed.turned_on, backup_switch, Deed.turned_off),
    (backup_switch, Deed.turned_off, mains_switch, Deed.turned_on),
  )
  expect bo_turns([id], logged: deed, of: id) == saved
  expect bo_turns([id], logged: :handed_back, of: id) == rule
  expect bo_turns([id], logged: other_deed, of: id) == rule
  expect bo_turns([id], logged: deed, of: other_id) == rule
  expect bo_turns([id], logged: deed, of: id, logged_under: "ann") == rule
  expect bo_turns([id, other_id], logged: deed, of: id) == rule
}

// What a change does to the mains switch. If that was off, it was Ann who had turned it off.
table Move      | was_off: Bool | is_off: Bool {
  turns_it_off  | false         | true
  turns_it_on   | true          | false
  leaves_it_on  | false         | false
  leaves_it_off | true          | true
}

// Bo makes this move. `kept_as` is who the plant then says has turned the switch off.
fn bo_makes(move: Move, logged: Deed, kept_as: Text?) -> Text {
  var before = Plant { ..sample_mill(), circuit: small_plant().circuit }
  set_off(edit before, mains_switch, move.was_off)
  if move.was_off { before.turned_off_by[mains_switch] = "ann" }

  bo.as_instructor().changes(from: state_with(before), db => {
    edit_mill(edit db, mill => {
      set_off(edit mill, mains_switch, move.is_off)
      mill.turned_off_by.clear()
      if kept_as is some(turner_id) { mill.turned_off_by[mains_switch] = turner_id }
    })

    log(edit db, "bo", logged, mains_switch)
  })
}

const miskept = "a turn is kept as hers until that switch next moves"

test "a turn is kept only as the caller's own, and only if it's logged and moves the switch" {
  expect bo_makes(:turns_it_off, logged: :turned_off, kept_as: "bo") == saved
  expect bo_makes(:turns_it_off, logged: :turned_off, kept_as: "ann") == miskept
  expect bo_makes(:turns_it_off, logged: :locked, kept_as: "bo") == miskept
  expect bo_makes(:leaves_it_on, logged: :turned_off, kept_as: "bo") == miskept
}

test "a turn is kept as hers until that switch next moves, and no longer" {
  expect bo_makes(:leaves_it_off, logged: :locked, kept_as: "ann") == saved
  expect bo_makes(:leaves_it_off, logged: :locked, kept_as: none) == miskept
  expect bo_makes(:leaves_it_off, logged: :turned_off, kept_as: "bo") == miskept
  expect bo_makes(:turns_it_on, logged: :turned_on, kept_as: none) == saved
  expect bo_makes(:turns_it_on, logged: :turned_on, kept_as: "ann") == miskept
  expect bo_makes(:turns_it_on, logged: :turned_off, kept_as: "bo") == miskept
}

// ## Clearances

test "nobody is cleared unless she asked herself" {
  (caller, expected) =
    each((ann.as_instructor(), saved), (ida, "nobody is cleared unless she asked herself"))
  var mill = sample_mill()
  mill.circuit.layout.cables.clear()
  mill.jobs["ann"].reading = :dead
  expect caller.changes(from: state_with(mill), db => move_job(edit db, "ann", :cleared))
    == expected
}

const dropped = "a clearance lasts until it's handed back or withdrawn"

test "a clearance lasts until it's handed back or withdrawn" {
  (caller, stage) = (each(ann.as_instructor(), ida), each(Stage.all))
  var unwired = small_plant()
  unwired.circuit.layout.cables.clear()
  unwired.jobs["ann"] = job_at(stage)
  expect caller.edits(from: unwired, mill => mill.jobs.clear())
    == if stage is :cleared { dropped } else { saved }
  expect ida.edits(from: with_ann_cleared(), mill => mill.jobs["ann"].stage = :isolating) == dropped
}

const out_of_order = "a job goes through its stages in order"

// The stages that this caller may move Ann's job to, when her conveyor is isolated.
fn Caller.next_stages(self, stage: Stage) -> List<Stage> {
  var mill = with_ann_cleared()
  mill.jobs["ann"].stage = stage
  mill.jobs["bo"] = job_at(:isolating)
  Stage.all.filter(next => {
    next != stage
      and @changes(from: state_with(mill), db => move_job(edit db, "ann", next)) == saved
  })
}

test "a trainee asks, and finishes or hands back only once she's cleared" {
  expect ann.edits(mill => mill.jobs["ann"].stage = :repaired) == out_of_order
  expect ann.next_stages(:isolating) == [:cleared]
  expect ann.next_stages(:refused) == [:cleared]
  expect ann.next_stages(:cleared) == [:isolating, :repaired]
  expect ann.next_stages(:withdrawn) == [:cleared]
  expect ann.next_stages(:shut_out) == [:cleared]
  expect ann.next_stages(:repaired) == []
}

test "only an instructor moves another's job, and only to start it again" {
  stage = each(Stage.all)
  expect bo.next_stages(stage) == []
  expect ida.next_stages(stage)
    == if stage is :isolating | :cleared { List<Stage>() } else { [:isolating] }
}

test "a job begins with isolating, even if it replaces another" {
  (trainee, stage) = (each(bo, cy), each(Stage.refused, :withdrawn, :shut_out, :repaired))
  job = Job { ..job_at(stage), repair: "A new belt" }
  expect trainee.as_instructor().edits(mill => mill.jobs[trainee.id] = job) == out_of_order
}

test "a clearance isn't used for other work" {
  other = Job { ..job_at(each(Stage.all)), repair: "A new belt" }
  expect ann.as_instructor().edits(from: with_ann_cleared(), mill => mill.jobs["ann"] = other)
    == out_of_order
}

test "a clearance is withdrawn when a path opens, and no other job is" {
  expect bo.edits(mill => mill.jobs["ann"].stage = :withdrawn) == out_of_order
  expect ida_rewires(db => db.warnings.put(("mill", "ann"), anns_warning())) == saved
}

const closed_badly = "closing ends every clearance, and leaves every lock"

test "closing ends every clearance, and leaves every lock" {
  expect ida.edits(mill => mill.is_closed = true) == saved
  expect ida.edits(from: with_ann_cleared(), mill => mill.is_closed = true) == closed_badly
  expect closed_badly == ann.as_instructor().edits(mill => {
    mill.is_closed = true
    mill.circuit.locks.clear()
  })
}

test "nobody is cleared in a closed plant, unless an earlier release left her so" {
  expect ida.renames(Plant { ..with_ann_cleared(), is_closed: true }) == saved
  expect ann.as_instructor().is_answered(:cleared, from: Plant { ..tested_mill(), is_closed: true })
    == closed_badly
}

const untested = "nobody is cleared unless she has tested dead"

test "nobody is cleared unless she has tested dead, but an earlier release's clearance stays" {
  expect untested == ann.changes(from: state_with(tested_mill()), db => {
    move_job(edit db, "ann", :cleared)
    edit_mill(edit db, mill => mill.jobs["ann"].reading = none)
  })

  var mill = tested_mill()
  mill.jobs["ann"].reading = each(none, some(Reading.live))
  expect ann.is_answered(:cleared, from: mill) == untested
  mill.jobs["ann"].stage = :cleared
  expect ida.renames(mill) == saved
}

// ## Records

const unrecorded = "every answer is recorded"
const untrue = "a record says what was asked and decided"
const other_answer = "a record's answer is the one that her job was given"

test "a plant is never deleted" {
  expect ida.changes(from: state_with(small_plant()), db => db.plants.remove("mill"))
    == "a plant is never deleted"
}

// Ann and Bo have each been refused once.
fn after_refusals() -> State {
  var asked = state_with(sample_mill())
  for name in ["ann", "bo"] { move_job(edit asked, name, :refused) }
  asked
}

test "no record is changed or removed" {
  rule = "no record is changed or removed"
  granted = request_in(sample_mill(), is_granted: true)
  var asked = after_refusals()
  expect ann.changes(from: asked, db => file(edit db, "ann", number: 1, granted)) == rule
  expect ida.changes(from: asked, db => db.requests.remove(("mill", "ann", 1))) == rule

  log(edit asked, "ann", :refused, belt)
  expect ida.changes(from: asked, db => db.log.remove(("mill", 0))) == rule
}

test "every answer is recorded" {
  expect bo.edits(mill => mill.jobs["bo"].stage = :refused) == unrecorded

  // An earlier request doesn't do for a new answer.
  var asked = state_with(with_ann_cleared())
  for stage in [Stage.cleared, :isolating] { move_job(edit asked, "ann", stage) }
  edit_mill(edit asked, mill => mill.jobs["ann"].reading = :dead)
  expect unrecorded == ann.changes(from: asked, db => {
    edit_mill(edit db, mill => mill.jobs["ann"].stage = :cleared)
  })

  expect ann.changes(from: asked, db => move_job(edit db, "ann", :cleared)) == saved
}

// Ann has been refused once, and files this as her second request.
fn ann_files(request: Request, key: RequestKey = ("mill", "ann", 2), owner: Str = "ann") -> Text {
  filed = Private(owner, request)
  ann.as_instructor().changes(from: after_refusals(), db => db.requests.put(key, filed))
}

test "a record is filed as the next request of the trainee who asked" {
  refused = request_in(sample_mill(), is_granted: false)
  expect ann_files(refused) == saved
  expect ann_files(refused, owner: "bo") == untrue
  expect ann_files(refused, key: ("mill", "bo", 2), owner: each("ann", "bo")) == untrue
  expect ann_files(refused, key: ("mill", "ann", 3)) == untrue
  expect ann_files(refused, key: ("quarry", "ann", 1)) == untrue
}

test "a record has her conveyor, the right answer and the plant as she saw it" {
  refused = request_in(sample_mill(), is_granted: false)
  expect ann_files(Request { ..refused, conveyor_id: backup }) == untrue
  expect ann_files(Request { ..refused, is_granted: true }) == untrue
  expect ann_files(Request { ..refused, at: Moment.epoch() + 1m }) == untrue
  expect ann_files(Request { ..refused, circuit: small_plant().circuit }) == untrue
  expect ann_files(Request { ..refused, known_stuck: [backup_switch] }) == untrue
  expect ann_files(Request { ..refused, live_sources: [] }) == untrue
  expect ann_files(Request { ..refused, is_untested: false }) == untrue
}

test "a record has just her own turns, and the conveyors that others are cleared on" {
  var mill = with_ann_cleared()
  mill.jobs["bo"] = job_at(:isolating)
  mill.turned_off_by[mains_switch] = "ann"
  mill.turned_off_by[backup_switch] = "bo"
  right = Request {
    ..request_in(mill, is_granted: false, "bo"),
    turned_off_by: mill.turns_of("bo"),
    under_repair: [belt],
  }

  both_as_his = Map.of([mains_switch, backup_switch], id => (id, Text("bo")))
  request = each(
    right,
    Request { ..right, turned_off_by: Map() },
    Request { ..right, turned_off_by: mill.turned_off_by },
    Request { ..right, turned_off_by: both_as_his },
    Request { ..right, under_repair: [] },
    Request { ..right, under_repair: [belt, backup] },
  )

  asking = bo.changes(from: state_with(mill), db => {
    move_job(edit db, "bo", :refused)
    file(edit db, "bo", number: 1, request)
  })

  expect asking == if request == right { saved } else { untrue }
}

type Shortfall = no_locks | no_test | a_live_reading

test "she's refused only when a path is live, or she hasn't tested dead" {
  var mill = with_ann_cleared()
  mill.jobs["ann"].stage = each(Stage.isolating, :refused, :withdrawn, :shut_out)
  expect ann.is_answered(:refused, from: mill) == untrue

  shortfall = each(Shortfall.all)
  match shortfall {
    :no_locks => mill.circuit.locks.clear()
    :no_test => mill.jobs["ann"].reading = none
    :a_live_reading => mill.jobs["ann"].reading = :live
  }

  granted = request_in(mill, is_granted: true)
  expect ann.is_answered(:refused, from: mill) == saved
  expect ann.changes(from: state_with(mill), db => file(edit db, "ann", number: 1, granted))
    == untrue
  expect ann.is_answered(:cleared, from: mill)
    == if shortfall is :no_locks { untrue } else { untested }
}

test "a record's answer is the one that her job was given" {
  var mill = with_ann_cleared()
  (granted, stage) = (request_in(mill, is_granted: true), each(Stage.all))
  mill.jobs["ann"].stage = stage
  expect ann.changes(from: state_with(mill), db => file(edit db, "ann", number: 1, granted))
    == if stage is :cleared | :repaired { untrue } else { other_answer }
}

test "a record has just the welds that she has found" {
  request = Request { ..request_in(welded_mill(), is_granted: false), found_welds: [mains_switch] }
  expect other_answer == ann.changes(from: state_with(welded_mill()), db => {
    move_job(edit db, "ann", :refused)
    file(edit db, "ann", number: 1, request)
  })
}

// ## Warnings

const unwarned = "whoever loses a clearance is warned"

fn mill_warning(reason: Reason = :rewired) -> Warning {
  Warning { plant: "Mill", conveyor: small_plant().circuit.layout.name_of(belt), reason }
}

fn anns_warning() -> Private<Warning> { Private("ann", mill_warning()) }

// Ida opens a path to Ann's conveyor, withdraws her clearance, and then does this.
fn ida_rewires(warn: fn(edit State)) -> Text {
  ida.changes(from: state_with(with_ann_cleared()), db => {
    edit_mill(edit db, mill => {
      mill.circuit.layout.cables.push(Cable { from: mains, to: belt })
      mill.jobs["ann"] = job_at(:withdrawn)
    })

    warn(edit db)
  })
}

test "whoever loses a clearance is warned, of the right conveyor and reason" {
  expect ida_rewires(_ => {}) == unwarned
  expect ida_rewires(db => db.warnings.put(("mill", "bo"), anns_warning())) == unwarned

  right = mill_warning()
  wrong = each(
    Private("bo", right),
    Private("ann", mill_warning(:closed)),
    Private("ann", Warning { ..right, plant: "Quarry" }),
    Private("ann", Warning { ..right, conveyor: "Another belt" }),
  )
  expect ida_rewires(db => db.warnings.put(("mill", "ann"), wrong)) == unwarned
}

test "her job and her warning say that the plant was closed only if it was" {
  (is_closed, stage, reason, expected) = each(
    (true, Stage.shut_out, Reason.closed, saved),
    (true, Stage.shut_out, Reason.rewired, unwarned),
    (true, Stage.withdrawn, Reason.rewired, dropped),
    (false, Stage.shut_out, Reason.closed, dropped),
  )

  expect expected == ida.changes(from: state_with(with_ann_cleared()), db => {
    edit_mill(edit db, mill => {
      mill.is_closed = is_closed
      mill.jobs["ann"] = job_at(stage)
    })

    db.warnings.put(("mill", "ann"), Private("ann", mill_warning(reason)))
  })
}

test "only a lost clearance brings a warning" {
  plant_id = each("mill", "quarry")
  expect ida.changes(db => db.warnings.put((plant_id, "ann"), anns_warning()))
    == "only a lost clearance brings a warning"
}

fn with_ann_warned() -> State {
  var warned = state_with(sample_mill())
  warned.warnings.put(("mill", "ann"), anns_warning())
  warned
}

fn Caller.ends_anns_warning(self, logged: Deed?) -> Text {
  @changes(from: with_ann_warned(), db => {
    db.warnings.remove(("mill", "ann"))
    if logged is some(deed) { log(edit db, @id, deed, belt) }
  })
}

test "a warning stays until its trainee answers it" {
  rule = "a warning stays until its trainee answers it"
  expect ann.as_instructor().ends_anns_warning(logged: :stopped_work) == saved
  expect ann.as_instructor().ends_anns_warning(logged: :unlocked) == rule
  expect ida.ends_anns_warning(logged: :stopped_work) == rule
  expect ann.ends_anns_warning(logged: none) == rule
}

test "nobody asks until she has answered her warning" {
  (trainee, expected) = each((ann, "nobody asks until she has answered her warning"), (bo, saved))
  expect trainee.changes(from: with_ann_warned(), db => move_job(edit db, trainee.id, :refused))
    == expected
}

// ## Tests for dead

const stale = "a reading is of her own test, and goes when that lapses"

// Her conveyor really has power, through the backup switch.
fn Caller.gives_ann_a_reading(self, reading: Reading, logged: Deed) -> Text {
  @as_instructor().changes(db => {
    edit_mill(edit db, mill => mill.jobs["ann"].reading = reading)
    log(edit db, @id, logged, belt)
  })
}

test "a reading is true, and comes from her own logged test" {
  expect ann.gives_ann_a_reading(:live, logged: :tested_live) == saved
  expect ann.gives_ann_a_reading(:dead, logged: :tested_dead) == stale
  expect ida.gives_ann_a_reading(:live, logged: :tested_live) == stale
  expect ann.gives_ann_a_reading(:live, logged: each(Deed.tested_dead, :locked)) == stale
}

type Lapse = she_unlocks | she_locks | a_cable_is_added | she_hands_back | her_job_changes

test "her reading goes with her locks, a new cable, her clearance or her job" {
  (cause, is_reading_kept) = (each(Lapse.all), each(false, true))
  var before = tested_mill()
  if cause is :she_locks { before.circuit.locks.clear() }
  if cause is :she_hands_back { before.jobs["ann"].stage = :cleared }
  change = ann.as_instructor().edits(from: before, mill => {
    match cause {
      :she_unlocks => mill.circuit.locks.clear()
      :she_locks => lock_off(edit mill.circuit, mains_switch, "ann")
      :a_cable_is_added => mill.circuit.layout.cables.push(Cable { from: mains, to: backup })
      :she_hands_back => mill.jobs["ann"].stage = :isolating
      :her_job_changes => mill.jobs["ann"].repair = "A new belt"
    }

    if not is_reading_kept { mill.jobs["ann"].reading = none }
  })

  expect change == if is_reading_kept { stale } else { saved }
}

type NoLapse = cables_are_removed | the_plant_is_closed | a_switch_sticks | someone_else_locks

test "nothing else makes a test lapse" {
  rule = "nothing else makes a test lapse"
  expect ann.edits(from: tested_mill(), mill => mill.jobs["ann"].reading = none) == rule
  cause = each(NoLapse.all)
  expect rule == ida.edits(from: tested_mill(), mill => {
    mill.jobs["ann"].reading = none
    match cause {
      :cables_are_removed => mill.circuit.layout.cables.clear()
      :the_plant_is_closed => mill.is_closed = true
      :a_switch_sticks => mill.stuck[mains_switch] = :hidden
      :someone_else_locks => lock_off(edit mill.circuit, mains_switch, "ida")
    }
  })
}

// ## Welded switches

// The mains switch, which Ann has locked off, is welded.
fn welded_mill() -> Plant { Plant { ..sample_mill(), welded: [mains_switch] } }

fn with_weld_found() -> Plant {
  var mill = welded_mill()
  mill.jobs["ann"].found_welds = [mains_switch]
  mill
}

test "a locked switch isn't marked as welded" {
  expect ida.edits(mill => mill.welded = [mains_switch]) == "a locked switch isn't marked as welded"
}

fn Caller.is_refused(self, weld_shown_to: Str, logged: Deed = :refused) -> Text {
  @as_instructor().changes(from: state_with(welded_mill()), db => {
    edit_mill(edit db, mill => mill.jobs[weld_shown_to].found_welds = [mains_switch])
    move_job(edit db, @id, :refused)
    log(edit db, @id, logged, belt)
  })
}

test "a weld is shown only to someone who has found it" {
  rule = "a weld is shown only to someone who has found it"
  expect ann.is_refused(weld_shown_to: "ann") == saved
  expect ann.is_refused(weld_shown_to: "ann", logged: :locked) == rule
  expect ann.is_refused(weld_shown_to: "bo") == rule
  expect bo.is_refused(weld_shown_to: "bo") == rule
  expect bo.is_refused(weld_shown_to: "ann") == rule

  job = Job { ..job_at(:isolating), found_welds: [mains_switch] }
  expect ida.edits(from: welded_mill(), mill => mill.jobs[each("ann", "cy")] = job) == rule
}

test "a found weld stays shown until it's freed, or she has a new job" {
  (rule, found) = ("a found weld stays shown for the rest of her job", with_weld_found())
  expect ann.edits(from: found, mill => mill.jobs["ann"].found_welds.clear()) == rule
  expect ida.edits(from: found, mill => clearance.assign(edit mill, ["ann"], belt, "")) == saved
  expect rule == ida.edits(from: found, mill => {
    mill.jobs["ann"].found_welds.clear()
    mill.is_closed = true
  })

  expect saved == ida.edits(from: found, mill => {
    mill.jobs["ann"].found_welds.clear()
    mill.welded.clear()
  })
}

// ## Daily limits

test "nobody goes over her requests for the day" {
  rule = "nobody goes over her requests for the day"
  (asked_so_far, expected) = each((499, saved), (500, rule), (501, rule))
  var asked = state_with(sample_mill())
  for _ in 0..asked_so_far { move_job(edit asked, "ann", :refused) }
  expect ann.changes(from: asked, db => move_job(edit db, "ann", :refused)) == expected
  expect ann.changes(from: asked, db => db.names.put("ann", "Ann")) == saved
  expect bo.changes(from: asked, db => move_job(edit db, "bo", :refused)) == saved
}

test "nobody goes over her moves for the day, in whichever plants" {
  rule = "nobody goes over her moves for the day"
  move = Entry { at: Moment.epoch(), deed: :turned_off, part: "1" }
  var busy = state_with(sample_mill())
  for _ in 0..4_999 { busy.add_to_log("quarry", "ann", move) }
  expect ann.changes(from: busy, db => db.add_to_log("mill", "ann", move)) == saved
  busy.add_to_log("mill", "ann", move)

  refused = Deed.all.filter(deed => {
    ann.changes(from: busy, db => db.add_to_log("mill", "ann", Entry { ..move, deed })) == rule
  })

  expect refused == [:turned_off, :turned_on, :found_stuck, :locked, :tested_live, :tested_dead]
  expect bo.changes(from: busy, db => db.add_to_log("mill", "bo", move)) == saved
}

// ## What's true of every saved plant

const unsafe = "nobody is cleared while a path is live"

test "nobody is cleared while a path is live" {
  var fed = sample_mill()
  fed.jobs["ann"].reading = :dead
  expect ann.edits(from: fed, mill => mill.jobs["ann"].stage = :cleared) == unrecorded
  expect ann.is_answered(:cleared, from: fed) == untrue

  // Here her record is true, since the path opens in the same change.
  var ready = tested_mill()
  panel = Part { name: "Spare", kind: :panel, spot: Spot { column: 5, row: 0 } }
  spare = wiring.add_part(edit ready, panel)
  ready.circuit.layout.cables.push(Cable { from: spare, to: belt })
  expect unsafe == ann.as_instructor().changes(from: state_with(ready), db => {
    move_job(edit db, "ann", :cleared)
    edit_mill(edit db, mill => mill.circuit.layout.parts[spare].kind = :mains)
  })
}

test "nobody stays cleared once a path is live" {
  (to, expected) = each((backup_switch, saved), (belt, unsafe))
  expect expected == ida.edits(from: with_ann_cleared(), mill => {
    mill.circuit.layout.cables.push(Cable { from: mains, to })
    mill.jobs["ann"].reading = none
  })
}

test "nobody is cleared behind her lock on a welded switch" {
  expect ida.renames(Plant { ..with_ann_cleared(), welded: [backup_switch] }) == unsafe
  expect ann.is_answered(:cleared, from: Plant { ..tested_mill(), welded: [backup_switch] })
    == untrue
}

test "a plant isn't saved with a lock on a live switch, even if it had one already" {
  var mill = sample_mill()
  mill.circuit.off.clear()
  expect ida.renames(mill) == "every lock is on a switch that's off"
}

test "only a switch is off or stuck" {
  (rule, id) = ("only a switch is off or stuck", each(mains, belt, missing_part))
  expect ida.edits(mill => { mill.circuit.off.add(id) }) == rule
  expect bo_turns([id], logged: :turned_off, of: id) == rule
  expect ida.edits(mill => mill.stuck[id] = :hidden) == rule
}

const off_a_conveyor = "every job is on a conveyor in its plant"

test "every job is on a conveyor in its plant" {
  expect ida.edits(mill => mill.circuit.layout.parts[belt].kind = :panel) == off_a_conveyor
  expect ida.edits(mill => { _ = mill.circuit.layout.parts.swap_remove(belt) }) == off_a_conveyor

  (conveyor_id, expected) =
    each((belt, saved), (mains_switch, off_a_conveyor), (missing_part, off_a_conveyor))
  expect ida.edits(mill => mill.jobs["cy"] = Job { conveyor_id, repair: "" }) == expected
}

test "a cleared job on a missing part isn't saved, though no path starts there" {
  var mill = sample_mill()
  mill.jobs["ann"] = Job { ..job_at(:cleared), conveyor_id: missing_part }
  expect ida.renames(mill) == off_a_conveyor
}

test "a job isn't removed while its trainee's locks hang" {
  rule = "a lock's owner has a job in its plant"
  expect ida.edits(mill => { _ = mill.jobs.swap_remove("bo") }) == saved
  expect ida.edits(mill => { _ = mill.jobs.swap_remove("ann") }) == rule
  expect ida.edits(mill => lock_off(edit mill.circuit, mains_switch, "ida")) == rule
}

test "a weld is on a switch that isn't stuck, and only a real one is found" {
  rule = "a weld is on a switch that isn't stuck, and only a real one is found"
  expect ida.edits(mill => mill.welded = [each(mains, belt, backup_switch, missing_part)]) == rule
  expect saved == ida.edits(mill => {
    mill.stuck.clear()
    mill.welded = [backup_switch]
  })

  expect ida.edits(from: with_weld_found(), mill => mill.welded.clear()) == rule
}
