// Proves that what a trainee is sent doesn't depend on what's hidden from her. Each function makes
// a call twice, changing only a secret, and compares the replies. Nothing calls this code.
import calls { Seen }
import server/backend { Tx, User }
import ../share/circuit { Circuit }
import ../share/paths
import ../share/tracing
import ./history
import ./plant { Discovery, Job, Plant, Reading, Stage }
import ./requests
import ./state { State }
import ./warnings
import ./work
import ./welds

// A refusal could give a secret away too.
type Outcome<T, E> = replied(T) | refused(E)

fn outcome<T, E>(db: State, call: fn(edit State) -> T fails E) -> Outcome<T, E> {
  var draft = copy db

  // allow(lost-edit): only the reply is wanted.
  :replied(call(edit draft) catch refusal { return :refused(refusal) })
}

fn agree<T, E>(one: State, other: State, call: fn(edit State) -> T fails E) -> ProofOnly<Bool> {
  (first, second) = (outcome(one, call), outcome(other, call))
  proof_only(identical(first, second))
}

// ## Stuck switches that nobody has tried, and welded ones that she hasn't found

pub data Faults { plant_id: Text, stuck: Map<Int, Discovery>, welded: List<Int> }

// The same data, but with other faults in one plant. Each job keeps the welds that it has found.
// Returns none unless the same stuck switches have been found. This doesn't use `known_stuck`, or
// a slip there would change the rule with the code.
fn with_faults(db: State, faults: Faults) -> State? {
  Faults { plant_id, stuck, welded } = faults
  plant = try db.plants.get(plant_id)
  if not (has_all_found(stuck, plant.stuck) and has_all_found(plant.stuck, stuck)) { return none }
  proof same_switches_are_known(plant, Plant { ..plant, stuck, welded })
  var other = copy db
  other.plants.put(plant_id, Plant { ..plant, stuck, welded })
  other
}

// A test and a request go by the true power, so only the stuck switches are hidden from those.
fn with_stuck_only(db: State, faults: Faults) -> State? {
  plant = try db.plants.get(faults.plant_id)
  with_faults(db, Faults { ..faults, welded: plant.welded })
}

fn has_all_found(stuck: Map<Int, Discovery>, other: Map<Int, Discovery>) -> Bool {
  other.all((id, discovery) => discovery is :hidden or stuck.get(id) == :found)
}

proof fn same_switches_are_known(a: Plant, b: Plant) {
  require has_all_found(a.stuck, b.stuck) and has_all_found(b.stuck, a.stuck)
  claim identical(a.known_stuck(), b.known_stuck())

  same_members_sorted(a.known_stuck(), b.known_stuck(), (x, y) => x < y)
}

pub fn my_job_hides_faults(db: State, faults: Faults, user: User, plant_id: Text) -> ProofOnly<Bool>
    fails nothing {
  claim result

  other = with_faults(db, faults) else return proof_only(true)
  agree(db, other, it => work.my_job(user, it, plant_id))
}

pub fn requests_hide_faults(
  db: State,
  faults: Faults,
  user: User,
  plant_id: Text,
) -> ProofOnly<Bool> fails nothing {
  claim result

  other = with_faults(db, faults) else return proof_only(true)
  agree(db, other, it => history.requests(user, it, plant_id))
}

pub fn replay_hides_faults(
  db: State,
  faults: Faults,
  user: User,
  plant_id: Text,
  trainee_id: Text,
  number: Int,
) -> ProofOnly<Bool> fails nothing {
  claim result

  other = with_faults(db, faults) else return proof_only(true)
  agree(db, other, it => history.replay(user, it, plant_id, trainee_id, number))
}

pub fn activity_hides_faults(
  db: State,
  faults: Faults,
  user: User,
  plant_id: Text,
) -> ProofOnly<Bool> fails nothing {
  claim result

  other = with_faults(db, faults) else return proof_only(true)
  agree(db, other, it => history.activity(user, it, plant_id))
}

pub fn hang_lock_hides_faults(
  db: State,
  faults: Faults,
  edit tx: Tx,
  plant_id: Text,
  id: Int,
) -> ProofOnly<Bool> fails nothing {
  claim result

  other = with_faults(db, faults) else return proof_only(true)
  agree(db, other, it => work.hang_lock(edit it, edit tx, plant_id, id))
}

pub fn remove_lock_hides_faults(
  db: State,
  faults: Faults,
  edit tx: Tx,
  plant_id: Text,
  id: Int,
) -> ProofOnly<Bool> fails nothing {
  claim result

  other = with_faults(db, faults) else return proof_only(true)
  agree(db, other, it => work.remove_lock(edit it, edit tx, plant_id, id))
}

pub fn ask_hides_stuck_switches(
  db: State,
  faults: Faults,
  edit tx: Tx,
  plant_id: Text,
  conveyor: Seen<Int>,
) -> ProofOnly<Bool> fails nothing {
  claim result

  other = with_stuck_only(db, faults) else return proof_only(true)
  first = outcome(db, it => requests.ask(edit it, edit tx, plant_id, conveyor))
  second = outcome(other, it => requests.ask(edit it, edit tx, plant_id, conveyor))

  // Without these cases, only the longer search finds the proof.
  spec stage = db.plants.row(plant_id)?.jobs.get(tx.user_id)?.stage
  prove (first is :replied(_)) == (second is :replied(_))
  prove identical(first, second) by {
    cases plant_id == faults.plant_id, first is :replied(_), stage is some(:cleared | :repaired)
  }

  proof_only(identical(first, second))
}

pub fn test_hides_stuck_switches(
  db: State,
  faults: Faults,
  edit tx: Tx,
  plant_id: Text,
  conveyor: Seen<Int>,
) -> ProofOnly<Bool> fails nothing {
  claim result

  other = with_stuck_only(db, faults) else return proof_only(true)
  agree(db, other, it => requests.test_for_dead(edit it, edit tx, plant_id, conveyor))
}

pub fn hand_back_hides_faults(
  db: State,
  faults: Faults,
  edit tx: Tx,
  plant_id: Text,
  conveyor: Seen<Int>,
  is_repaired: Bool,
) -> ProofOnly<Bool> fails nothing {
  claim result

  other = with_faults(db, faults) else return proof_only(true)
  agree(db, other, it => requests.hand_back(edit it, edit tx, plant_id, conveyor, is_repaired))
}

pub fn warnings_hide_faults(db: State, faults: Faults, user: User) -> ProofOnly<Bool>
    fails nothing {
  claim result

  other = with_faults(db, faults) else return proof_only(true)
  agree(db, other, it => warnings.mine(user, it))
}

pub fn answer_hides_faults(
  db: State,
  faults: Faults,
  edit tx: Tx,
  plant_id: Text,
  request_number: Int,
) -> ProofOnly<Bool> fails nothing {
  claim result

  other = with_faults(db, faults) else return proof_only(true)
  agree(db, other, it => warnings.answer(edit it, edit tx, plant_id, request_number))
}

// Trying to move a switch tells her whether that one is stuck, and nothing about the others.
pub fn turn_hides_other_faults(
  db: State,
  faults: Faults,
  edit tx: Tx,
  plant_id: Text,
  id: Int,
  is_on: Bool,
) -> ProofOnly<Bool> fails nothing {
  claim result

  if plant_id == faults.plant_id and db.plants.get(plant_id) is some(plant) {
    is_trying = plant.circuit.off.has(id) == is_on
    if is_trying and plant.stuck.has(id) != faults.stuck.has(id) { return proof_only(true) }
  }

  other = with_faults(db, faults) else return proof_only(true)
  agree(db, other, it => work.turn(edit it, edit tx, plant_id, id, is_on))
}

// Nor does a refusal or a withdrawal hint at a weld without showing it. With the welds that she has
// then found, her diagram has just the paths that are really live.
pub proof fn finds_explain_the_answer(
  circuit: Circuit,
  welded: [Int],
  her_id: Str,
  job: Job,
  found: [Int],
  path: List<Int>,
) {
  require job.found_welds.all(id => welded.has(id))
  require welds.has_all_finds(circuit, welded, her_id, job, found)
  require paths.never_doubles_back(path)
  require tracing.trace_live(circuit.with_welds(welded), job.conveyor_id, her_id) returns _
  claim tracing.is_feed_path(circuit.with_welds(found), job.conveyor_id, her_id, path)
    == tracing.is_feed_path(circuit.with_welds(welded), job.conveyor_id, her_id, path)

  unfold welds.has_all_finds(circuit, welded, her_id, job, found)
  (known, real) = (circuit.with_welds(found), circuit.with_welds(welded))
  if tracing.is_feed_path(real, job.conveyor_id, her_id, path) {
    prove every i in 0..path.size {
      tracing.trace_live(real, job.conveyor_id, her_id).parts.has(path[i])
    }

    prove every i in 0..path.size { not known.locked_off_by(her_id).has(path[i]) }
  }
}

// ## Other trainees' refusals, readings and finds

pub fn my_job_hides_refusals(
  db: State,
  refused_in: Text,
  colleague_id: Text,
  reading: Reading?,
  found_welds: List<Int>,
  user: User,
  plant_id: Text,
) -> ProofOnly<Bool> fails nothing {
  claim result

  var plant = db.plants.get(refused_in) else return proof_only(true)
  job = plant.jobs.get(colleague_id) else return proof_only(true)
  if colleague_id == user.id { return proof_only(true) }
  stage: Stage = if job.stage is :cleared | :repaired { job.stage } else { :refused }
  spec was = plant
  plant.jobs[colleague_id] = Job { ..copy job, stage, reading, found_welds }
  prove identical(
    work.colleague_for_each_job(db, was, user.id),
    work.colleague_for_each_job(db, plant, user.id),
  )
  prove identical(was.cleared_conveyors(), plant.cleared_conveyors())
  var other = copy db

  // allow(lost-edit): this is only to compare with.
  other.plants.put(refused_in, plant)
  agree(db, other, it => work.my_job(user, it, plant_id))
}
