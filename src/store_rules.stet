// The rules that every change has to pass, whichever mutation, job or sign-up makes it. If one is
// broken, nothing is saved. `keeps_rule` and the `proved require` after it have a rule both checked
// and proved, while `guard_rule` only has it checked. What a rule says of one plant is in
// plant_rules.stet, under the same heading. `State.rules` calls each group, and has to do so
// directly, or its `proved require` lines would be asked of any change at all.
import server/private_rows { Private }
import server/saved_state { Checks, Tx }
import ./access
import ./plant { Plant }
import ./plant_rules
import ./records { Deed, Entry, Request, RequestKey }
import ./roles { Role }
import ./state { State }

// ## Who may change what

pub fn check_roles(before: State, after: State, edit tx: Tx) {
  tx.guard_rule(
    "only an instructor can set someone else's name",
    after.names.all_changes(before.names, (member_id, _, _) => member_id == tx.user_id)
      or is_by_instructor(tx),
  )

  kept_own_job = tx.keeps_rule(
    "a trainee does only her own job",
    all_plant_changes(before, after, (was, now) => {
      is_by_instructor(tx) or plant_rules.is_open_to_trainee(was, now, tx.user_id)
    }),
  )
  proved require kept_own_job
}

// ## Locks

pub fn check_locks(before: State, after: State, edit tx: Tx) {
  kept_off = tx.keeps_rule(
    "a switch isn't turned on while anyone's lock is on it",
    all_plant_changes(before, after, plant_rules.locked_switches_stay_off),
  )
  proved require kept_off

  kept_own_locks = tx.keeps_rule(
    "only its owner hangs a lock or removes it",
    all_plant_changes(before, after, (was, now) => {
      plant_rules.only_own_locks_change(was, now, tx.user_id)
    }),
  )
  proved require kept_own_locks

  kept_locked = tx.keeps_rule(
    "no lock comes off while its owner is cleared",
    all_plant_changes(before, after, plant_rules.locks_stay_while_cleared),
  )
  proved require kept_locked
}

// ## Turning switches, and stuck ones

pub fn check_switches(before: State, after: State, edit tx: Tx) {
  kept_stuck = tx.keeps_rule(
    "a stuck switch doesn't move",
    all_plant_changes(before, after, plant_rules.stuck_switches_stay_put),
  )
  proved require kept_stuck

  kept_hidden = tx.keeps_rule(
    "a stuck switch is found only by a logged try",
    all_changes_with_deed(before, after, tx, (was, now, deed) => {
      not plant_rules.finds_a_stuck_switch(was, now) or deed == :found_stuck
    }),
  )
  proved require kept_hidden

  kept_shown = tx.keeps_rule(
    "a found switch stays shown until it's freed or removed",
    all_plant_changes(before, after, plant_rules.found_stuck_switches_stay_shown),
  )
  proved require kept_shown

  kept_moves = tx.keeps_rule(
    "a trainee moves a switch only by a logged turn",
    all_changes_with_id(before, after, (id, was, now) => {
      entry = first_logged(before, after, tx, id)
      is_by_instructor(tx) or plant_rules.only_logged_switch_moves(was, now, entry)
    }),
  )
  proved require kept_moves

  kept_turns = tx.keeps_rule(
    "a turn is kept as hers until that switch next moves",
    all_changes_with_deed(before, after, tx, (was, now, deed) => {
      plant_rules.turns_are_kept_truly(was, now, tx.user_id, deed)
    }),
  )
  proved require kept_turns
}

// ## Clearances

// The chief rule, that nobody is cleared while a path is live, is in `check_rows`.
pub fn check_clearances(before: State, after: State, edit tx: Tx) {
  kept_asking = tx.keeps_rule(
    "nobody is cleared unless she asked herself",
    all_plant_changes(before, after, (was, now) => {
      plant_rules.only_own_job_is_cleared(was, now, tx.user_id)
    }),
  )
  proved require kept_asking

  kept_lasting = tx.keeps_rule(
    "a clearance lasts until it's handed back or withdrawn",
    all_plant_changes(before, after, (was, now) => {
      plant_rules.clearances_are_not_dropped(was, now, tx.user_id)
    }),
  )
  proved require kept_lasting

  kept_order = tx.keeps_rule(
    "a job goes through its stages in order",
    all_plant_changes(before, after, (was, now) => {
      plant_rules.jobs_go_in_order(was, now, tx.user_id, is_by_instructor(tx))
    }),
  )
  proved require kept_order

  kept_closing = tx.keeps_rule(
    "closing ends every clearance, and leaves every lock",
    all_plant_changes(before, after, plant_rules.closing_ends_clearances),
  )
  proved require kept_closing

  kept_testing = tx.keeps_rule(
    "nobody is cleared unless she has tested dead",
    all_plant_changes(before, after, plant_rules.only_tested_work_is_cleared),
  )
  proved require kept_testing
}

// ## Records

pub fn check_records(before: State, after: State, edit tx: Tx) {
  State { plants, requests, log, .. } = after

  kept_plants = tx.keeps_rule(
    "a plant is never deleted",
    plants.all_changes(before.plants, (_, _, now) => now is not none),
  )
  proved require kept_plants

  kept_records = tx.keeps_rule(
    "no record is changed or removed",
    requests.all_old_rows(before.requests, _ => false) and log.all_old_rows(before.log, _ => false),
  )
  proved require kept_records

  kept_recording = tx.keeps_rule(
    "every answer is recorded",
    all_changes_with_id(before, after, (id, was, now) => {
      not plant_rules.has_new_answer(was, now, tx.user_id)
        or requests.count_under((id, tx.user_id)) > before.requests.count_under((id, tx.user_id))
    }),
  )
  proved require kept_recording

  kept_truth = tx.keeps_rule(
    "a record says what was asked and decided",
    requests.all_changes(before.requests, (key, _, stored) => {
      is_callers_request(before, tx, key, stored else return true)
    }),
  )
  proved require kept_truth

  kept_answers = tx.keeps_rule(
    "a record's answer is the one that her job was given",
    requests.all_changes(before.requests, ((plant_id, _, _), _, stored) => {
      request = access.read_own_record(tx, stored else return true) else return false
      now = plants.get(plant_id) else return false
      job = now.jobs.get(tx.user_id) else return false
      request.found_welds == job.found_welds
        and job.stage == if request.is_granted { :cleared } else { :refused }
    }),
  )
  proved require kept_answers
}

// Whether a new record is filed as the caller's next, and is true of its plant as she found it.
pub fn is_callers_request(
  before: State,
  tx: Tx,
  key: RequestKey,
  stored: Private<Request>,
) -> Bool {
  (plant_id, trainee_id, number) = key
  request = access.read_own_record(tx, stored) else return false
  was = before.plants.get(plant_id) else return false
  trainee_id == tx.user_id
    and number == before.requests.count_under((plant_id, trainee_id)) + 1
    and request.at == tx.now
    and plant_rules.is_true_record(was, trainee_id, request)
}

// ## Warnings

pub fn check_warnings(before: State, after: State, edit tx: Tx) {
  State { requests, warnings, .. } = after

  kept_warned = tx.keeps_rule(
    "whoever loses a clearance is warned",
    all_changes_with_id(before, after, (id, was, now) => {
      was.jobs.all((trainee_id, _) => {
        owed = plant_rules.warning_owed(was, now, trainee_id, tx.user_id) else return true
        warnings.get((id, trainee_id)) == Private(trainee_id, owed)
      })
    }),
  )
  proved require kept_warned

  kept_owed = tx.keeps_rule(
    "only a lost clearance brings a warning",
    warnings.all_changes(before.warnings, ((plant_id, trainee_id), _, stored) => {
      (was, now) = (plant_in(before, plant_id), plant_in(after, plant_id))
      stored is none or plant_rules.warning_owed(was, now, trainee_id, tx.user_id) is not none
    }),
  )
  proved require kept_owed

  kept_until_answered = tx.keeps_rule(
    "a warning stays until its trainee answers it",
    warnings.all_changes(before.warnings, ((plant_id, trainee_id), was, now) => {
      was is none
        or (now is none
          and trainee_id == tx.user_id
          and first_logged(before, after, tx, plant_id)?.deed == :stopped_work)
    }),
  )
  proved require kept_until_answered

  // She's cleared only by a new request, so this keeps her out until she has answered.
  kept_waiting = tx.keeps_rule(
    "nobody asks until she has answered her warning",
    requests.all_changes(before.requests, ((plant_id, trainee_id, _), _, _) => {
      not before.warnings.has((plant_id, trainee_id))
    }),
  )
  proved require kept_waiting
}

// ## Tests for dead

pub fn check_readings(before: State, after: State, edit tx: Tx) {
  kept_readings = tx.keeps_rule(
    "a reading is of her own test, and goes when that lapses",
    all_changes_with_deed(before, after, tx, (was, now, deed) => {
      plant_rules.readings_are_true(was, now, tx.user_id, deed)
    }),
  )
  proved require kept_readings

  kept_tests = tx.keeps_rule(
    "nothing else makes a test lapse",
    all_plant_changes(before, after, (was, now) => {
      plant_rules.tests_last_until_they_lapse(was, now, tx.user_id, is_by_instructor(tx))
    }),
  )
  proved require kept_tests
}

// ## Welded switches

pub fn check_welds(before: State, after: State, edit tx: Tx) {
  kept_welding = tx.keeps_rule(
    "a locked switch isn't marked as welded",
    all_plant_changes(before, after, plant_rules.locked_switches_are_not_welded),
  )
  proved require kept_welding

  kept_finding = tx.keeps_rule(
    "a weld is shown only to someone who has found it",
    all_changes_with_deed(before, after, tx, (was, now, deed) => {
      plant_rules.welds_are_found_fairly(was, now, tx.user_id, deed)
    }),
  )
  proved require kept_finding

  kept_shown = tx.keeps_rule(
    "a found weld stays shown for the rest of her job",
    all_plant_changes(before, after, (was, now) => {
      plant_rules.found_welds_stay_shown(was, now, is_by_instructor(tx))
    }),
  )
  proved require kept_shown
}

// ## Daily limits

// An earlier release may have saved more than these limits.
pub fn check_daily_limits(before: State, after: State, edit tx: Tx) {
  today = records.trainee_day(tx.user_id, tx.now)
  kept_few = tx.keeps_rule(
    "nobody goes over her requests for the day",
    after.requests.count_by(it => it.asked, today)
      <= max(records.max_daily_requests, before.requests.count_by(it => it.asked, today)),
  )
  proved require kept_few

  tx.guard_rule(
    "nobody goes over her moves for the day",
    after.log.count_by(it => it.moves, today)
      <= max(records.max_daily_moves, before.log.count_by(it => it.moves, today)),
  )
}

// ## What's true of every saved plant

// This runs after the rules above, and a new release also tests it on the rows that it starts with.
pub fn check_rows(before: State, after: State, edit checks: Checks) {
  is_safe = all_changed_plants(before, after, plant_rules.cleared_work_is_isolated)
  kept_safe = checks.keeps_rule("nobody is cleared while a path is live", is_safe)
  proved require kept_safe

  locks_hold = all_changed_plants(before, after, plant_rules.locks_are_on_off_switches)
  checks.guard_rule("every lock is on a switch that's off", locks_hold)

  are_switches = all_changed_plants(before, after, plant_rules.only_switches_are_off_or_stuck)
  checks.guard_rule("only a switch is off or stuck", are_switches)

  have_conveyors = all_changed_plants(before, after, plant_rules.jobs_are_on_conveyors)
  checks.guard_rule("every job is on a conveyor in its plant", have_conveyors)

  have_jobs = all_changed_plants(before, after, plant_rules.lock_owners_have_jobs)
  checks.guard_rule("a lock's owner has a job in its plant", have_jobs)

  are_real = all_changed_plants(before, after, plant_rules.welds_are_real)
  checks.guard_rule(
    "a weld is on a switch that isn't stuck, and only a real one is found",
    are_real,
  )

  // Only a start needs this step, and that's from an empty State.
  prove if before.plants.size() == 0 and checks.have_passed() {
    locks_hold and are_switches and have_conveyors and have_jobs and are_real
  }
}

// ## Reading a change

pub fn is_by_instructor(tx: Tx) -> Bool { tx.role >= Role.instructor.rank() }

// The first entry that a change adds to a plant's log, if it's filed under the caller.
pub fn first_logged(before: State, after: State, tx: Tx, plant_id: Str) -> Entry? {
  stored = try after.log.get((plant_id, before.log.count_under(plant_id)))
  try access.read_own_record(tx, stored)
}

// A plant that's being added or removed is compared with an empty one, so it can't bring locks in
// or take them away.
pub const no_plant = Plant { name: "Empty" }

fn plant_in(db: State, id: Str) -> Plant { db.plants.get(id) else no_plant }

// These three give a rule each plant that has changed, as it was and as it is now.
fn all_changes_with_id(before: State, after: State, rule: fn(Str, Plant, Plant) -> Bool) -> Bool {
  after.plants.all_changes(
    before.plants,
    (id, was, now) => rule(id, was else no_plant, now else no_plant),
  )
}

fn all_plant_changes(before: State, after: State, rule: fn(Plant, Plant) -> Bool) -> Bool {
  all_changes_with_id(before, after, (_, was, now) => rule(was, now))
}

// The deed is the first that the change has logged there, if it's the caller's.
fn all_changes_with_deed(
  before: State,
  after: State,
  tx: Tx,
  rule: fn(Plant, Plant, Deed?) -> Bool,
) -> Bool {
  all_changes_with_id(before, after, (id, was, now) => {
    rule(was, now, first_logged(before, after, tx, id)?.deed)
  })
}

fn all_changed_plants(before: State, after: State, fact: fn(Plant) -> Bool) -> Bool {
  after.plants.all_changes(before.plants, (_, _, now) => fact(now else return true))
}
