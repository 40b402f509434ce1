// What the server saves, and the rules that it follows. Rows are held in memory, and each change is
// synced to a log on disk before the reply is sent.
import server/private_rows { Private }
import server/saved_state
import server/store
import ./access
import ./clearance
import ./plant { Plant }
import ./plant_rules
import ./proof_steps
import ./records {
  Deed, Entry, LogIndexes, Request, RequestIndexes, RequestKey, Warning, WarningIndexes, WarningKey,
}
import ./roles { Role }

part saving

// A form shows the message that follows each `where`.
pub type UserName = Text
  where not it.is_blank() and it.char_count() <= 100, "Enter a name of up to 100 characters."

pub type State {
  // By user id. Show these to others, and not email addresses.
  pub names: store.Table<Text, UserName> = store.Table(),
  pub plants: store.Table<Text, Plant> = store.Table(),  // by id
  pub requests: store.Table<RequestKey, Private<Request>, store.InMemory, RequestIndexes> =
    store.Table(),

  // By plant, in order.
  pub log: store.Table<(Text, Int), Private<Entry>, store.InMemory, LogIndexes> = store.Table(),
  pub warnings: store.Table<WarningKey, Private<Warning>, store.InMemory, WarningIndexes> =
    store.Table(),
}

pub State is store.Tables

pub const database = saved_state.Database<State>.new()

pub State is saved_state.Stored {
  keeps_members = true
  keeps_jobs = true
  staff_role = Role.instructor.rank()  // The lowest rank for an export that takes `Staff`.

  // This runs after every change, whichever mutation, job or sign-up made it. If a rule is broken,
  // nothing is saved.
  fn rules(before: State, after: State, edit tx: saved_state.Tx) {
    State { names, plants, requests, log, warnings } = after

    only_own_name = names.all_changes(before.names, (member_id, _, _) => member_id == tx.user_id)
    tx.guard_rule(
      "only an instructor can set someone else's name",
      only_own_name or tx.role >= Role.instructor.rank(),
    )

    may_change = all_plant_changes(before, after, (was, now) => {
      tx.role >= Role.instructor.rank() or plant_rules.is_open_to_trainee(was, now, tx.user_id)
    })

    kept_roles = tx.keeps_rule("a trainee does only her own job", may_change)
    proved require kept_roles

    stay_off = all_plant_changes(before, after, plant_rules.locked_switches_stay_off)
    kept_off = tx.keeps_rule("a switch isn't turned on while anyone's lock is on it", stay_off)
    proved require kept_off

    own_locks = all_plant_changes(
      before,
      after,
      (was, now) => plant_rules.only_own_locks_change(was, now, tx.user_id),
    )
    kept_own_locks = tx.keeps_rule("only its owner hangs a lock or removes it", own_locks)
    proved require kept_own_locks

    stay_put = all_plant_changes(before, after, plant_rules.stuck_switches_stay_put)
    kept_stuck = tx.keeps_rule("a stuck switch doesn't move", stay_put)
    proved require kept_stuck

    has_asked = all_plant_changes(
      before,
      after,
      (was, now) => plant_rules.only_own_job_is_cleared(was, now, tx.user_id),
    )
    kept_asking = tx.keeps_rule("nobody is cleared unless she asked herself", has_asked)
    proved require kept_asking

    clearances_stay = all_plant_changes(
      before,
      after,
      (was, now) => plant_rules.clearances_are_not_dropped(was, now, tx.user_id),
    )
    kept_clearances =
      tx.keeps_rule("a clearance lasts until it's handed back or withdrawn", clearances_stay)
    proved require kept_clearances

    are_in_order = all_plant_changes(before, after, (was, now) => {
      plant_rules.jobs_go_in_order(was, now, tx.user_id, tx.role >= Role.instructor.rank())
    })

    kept_order = tx.keeps_rule("a job goes through its stages in order", are_in_order)
    proved require kept_order

    locks_stay = all_plant_changes(before, after, plant_rules.locks_stay_while_cleared)
    kept_locks = tx.keeps_rule("no lock comes off while its owner is cleared", locks_stay)
    proved require kept_locks

    closes_safely = all_plant_changes(before, after, plant_rules.closing_ends_clearances)
    kept_closing =
      tx.keeps_rule("closing ends every clearance, and leaves every lock", closes_safely)
    proved require kept_closing

    plants_stay = plants.all_changes(before.plants, (_, _, now) => now is not none)
    kept_plants = tx.keeps_rule("a plant is never deleted", plants_stay)
    proved require kept_plants

    are_fixed = requests.all_old_rows(before.requests, _ => false)
      and log.all_old_rows(before.log, _ => false)
    kept_records = tx.keeps_rule("no record is changed or removed", are_fixed)
    proved require kept_records

    are_recorded = plants.all_changes(before.plants, (id, was, now) => {
      not plant_rules.has_new_answer(was else no_plant, now else no_plant, tx.user_id)
        or requests.count_under((id, tx.user_id)) > before.requests.count_under((id, tx.user_id))
    })

    kept_recording = tx.keeps_rule("every answer is recorded", are_recorded)
    proved require kept_recording

    are_true = requests.all_changes(before.requests, (key, _, stored) => {
      is_callers_request(before, tx, key, stored else return true)
    })

    kept_truth = tx.keeps_rule("a record says what was asked and decided", are_true)
    proved require kept_truth

    were_given = requests.all_changes(before.requests, ((plant_id, _, _), _, stored) => {
      request = access.read_own_record(tx, stored else return true) else return false
      now = plants.get(plant_id) else return false
      job = now.jobs.get(tx.user_id) else return false
      request.found_welds == job.found_welds
        and job.stage == if request.is_granted { :cleared } else { :refused }
    })

    kept_answers = tx.keeps_rule("a record's answer is the one that her job was given", were_given)
    proved require kept_answers

    are_warned = plants.all_changes(before.plants, (id, was, now) => {
      (was else no_plant).jobs.all((trainee_id, _) => {
        owed = plant_rules.warning_owed(
          was else no_plant,
          now else no_plant,
          trainee_id,
          tx.user_id,
        ) else return true
        warnings.get((id, trainee_id)) == Private(trainee_id, owed)
      })
    })

    kept_warned = tx.keeps_rule("whoever loses a clearance is warned", are_warned)
    proved require kept_warned

    are_owed = warnings.all_changes(before.warnings, ((plant_id, trainee_id), _, stored) => {
      (was, now) = (before.plants.get(plant_id) else no_plant, plants.get(plant_id) else no_plant)
      stored is none or plant_rules.warning_owed(was, now, trainee_id, tx.user_id) is not none
    })

    kept_owed = tx.keeps_rule("only a lost clearance brings a warning", are_owed)
    proved require kept_owed

    were_answered = warnings.all_changes(before.warnings, ((plant_id, trainee_id), was, now) => {
      was is none
        or (now is none
          and trainee_id == tx.user_id
          and first_logged(before, after, tx, plant_id)?.deed == :stopped_work)
    })

    kept_warnings = tx.keeps_rule("a warning stays until its trainee answers it", were_answered)
    proved require kept_warnings

    // She's cleared only by a new request, so this keeps her out until she has answered.
    none_warned = requests.all_changes(before.requests, ((plant_id, trainee_id, _), _, _) => {
      not before.warnings.has((plant_id, trainee_id))
    })

    kept_waiting = tx.keeps_rule("nobody asks until she has answered her warning", none_warned)
    proved require kept_waiting

    were_tried = plants.all_changes(before.plants, (id, was, now) => {
      if not plant_rules.finds_a_stuck_switch(was else no_plant, now else no_plant) { return true }
      first_logged(before, after, tx, id)?.deed == :found_stuck
    })

    kept_hidden = tx.keeps_rule("a stuck switch is found only by a logged try", were_tried)
    proved require kept_hidden

    stay_shown = all_plant_changes(before, after, plant_rules.found_stuck_switches_stay_shown)
    kept_shown = tx.keeps_rule("a found switch stays shown until it's freed or removed", stay_shown)
    proved require kept_shown

    moves_are_logged = plants.all_changes(before.plants, (id, was, now) => {
      entry = first_logged(before, after, tx, id)
      tx.role >= Role.instructor.rank()
        or plant_rules.only_logged_switch_moves(was else no_plant, now else no_plant, entry)
    })

    kept_moves = tx.keeps_rule("a trainee moves a switch only by a logged turn", moves_are_logged)
    proved require kept_moves

    turns_are_true = plants.all_changes(before.plants, (id, was, now) => {
      deed = first_logged(before, after, tx, id)?.deed
      plant_rules.turns_are_kept_truly(was else no_plant, now else no_plant, tx.user_id, deed)
    })

    kept_turns =
      tx.keeps_rule("a turn is kept as hers until that switch next moves", turns_are_true)
    proved require kept_turns

    were_tested = all_plant_changes(before, after, plant_rules.only_tested_work_is_cleared)
    kept_testing = tx.keeps_rule("nobody is cleared unless she has tested dead", were_tested)
    proved require kept_testing

    read_true = plants.all_changes(before.plants, (id, was, now) => {
      deed = first_logged(before, after, tx, id)?.deed
      plant_rules.readings_are_true(was else no_plant, now else no_plant, tx.user_id, deed)
    })

    kept_readings =
      tx.keeps_rule("a reading is of her own test, and goes when that lapses", read_true)
    proved require kept_readings

    tests_last = all_plant_changes(before, after, (was, now) => {
      plant_rules.tests_last_until_they_lapse(
        was,
        now,
        tx.user_id,
        tx.role >= Role.instructor.rank(),
      )
    })

    kept_tests = tx.keeps_rule("nothing else makes a test lapse", tests_last)
    proved require kept_tests

    weld_safely = all_plant_changes(before, after, plant_rules.locked_switches_are_not_welded)
    kept_welding = tx.keeps_rule("a locked switch isn't marked as welded", weld_safely)
    proved require kept_welding

    were_found = plants.all_changes(before.plants, (id, was, now) => {
      deed = first_logged(before, after, tx, id)?.deed
      plant_rules.welds_are_found_fairly(was else no_plant, now else no_plant, tx.user_id, deed)
    })

    kept_finding = tx.keeps_rule("a weld is shown only to someone who has found it", were_found)
    proved require kept_finding

    welds_stay = all_plant_changes(before, after, (was, now) => {
      plant_rules.found_welds_stay_shown(was, now, tx.role >= Role.instructor.rank())
    })

    kept_welds = tx.keeps_rule("a found weld stays shown for the rest of her job", welds_stay)
    proved require kept_welds

    // An earlier release may have saved more than these limits.
    today = records.trainee_day(tx.user_id, tx.now)
    few_requests = requests.count_by(it => it.asked, today)
      <= max(records.max_daily_requests, before.requests.count_by(it => it.asked, today))
    kept_few = tx.keeps_rule("nobody goes over her requests for the day", few_requests)
    proved require kept_few

    few_moves = log.count_by(it => it.moves, today)
      <= max(records.max_daily_moves, before.log.count_by(it => it.moves, today))
    tx.guard_rule("nobody goes over her moves for the day", few_moves)

    if not tx.skips_proof {
      proved require if before.is_valid() { after.is_valid() }
    }
  }

  // This also runs after every change, and a new release tests it on the rows that it starts with.
  fn invariants(before: State, after: State, edit checks: saved_state.Checks) {
    is_safe = all_changed_plants(before, after, plant_rules.cleared_work_is_isolated)
    kept_safe = checks.keeps_rule("nobody is cleared while a path is live", is_safe)
    proved require kept_safe

    locks_hold = all_changed_plants(before, after, plant_rules.locks_are_on_off_switches)
    checks.guard_rule("every lock is on a switch that's off", locks_hold)

    are_switches = all_changed_plants(before, after, plant_rules.only_switches_are_off_or_stuck)
    checks.guard_rule("only a switch is off or stuck", are_switches)

    have_conveyors = all_changed_plants(before, after, plant_rules.jobs_are_on_conveyors)
    checks.guard_rule("every job is on a conveyor in its plant", have_conveyors)

    have_jobs = all_changed_plants(before, after, plant_rules.lock_owners_have_jobs)
    checks.guard_rule("a lock's owner has a job in its plant", have_jobs)

    are_real = all_changed_plants(before, after, plant_rules.welds_are_real)
    checks.guard_rule(
      "a weld is on a switch that isn't stuck, and only a real one is found",
      are_real,
    )

    // Only a start needs this step, and that's from an empty State.
    prove if before.plants.size() == 0 and checks.have_passed() {
      locks_hold and are_switches and have_conveyors and have_jobs and are_real
    }

    // So a release starts only on valid rows. `rules` proves that no change makes them invalid.
    proved require if before.is_valid() and checks.have_passed() { after.is_valid() }
  }
}

// Whether a new record is filed as the caller's next, and is true of its plant as she found it.
pub fn is_callers_request(
  before: State,
  tx: saved_state.Tx,
  key: RequestKey,
  stored: Private<Request>,
) -> Bool {
  (plant_id, trainee_id, number) = key
  request = access.read_own_record(tx, stored) else return false
  was = before.plants.get(plant_id) else return false
  trainee_id == tx.user_id
    and number == before.requests.count_under((plant_id, trainee_id)) + 1
    and request.at == tx.now
    and plant_rules.is_true_record(was, trainee_id, request)
}

// The rules can't tell which call made a change, so each of a trainee's claims this.
pub spec fn moves_no_switch(before: State, after: State, except: (Text, Int)?) -> Bool {
  every plant_id: Text {
    every id: Int {
      except == (plant_id, id)
        or after.plants.row(plant_id)?.circuit.off.has(id)
          == before.plants.row(plant_id)?.circuit.off.has(id)
    }
  }
}

// The first entry that a change adds to a plant's log, if it's filed under the caller.
fn first_logged(before: State, after: State, tx: saved_state.Tx, plant_id: Str) -> Entry? {
  stored = try after.log.get((plant_id, before.log.count_under(plant_id)))
  try access.read_own_record(tx, stored)
}

// A plant that's being added or removed is compared with an empty one, so it can't bring locks in
// or take them away.
const no_plant = Plant { name: "Empty" }

fn all_plant_changes(before: State, after: State, rule: fn(Plant, Plant) -> Bool) -> Bool {
  after.plants.all_changes(
    before.plants,
    (_, was, now) => rule(was else no_plant, now else no_plant),
  )
}

fn all_changed_plants(before: State, after: State, fact: fn(Plant) -> Bool) -> Bool {
  after.plants.all_changes(before.plants, (_, _, now) => fact(now else return true))
}

pub spec fn State.is_valid(self) -> Bool {
  every id: Text {
    if @plants.row(id) is some(plant) { plant_rules.is_sound(plant) }
  }
}

pub proof fn new_state_is_valid() { claim State {}.is_valid() }
