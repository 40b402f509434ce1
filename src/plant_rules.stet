// How a plant may change. store_rules.stet holds every save to these. Apart from the functions in
// share/, which have claims, they share no helpers with the code that makes the changes, so that
// one slip can't be in both.
import ../share/circuit { Circuit }
import ../share/layout { Kind }
import ./plant { Job, Plant, Stage }
import ./records { Deed, Entry, Request, Warning }

// ## Who may change what

// A trainee needs a job in the plant, which has to be open. She leaves alone its drawing, which
// switches are stuck or welded, what she was given to repair, and everyone else's job.
pub fn is_open_to_trainee(was: Plant, now: Plant, user_id: Str) -> Bool {
  was.jobs.has(user_id)
    and not (was.is_closed or now.is_closed)
    and now.name == was.name
    and now.circuit.layout == was.circuit.layout
    and was.stuck.all((id, _) => now.stuck.has(id))
    and now.stuck.all((id, _) => was.stuck.has(id))
    and now.welded == was.welded
    and was.jobs.all((id, job) => now.jobs.get(id)?.conveyor_id == job.conveyor_id)
    and now.jobs.all(
      (id, job) => id == user_id or was.jobs.get(id) == job or is_rightly_withdrawn(now, id, job)
    )
}

// ## Locks

// A lock goes only on a switch that's off, and that part then stays a switch, and stays off.
pub fn locked_switches_stay_off(was: Plant, now: Plant) -> Bool {
  now.circuit.locks.all(lock => was.circuit.locks.has(lock) or is_off_switch(now, lock.switch_id))
    and was.circuit.locks.all(
      lock => is_off_switch(now, lock.switch_id) or not is_off_switch(was, lock.switch_id)
    )
}

pub fn only_own_locks_change(was: Plant, now: Plant, user_id: Str) -> Bool {
  (was.circuit.locks.all(lock => lock.owner_id == user_id or now.circuit.locks.has(lock)))
    and (now.circuit.locks.all(lock => lock.owner_id == user_id or was.circuit.locks.has(lock)))
}

pub fn locks_stay_while_cleared(was: Plant, now: Plant) -> Bool {
  was.circuit.locks.all(lock => {
    was.jobs.get(lock.owner_id)?.stage != :cleared or now.circuit.locks.has(lock)
  })
}

// Together, the rules mean that nothing another trainee does can make one of her paths live.
pub proof fn others_cannot_undo_her_isolation(
  was: Plant,
  now: Plant,
  other_id: Str,
  her_id: Str,
  conveyor_id: Int,
  path: [Int],
) {
  require other_id != her_id and is_open_to_trainee(was, now, other_id)
  require only_own_locks_change(was, now, other_id) and locked_switches_stay_off(was, now)
  claim if as_welded(now).is_live_path(conveyor_id, her_id, path) {
    as_welded(was).is_live_path(conveyor_id, her_id, path)
  }
}

// ## Turning switches, and stuck ones

pub fn stuck_switches_stay_put(was: Plant, now: Plant) -> Bool {
  was.stuck.all((id, _) => {
    not now.circuit.layout.parts.has(id) or now.circuit.off.has(id) == was.circuit.off.has(id)
  })
}

// Trainees are shown a stuck switch from the moment that it's marked as found.
pub fn finds_a_stuck_switch(was: Plant, now: Plant) -> Bool {
  now.stuck.any((id, discovery) => discovery is :found and was.stuck.get(id) != :found)
}

// A found switch is never hidden again. It stops being stuck only if it's taken out of the plant,
// or by a change that's just for freeing it.
pub fn found_stuck_switches_stay_shown(was: Plant, now: Plant) -> Bool {
  was.stuck.all((id, discovery) => {
    if discovery is :hidden or not now.circuit.layout.parts.has(id) { return true }
    now.stuck.get(id) == :found or (not now.stuck.has(id) and changes_only_faults(was, now))
  })
}

fn changes_only_faults(was: Plant, now: Plant) -> Bool {
  now.name == was.name
    and now.circuit == was.circuit
    and now.is_closed == was.is_closed
    and was.jobs.all((id, _) => now.jobs.has(id))
    and now.jobs.all((id, job) => was.jobs.get(id) == job or is_rightly_withdrawn(now, id, job))
}

// At most one switch moves, and `entry` says which one, and which way.
pub fn only_logged_switch_moves(was: Plant, now: Plant, entry: Entry?) -> Bool {
  now.circuit.off.all(
    id => was.circuit.off.has(id) or is_sole_move(was, now, id, :turned_off, entry)
  )
    and was.circuit.off.all(
      id => now.circuit.off.has(id) or is_sole_move(was, now, id, :turned_on, entry)
    )
}

fn is_sole_move(was: Plant, now: Plant, id: Int, deed: Deed, entry: Entry?) -> Bool {
  entry is some(logged)
    and logged.deed == deed
    and logged.part == now.circuit.layout.name_of(id)
    and was.circuit.off.all(other => other == id or now.circuit.off.has(other))
    and now.circuit.off.all(other => other == id or was.circuit.off.has(other))
}

// Advice blames her for a switch from her own turn, which is `logged`, until it next moves.
pub fn turns_are_kept_truly(was: Plant, now: Plant, user_id: Str, logged: Deed?) -> Bool {
  now.turned_off_by.all((id, turner_id) => {
    if not has_moved(was, now, id) { return was.turned_off_by.get(id) == turner_id }
    now.circuit.off.has(id) and turner_id == user_id and logged == :turned_off
  })
    and was.turned_off_by.all((id, _) => {
      now.turned_off_by.has(id) or has_moved(was, now, id) or not now.circuit.layout.parts.has(id)
    })
}

fn has_moved(was: Plant, now: Plant, id: Int) -> Bool {
  now.circuit.off.has(id) != was.circuit.off.has(id)
}

// ## Clearances

pub fn cleared_work_is_isolated(plant: Plant) -> Bool {
  // This is the harm that the app exists to prevent, said without the search that looks for it.
  claim if result {
    every trainee_id, job in plant.jobs {
      every path: List<Int> {
        not (job.stage is :cleared
          and as_welded(plant).is_live_path(job.conveyor_id, trainee_id, path))
      }
    }
  }

  circuit = as_welded(plant)
  plant.jobs.all((trainee_id, job) => {
    job.stage is not :cleared or circuit.is_isolated(job.conveyor_id, trainee_id)
  })
}

pub fn only_own_job_is_cleared(was: Plant, now: Plant, user_id: Str) -> Bool {
  now.jobs.all(
    (id, job) => job.stage is not :cleared or id == user_id or stands_as_it_did(was, id, job)
  )
}

// Someone who has been cleared may be inside the conveyor. So the plant keeps her clearance until
// she ends it herself, or it's withdrawn and she's told to stop.
pub fn clearances_are_not_dropped(was: Plant, now: Plant, user_id: Str) -> Bool {
  was.jobs.all((id, earlier) => {
    if earlier.stage is not :cleared { return true }
    job = now.jobs.get(id) else return false
    job.conveyor_id == earlier.conveyor_id
      and (job.stage is :cleared or id == user_id or is_rightly_withdrawn(now, id, job))
  })
}

type Step = asking | handing_back | withdrawing | giving_out

table step_between(was: Stage, now: Stage) -> Step? {
  :isolating or :refused or :withdrawn or :shut_out | :cleared or :refused => :asking
  :cleared | :isolating or :repaired => :handing_back
  :cleared | :withdrawn or :shut_out => :withdrawing
  _        | :isolating              => :giving_out
  _        | _                       => none
}

// A job takes one step at a time, and each is taken by the person whose step it is.
pub fn jobs_go_in_order(was: Plant, now: Plant, user_id: Str, is_instructor: Bool) -> Bool {
  // Whatever the table says, nobody finishes a repair that she wasn't cleared for.
  claim if result {
    every id, job in now.jobs {
      if job.stage is :repaired {
        was.jobs.get(id) is some(earlier)
          and earlier.conveyor_id == job.conveyor_id
          and (earlier.stage is :repaired or (earlier.stage is :cleared and id == user_id))
      }
    }
  }

  now.jobs.all((id, job) => {
    earlier = was.jobs.get(id) else return job.stage is :isolating
    if stands_as_it_did(was, id, job) { return true }
    step = step_between(earlier.stage, job.stage) else return false
    match step {
      :asking | :handing_back => is_same_work(earlier, job) and id == user_id
      :withdrawing => is_same_work(earlier, job) and is_rightly_withdrawn(now, id, job)
      :giving_out => is_instructor
    }
  })
}

// Nobody can hand back a clearance in a closed plant, so closing it ends them all. An earlier
// release didn't, and a clearance that it left may stay.
pub fn closing_ends_clearances(was: Plant, now: Plant) -> Bool {
  not now.is_closed
    or (now.circuit.locks == was.circuit.locks and now.jobs.all((id, job) => {
      job.stage is not :cleared or (was.is_closed and was.jobs.get(id)?.stage == :cleared)
    }))
}

pub fn only_tested_work_is_cleared(was: Plant, now: Plant) -> Bool {
  now.jobs.all((id, job) => {
    if job.stage is not :cleared { return true }
    earlier = was.jobs.get(id) else return false
    earlier.conveyor_id == job.conveyor_id
      and (earlier.stage is :cleared or (earlier.reading == :dead and job.reading == :dead))
  })
}

// ## Records

// A second refusal leaves her job as it was, so only the claim on `requests.ask` covers that.
pub fn has_new_answer(was: Plant, now: Plant, trainee_id: Str) -> Bool {
  job = now.jobs.get(trainee_id) else return false
  job.stage is :cleared | :refused and not stands_as_it_did(was, trainee_id, job)
}

// Whether this is what she asked, what the answer had to be, and the plant as she saw it.
pub fn is_true_record(was: Plant, trainee_id: Str, request: Request) -> Bool {
  asked = was.jobs.get(trainee_id) else return false
  asked.stage is :isolating | :refused | :withdrawn | :shut_out
    and request.conveyor_id == asked.conveyor_id
    and request.circuit == was.circuit
    and request.is_untested == (asked.reading != :dead)
    and request.live_sources.is_empty() == as_welded(was).is_isolated(asked.conveyor_id, trainee_id)
    and request.is_granted == (request.live_sources.is_empty() and not request.is_untested)
    and request.known_stuck.all(id => was.stuck.get(id) == :found)
    and has_just_her_turns(was, trainee_id, request)
    and has_just_the_work_under_way(was, request)
}

fn has_just_her_turns(was: Plant, trainee_id: Str, request: Request) -> Bool {
  request.turned_off_by.all((id, turner_id) => {
    turner_id == trainee_id and was.turned_off_by.get(id) == trainee_id
  })
    and was.turned_off_by.all(
      (id, turner_id) => turner_id != trainee_id or request.turned_off_by.has(id)
    )
}

fn has_just_the_work_under_way(was: Plant, request: Request) -> Bool {
  request.under_repair.all(
    id => was.jobs.any((_, job) => job.stage is :cleared and job.conveyor_id == id)
  )
    and was.jobs.all(
      (_, job) => job.stage is not :cleared or request.under_repair.has(job.conveyor_id)
    )
}

// ## Warnings

// The warning that this change owes her, if it ends her clearance and she didn't hand that back.
pub fn warning_owed(was: Plant, now: Plant, trainee_id: Str, user_id: Str) -> Warning? {
  earlier = try was.jobs.get(trainee_id)
  stage = now.jobs.get(trainee_id)?.stage
  is_handed_back = trainee_id == user_id and stage is some(:isolating | :repaired)
  if earlier.stage is not :cleared or stage == :cleared or is_handed_back { return none }
  conveyor = now.circuit.layout.name_of(earlier.conveyor_id)
  Warning { plant: now.name, conveyor, reason: if stage == :shut_out { :closed } else { :rewired } }
}

// ## Tests for dead

// A job has a reading only from its trainee's own test, which is `logged`, and only until that
// lapses.
pub fn readings_are_true(was: Plant, now: Plant, user_id: Str, logged: Deed?) -> Bool {
  has_new_cable = adds_a_cable(was, now)
  now.jobs.all((id, job) => {
    reading = job.reading else return true
    earlier = was.jobs.get(id) else return false
    if has_new_cable or moves_her_locks(was, now, id, user_id) or starts_over(earlier, job) {
      return false
    }

    earlier.reading == reading
      or (id == user_id
        and logged == (if reading is :live { Deed.tested_live } else { Deed.tested_dead })
        and (reading is :live) == as_welded(now).has_power(job.conveyor_id))
  })
}

pub fn tests_last_until_they_lapse(
  was: Plant,
  now: Plant,
  user_id: Str,
  is_instructor: Bool,
) -> Bool {
  has_new_cable = adds_a_cable(was, now)
  now.jobs.all((id, job) => {
    earlier = was.jobs.get(id) else return true
    earlier.reading is none
      or job.reading is not none
      or has_new_cable
      or moves_her_locks(was, now, id, user_id)
      or (earlier.stage is :cleared and job.stage is not :cleared)
      or (is_instructor and may_be_given_out(was, now, job))
  })
}

pub fn adds_a_cable(was: Plant, now: Plant) -> Bool {
  now.circuit.layout.cables.any(cable => not was.circuit.layout.cables.has(cable))
}

// By `only_own_locks_change`, any lock that comes or goes is the caller's.
fn moves_her_locks(was: Plant, now: Plant, trainee_id: Str, user_id: Str) -> Bool {
  trainee_id == user_id and now.circuit.locks != was.circuit.locks
}

// Whether her clearance has ended, or this is plainly another job.
fn starts_over(earlier: Job, job: Job) -> Bool {
  not is_same_work(earlier, job)
    or (job.stage != earlier.stage and (earlier.stage is :cleared or job.stage is :isolating))
}

// She may be given the same work again, so a new job is known by being blank, in a change that's
// only to jobs.
fn may_be_given_out(was: Plant, now: Plant, job: Job) -> Bool {
  job.stage is :isolating
    and job.reading is none
    and job.found_welds.is_empty()
    and now.name == was.name
    and now.circuit == was.circuit
    and now.stuck == was.stuck
    and now.welded == was.welded
    and now.is_closed == was.is_closed
}

// ## Welded switches

pub fn locked_switches_are_not_welded(was: Plant, now: Plant) -> Bool {
  now.welded.all(id => was.welded.has(id) or was.circuit.locks.all(lock => lock.switch_id != id))
}

// She's shown just the welds that her job has. One is added only as she's refused, which is
// `logged`, or withdrawn by rewiring, and only if it has her lock.
pub fn welds_are_found_fairly(was: Plant, now: Plant, user_id: Str, logged: Deed?) -> Bool {
  now.jobs.all((id, job) => {
    earlier = was.jobs.get(id) else return job.found_welds.is_empty()
    is_refused = job.stage is :refused and id == user_id and logged == :refused
    is_withdrawn = earlier.stage is :cleared and job.stage is :withdrawn
    job.found_welds.all(weld => {
      earlier.found_welds.has(weld)
        or ((is_refused or is_withdrawn) and now.circuit.has_lock(weld, id))
    })
  })
}

pub fn found_welds_stay_shown(was: Plant, now: Plant, is_instructor: Bool) -> Bool {
  now.jobs.all((id, job) => {
    earlier = was.jobs.get(id) else return true
    earlier.found_welds.all(weld => job.found_welds.has(weld) or not now.welded.has(weld))
      or (is_instructor and may_be_given_out(was, now, job))
  })
}

// ## What's true of every saved plant

pub spec fn is_sound(plant: Plant) -> Bool {
  locks_are_on_off_switches(plant)
    and only_switches_are_off_or_stuck(plant)
    and jobs_are_on_conveyors(plant)
    and lock_owners_have_jobs(plant)
    and welds_are_real(plant)
}

pub fn locks_are_on_off_switches(plant: Plant) -> Bool {
  plant.circuit.locks.all(lock => is_off_switch(plant, lock.switch_id))
}

pub fn only_switches_are_off_or_stuck(plant: Plant) -> Bool {
  plant.circuit.off.all(id => kind_of(plant, id) == :switch)
    and plant.stuck.all((id, _) => kind_of(plant, id) == :switch)
}

// No path starts at a part that doesn't exist, so a job there would count as isolated.
pub fn jobs_are_on_conveyors(plant: Plant) -> Bool {
  plant.jobs.all((_, job) => kind_of(plant, job.conveyor_id) == :conveyor)
}

// A lock whose owner had no job could never come off.
pub fn lock_owners_have_jobs(plant: Plant) -> Bool {
  plant.circuit.locks.all(lock => plant.jobs.has(lock.owner_id))
}

// Only a switch that isn't stuck is welded, and nobody is shown a weld that isn't there.
pub fn welds_are_real(plant: Plant) -> Bool {
  plant.welded.all(id => kind_of(plant, id) == :switch and not plant.stuck.has(id))
    and plant.jobs.all((_, job) => job.found_welds.all(id => plant.welded.has(id)))
}

// ## What several rules go by

fn kind_of(plant: Plant, id: Int) -> Kind? { plant.circuit.layout.parts.get(id)?.kind }

fn is_off_switch(plant: Plant, id: Int) -> Bool {
  kind_of(plant, id) == :switch and plant.circuit.off.has(id)
}

fn as_welded(plant: Plant) -> Circuit { plant.circuit.with_welds(plant.welded) }

// Her reading and the welds that she has found can change with no step in her job.
fn stands_as_it_did(was: Plant, trainee_id: Str, job: Job) -> Bool {
  was.jobs.get(trainee_id) is some(earlier)
    and is_same_work(earlier, job)
    and job.stage == earlier.stage
}

fn is_same_work(earlier: Job, job: Job) -> Bool {
  job.conveyor_id == earlier.conveyor_id and job.repair == earlier.repair
}

// Every save withdraws the clearances that aren't safe, whoever makes it. Her stage gives the true
// reason.
fn is_rightly_withdrawn(plant: Plant, trainee_id: Str, job: Job) -> Bool {
  (job.stage is :withdrawn and not as_welded(plant).is_isolated(job.conveyor_id, trainee_id))
    or (job.stage is :shut_out and plant.is_closed)
}
