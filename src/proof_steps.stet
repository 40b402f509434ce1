// Steps toward the store's rules. They're said of plants alone, which is much quicker to prove than
// among the store's tables.
import ./clearance
import ./plant { Job, Plant }
import ./plant_rules
import ./records { Deed }
import ./welds

// What a trainee's deed does to a plant and its jobs, before it's saved.
pub spec fn is_own_deed(was: Plant, changed: Plant, user_id: Str, deed: Deed) -> Bool {
  opaque

  identical(changed.circuit.layout, was.circuit.layout)
    and identical(changed.name, was.name)
    and changed.is_closed == was.is_closed
    and (every id: Int { changed.stuck.has(id) == was.stuck.has(id) })
    and identical(changed.welded, was.welded)
    and plant_rules.turns_are_kept_truly(was, changed, user_id, deed)
    and (every id: Text { changed.jobs.has(id) == was.jobs.has(id) })
    and (if deed is :locked | :unlocked {
      changed.circuit.locks != was.circuit.locks
    } else {
      identical(changed.circuit.locks, was.circuit.locks)
    })
    and every id, job in changed.jobs {
      was.jobs.get(id) is some(earlier)
        and if id == user_id {
          is_own_step(changed, id, earlier, job, deed)
        } else {
          identical(job, earlier)
        }
    }
}

spec fn is_own_step(changed: Plant, id: Str, earlier: Job, job: Job, deed: Deed) -> Bool {
  may_ask = earlier.stage is :isolating | :refused | :withdrawn | :shut_out
  match deed {
    :locked | :unlocked => identical(job, Job { ..earlier, reading: none })
    :tested_live | :tested_dead => identical(job, Job {
      ..earlier,
      reading: if deed is :tested_live { :live } else { :dead },
    }) and (deed is :tested_live) == changed.true_circuit().has_power(job.conveyor_id)
    :refused => may_ask
      and identical(job, Job { ..earlier, stage: :refused, found_welds: job.found_welds })
      and welds.adds_locked_welds(changed.circuit, id, earlier.found_welds, job.found_welds)
    :cleared => may_ask
      and earlier.reading == :dead
      and identical(job, Job { ..earlier, stage: :cleared })
      and changed.true_circuit().is_isolated(job.conveyor_id, id)
    :handed_back | :repaired => earlier.stage is :cleared and identical(job, Job {
      ..earlier,
      stage: if deed is :repaired { :repaired } else { :isolating },
      reading: none,
    })
    else => identical(job, earlier)
  }
}

pub proof fn own_deed_keeps_job_rules(
  was: Plant,
  changed: Plant,
  now: Plant,
  user_id: Str,
  is_instructor: Bool,
  deed: Deed,
) {
  require is_own_deed(was, changed, user_id, deed) and clearance.only_withdraws(changed, now)
  require every id: Text { now.jobs.has(id) == changed.jobs.has(id) }
  claim if was.jobs.has(user_id) and not was.is_closed {
    plant_rules.is_open_to_trainee(was, now, user_id)
  }

  claim plant_rules.turns_are_kept_truly(was, now, user_id, deed)
  claim plant_rules.only_own_job_is_cleared(was, now, user_id)
  claim plant_rules.clearances_are_not_dropped(was, now, user_id)
  claim plant_rules.jobs_go_in_order(was, now, user_id, is_instructor)
  claim plant_rules.only_tested_work_is_cleared(was, now)
  claim plant_rules.readings_are_true(was, now, user_id, deed)
  claim plant_rules.tests_last_until_they_lapse(was, now, user_id, is_instructor)
  claim plant_rules.welds_are_found_fairly(was, now, user_id, deed)
  claim plant_rules.found_welds_stay_shown(was, now, is_instructor)
  claim if plant_rules.has_new_answer(was, now, user_id) { deed is :cleared | :refused }

  unfold is_own_deed(was, changed, user_id, deed)
}
