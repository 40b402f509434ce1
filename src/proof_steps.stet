// Steps toward the store's rules, which a reader can skip. They're said of plants alone, which is
// much quicker to prove than among the store's tables. Nothing calls the two lemmas, since their
// `about` lines tell the prover when to use them. Each rule has a claim to itself, worded as it is
// in store_rules.stet, because the prover loses its way in a spec function that bundles them.
import server/saved_state { Tx }
import ./clearance
import ./plant { Job, Plant }
import ./plant_rules
import ./records { Deed }
import ./state
import ./store_rules { is_by_instructor }
import ./welds

// ## A trainee's deeds

// What a trainee's deed does to a plant and its jobs, before it's saved.
pub spec fn is_own_deed(was: Plant, changed: Plant, user_id: Str, deed: Deed) -> Bool {
  opaque

  identical(changed.circuit.layout, was.circuit.layout)
    and identical(changed.name, was.name)
    and changed.is_closed == was.is_closed
    and (every id: Int { changed.stuck.has(id) == was.stuck.has(id) })
    and identical(changed.welded, was.welded)
    and plant_rules.turns_are_kept_truly(was, changed, user_id, deed)
    and (every id: Text { changed.jobs.has(id) == was.jobs.has(id) })
    and (if deed is :locked | :unlocked {
      changed.circuit.locks != was.circuit.locks
    } else {
      identical(changed.circuit.locks, was.circuit.locks)
    })
    and every id, job in changed.jobs {
      was.jobs.get(id) is some(earlier)
        and if id == user_id {
          is_own_step(changed, id, earlier, job, deed)
        } else {
          identical(job, earlier)
        }
    }
}

spec fn is_own_step(changed: Plant, id: Str, earlier: Job, job: Job, deed: Deed) -> Bool {
  may_ask = earlier.stage is :isolating | :refused | :withdrawn | :shut_out
  match deed {
    :locked | :unlocked => identical(job, Job { ..earlier, reading: none })
    :tested_live | :tested_dead => identical(job, Job {
      ..earlier,
      reading: if deed is :tested_live { :live } else { :dead },
    }) and (deed is :tested_live) == changed.true_circuit().has_power(job.conveyor_id)
    :refused => may_ask
      and identical(job, Job { ..earlier, stage: :refused, found_welds: job.found_welds })
      and welds.adds_locked_welds(changed.circuit, id, earlier.found_welds, job.found_welds)
    :cleared => may_ask
      and earlier.reading == :dead
      and identical(job, Job { ..earlier, stage: :cleared })
      and changed.true_circuit().is_isolated(job.conveyor_id, id)
    :handed_back | :repaired => earlier.stage is :cleared and identical(job, Job {
      ..earlier,
      stage: if deed is :repaired { :repaired } else { :isolating },
      reading: none,
    })
    else => identical(job, earlier)
  }
}

// The caller's deed turned `was` into `changed`, which was saved as `now`.
pub spec fn saves_own_deed(tx: Tx, was: Plant, changed: Plant, now: Plant, deed: Deed) -> Bool {
  opaque

  is_own_deed(was, changed, tx.user_id, deed) and clearance.only_withdraws(changed, now)
}

pub proof fn own_deed_keeps_rules(tx: Tx, was: Plant, changed: Plant, now: Plant, deed: Deed) {
  about saves_own_deed(tx, was, changed, now, deed)

  require saves_own_deed(tx, was, changed, now, deed)

  claim if was.jobs.has(tx.user_id) and not was.is_closed {
    plant_rules.is_open_to_trainee(was, now, tx.user_id)
  }

  claim plant_rules.turns_are_kept_truly(was, now, tx.user_id, deed)
  claim plant_rules.only_own_job_is_cleared(was, now, tx.user_id)
  claim plant_rules.clearances_are_not_dropped(was, now, tx.user_id)
  claim plant_rules.jobs_go_in_order(was, now, tx.user_id, is_by_instructor(tx))
  claim plant_rules.only_tested_work_is_cleared(was, now)
  claim plant_rules.readings_are_true(was, now, tx.user_id, deed)
  claim plant_rules.tests_last_until_they_lapse(was, now, tx.user_id, is_by_instructor(tx))
  claim plant_rules.welds_are_found_fairly(was, now, tx.user_id, deed)
  claim plant_rules.found_welds_stay_shown(was, now, is_by_instructor(tx))
  claim if plant_rules.has_new_answer(was, now, tx.user_id) { deed is :cleared | :refused }

  // Saving withdraws only the clearances that aren't safe, so her answer stands.
  claim if deed is :cleared | :refused {
    identical(now.jobs.get(tx.user_id), changed.jobs.get(tx.user_id))
  }

  unfold saves_own_deed(tx, was, changed, now, deed)
  unfold is_own_deed(was, changed, tx.user_id, deed)
}

// ## An instructor's changes

// What an instructor's change does to the jobs, before it's saved, if it gives none out and takes
// none back. A function claims this if it edits jobs along the way.
pub spec fn is_setup(was: Plant, changed: Plant) -> Bool {
  opaque

  identical(changed.circuit.locks, was.circuit.locks)
    and (every id: Text { changed.jobs.has(id) == was.jobs.has(id) })
    and every id, job in changed.jobs {
      was.jobs.get(id) is some(earlier) and follows_setup(was, changed, earlier, job)
    }
}

spec fn follows_setup(was: Plant, changed: Plant, earlier: Job, job: Job) -> Bool {
  is_shut_out = changed.is_closed and earlier.stage is :cleared and job.stage is :shut_out
  has_lapsed = is_shut_out or plant_rules.adds_a_cable(was, changed)
  job.conveyor_id == earlier.conveyor_id
    and job.repair == earlier.repair
    and (is_shut_out or job.stage == earlier.stage)
    and job.reading == (if has_lapsed { none } else { earlier.reading })
    and job.found_welds.all(weld => earlier.found_welds.has(weld))
    and earlier.found_welds.all(weld => job.found_welds.has(weld) or not changed.welded.has(weld))
}

// Such a change is fair whoever makes it, and whatever it logs.
pub proof fn setup_keeps_rules(was: Plant, changed: Plant, now: Plant) {
  about is_setup(was, changed), clearance.only_withdraws(changed, now)

  require is_setup(was, changed) and clearance.only_withdraws(changed, now)

  claim plant_rules.found_welds_stay_shown(was, now, is_instructor: true)
  claim every user_id: Text {
    plant_rules.jobs_go_in_order(was, now, user_id, is_instructor: true)
  }

  claim every user_id: Text {
    plant_rules.tests_last_until_they_lapse(was, now, user_id, is_instructor: true)
  }

  claim every user_id: Text {
    every deed: Deed? { plant_rules.readings_are_true(was, now, user_id, deed) }
  }

  claim every user_id: Text {
    every deed: Deed? { plant_rules.welds_are_found_fairly(was, now, user_id, deed) }
  }

  claim every user_id: Text {
    every trainee_id: Text {
      plant_rules.warning_owed(was, now, trainee_id, user_id)
        == state.new_warning(was, now, trainee_id)
    }
  }

  unfold is_setup(was, changed)
}
