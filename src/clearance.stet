// A job's life: it's given out, tested, cleared or refused, and finished.
import calls
import ../share/circuit { Circuit }
import ./plant { Job, Plant, Reading, Repair, Stage }
import ./plant_rules { is_sound }
import ./proof_steps
import ./welds

pub fn job_of(plant: Plant, trainee_id: Str) -> Job {
  plant.jobs.get(trainee_id) else fail calls.not_found("That job has been taken back.")
}

// A trainee has one job in a plant at a time, so this replaces any other. Her locks stay.
pub fn assign(edit plant: Plant, trainee_ids: [Text], conveyor_id: Int, repair: Repair) {
  claim every id, job in plant.jobs {
    if succeeds and trainee_ids.has(id) {
      identical(job, Job { conveyor_id, repair })
    } else {
      (old plant).jobs.get(id) is some(was) and identical(job, was)
    }
  }

  claim every id, job in old plant.jobs { job.stage is not :cleared or plant.jobs.get(id) == job }
  claim if is_sound(old plant) { is_sound(plant) }

  if not plant.circuit.layout.has_kind(conveyor_id, :conveyor) {
    fail calls.invalid("That conveyor is no longer in the plant.")
  }

  if trainee_ids.any(id => plant.jobs.get(id)?.stage == :cleared) {
    fail calls.invalid("Someone you chose is at work here. Wait until they've finished.")
  }

  for id in trainee_ids { plant.jobs[id] = Job { conveyor_id, repair } }
}

pub fn take_back(edit plant: Plant, trainee_id: Str) {
  claim if is_sound(old plant) { is_sound(plant) }

  // Without a job she couldn't come back for her locks, and nobody else may remove them.
  if plant.circuit.locks.any(lock => lock.owner_id == trainee_id) {
    fail calls.invalid("They still have locks in this plant, which only they can remove.")
  }

  // If no source is wired to her conveyor, she's cleared with no lock.
  if plant.jobs.get(trainee_id)?.stage == :cleared {
    fail calls.invalid("They're cleared to work. Wait until they've finished.")
  }

  _ = plant.jobs.swap_remove(trainee_id)
}

// The reading is of the true power, so it's the one thing that can hint at a weld.
pub fn test_for_dead(edit plant: Plant, trainee_id: Str) -> Reading {
  claim if is_sound(old plant) { is_sound(plant) }
  claim if succeeds {
    proof_steps.is_own_deed(
      old plant,
      plant,
      trainee_id,
      if result is :dead { :tested_dead } else { :tested_live },
    )
  }

  var job = job_of(plant, trainee_id)
  if job.stage is :repaired { fail calls.invalid("You've already finished this repair.") }

  reading: Reading = if plant.true_circuit().has_power(job.conveyor_id) { :live } else { :dead }
  job.reading = reading
  plant.jobs[trainee_id] = job
  reading
}

// Answers a request for clearance, and returns whether it's granted.
pub fn decide(edit plant: Plant, trainee_id: Str) -> Bool {
  claim if is_sound(old plant) { is_sound(plant) }
  claim identical(plant, Plant { ..old plant, jobs: plant.jobs })
  claim succeeds
    == ((old plant).jobs.get(trainee_id) is some(asked)
      and asked.stage is :isolating | :refused | :withdrawn | :shut_out)
  claim if succeeds {
    (old plant).jobs.get(trainee_id) is some(asked)
      and result
        == (asked.reading == :dead
          and (old plant).true_circuit().is_isolated(asked.conveyor_id, trainee_id))
      and plant.jobs.get(trainee_id)?.stage == if result { :cleared } else { :refused }
  }

  // Only a refusal finds a weld, and only for her.
  claim every id: Text { plant.jobs.has(id) == (old plant).jobs.has(id) }
  claim every id, job in plant.jobs {
    (old plant).jobs.get(id) is some(was)
      and job.conveyor_id == was.conveyor_id
      and job.repair == was.repair
      and job.reading == was.reading
      and (id == trainee_id or identical(job, was))
      and if succeeds and id == trainee_id and not result {
        welds.adds_locked_welds(plant.circuit, id, was.found_welds, job.found_welds)
      } else {
        identical(job.found_welds, was.found_welds)
      }
  }

  var job = job_of(plant, trainee_id)
  if job.stage is :cleared { fail calls.invalid("You're already cleared to work.") }
  if job.stage is :repaired { fail calls.invalid("You've already finished this repair.") }

  // "Dead" alone isn't enough, since another crew may be holding the power off.
  is_granted =
    job.reading == :dead and plant.true_circuit().is_isolated(job.conveyor_id, trainee_id)
  job.stage = if is_granted { :cleared } else { :refused }
  if not is_granted {
    job.found_welds = welds.found_by(plant.circuit, plant.welded, trainee_id, job)
  }

  plant.jobs[trainee_id] = job
  is_granted
}

// However a clearance ends, she has to test again before the next.
fn end_clearance(edit job: Job, stage: Stage) {
  job.stage = stage
  job.lapse_test()
}

// She ends her own clearance, whether or not the repair is done.
pub fn hand_back(edit plant: Plant, trainee_id: Str, is_repaired: Bool) {
  claim if is_sound(old plant) { is_sound(plant) }
  claim if succeeds {
    proof_steps.is_own_deed(
      old plant,
      plant,
      trainee_id,
      if is_repaired { :repaired } else { :handed_back },
    )
  }

  var job = job_of(plant, trainee_id)
  if job.stage is not :cleared {
    fail calls.invalid("You aren't cleared to work on this conveyor.")
  }

  end_clearance(edit job, if is_repaired { :repaired } else { :isolating })
  plant.jobs[trainee_id] = job
}

// Trainees can't see a closed plant, so nobody may go on working in one. Their locks stay.
pub fn close(edit plant: Plant) {
  claim identical(plant, Plant { ..old plant, jobs: plant.jobs, is_closed: true })
  claim if is_sound(old plant) { is_sound(plant) }
  claim proof_steps.is_setup(old plant, plant)
  claim every id: Text { plant.jobs.has(id) == (old plant).jobs.has(id) }
  claim every id, job in plant.jobs {
    (old plant).jobs.get(id) is some(was)
      and identical(
        job,
        if was.stage is :cleared { Job { ..was, stage: :shut_out, reading: none } } else { was },
      )
  }

  plant.is_closed = true
  for _, edit job in plant.jobs {
    if job.stage is :cleared { end_clearance(edit job, :shut_out) }
  }
}

// A new cable can open a path to a conveyor that someone is working on.
pub fn withdraw_unsafe(edit plant: Plant) {
  claim identical(plant, Plant { ..old plant, jobs: plant.jobs })
  claim plant_rules.cleared_work_is_isolated(plant)
  claim if is_sound(old plant) { is_sound(plant) }
  claim only_withdraws(old plant, plant)

  circuit = plant.true_circuit()
  for trainee_id, edit job in plant.jobs {
    invariant every id, other in plant.jobs {
      (old plant).jobs.get(id) is some(was)
        and if _rest.has(id) {
          identical(other, was)
        } else {
          is_withdrawn_if_unsafe(old plant, id, was, other)
        }
    }

    if is_unsafe(circuit, trainee_id, job) {
      job.found_welds = welds.found_by(plant.circuit, plant.welded, trainee_id, job)
      end_clearance(edit job, :withdrawn)
    }
  }
}

pub spec fn only_withdraws(before: Plant, after: Plant) -> Bool {
  identical(after, Plant { ..before, jobs: after.jobs })
    and (every id: Text { after.jobs.has(id) == before.jobs.has(id) })
    and every id, job in after.jobs {
      before.jobs.get(id) is some(was) and is_withdrawn_if_unsafe(before, id, was, job)
    }
}

spec fn is_withdrawn_if_unsafe(plant: Plant, trainee_id: Str, was: Job, job: Job) -> Bool {
  if not is_unsafe(plant.true_circuit(), trainee_id, was) { return identical(job, was) }
  identical(job, Job { ..was, stage: :withdrawn, reading: none, found_welds: job.found_welds })
    and welds.adds_locked_welds(plant.circuit, trainee_id, was.found_welds, job.found_welds)
}

pub fn is_unsafe(circuit: Circuit, trainee_id: Str, job: Job) -> Bool {
  job.stage is :cleared and not circuit.is_isolated(job.conveyor_id, trainee_id)
}
