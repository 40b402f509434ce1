// Testing for dead, asking for clearance, and handing it back.
import calls { Seen }
import server/backend { Tx }
import server/private_rows { Private }
import ../share/tracing
import ./access
import ./allowance
import ./clearance
import ./plant { Job, Plant, Reading }
import ./plant_rules
import ./proof_steps
import ./records { Deed, Request }
import ./state { State }
import ./store_rules

const reassigned = "You've been given a different conveyor. Look at it before you go on."
const unanswered = `You have a "Stop work" warning here. Press "I've stopped work" before you ask.`

// She names the conveyor that she's looking at, so that she can't take a reading to be of the wrong
// one. A warning doesn't stop her.
export mutation test_for_dead(
  edit db: State,
  edit tx: Tx,
  plant_id: Text,
  conveyor: Seen<Int>,
) -> Reading {
  spec her_id = old tx.user_id
  claim state.moves_no_switch(old db, db, except: none)
  claim succeeds
    == (access.workplace(old db, her_id, plant_id) is some(was)
      and was.jobs.get(her_id) is some(job)
      and job.conveyor_id == conveyor.value
      and job.stage is not :repaired
      and allowance.has_move_left(old db, old tx))

  // Her reply and the log have the true reading.
  claim if succeeds {
    (old db).plants.row(plant_id) is some(was)
      and (result is :live) == was.true_circuit().has_power(conveyor.value)
      and db.log.row((plant_id, (old db).log.count_under(plant_id))) is some(stored)
      and access.read_own_record(tx, stored)?.deed
        == if result is :live { :tested_live } else { :tested_dead }
  }

  // It takes the place of her earlier one, unless this save withdraws her clearance.
  claim if succeeds {
    db.plants.row(plant_id) is some(now)
      and now.jobs.get(her_id) is some(job)
      and (job.reading == result or (job.reading is none and job.stage is :withdrawn))
  }

  var plant = access.plant_to_work_in(db, tx.user_id, plant_id)
  conveyor_id = clearance.job_of(plant, tx.user_id).conveyor_id
  conveyor.check_unchanged(conveyor_id, message: reassigned)
  allowance.check_move_left(db, tx)
  reading = clearance.test_for_dead(edit plant, tx.user_id)
  deed: Deed = if reading is :dead { :tested_dead } else { :tested_live }
  db.save_deed(tx, plant_id, plant, deed, conveyor_id)
  reading
}

// Returns whether she's cleared. A refusal isn't a failure, since it has to be saved. She names the
// conveyor that she's looking at, so that she can't take a clearance to be for the wrong one.
export mutation ask(edit db: State, edit tx: Tx, plant_id: Text, conveyor: Seen<Int>) -> Bool {
  spec her_id = old tx.user_id
  spec key = (plant_id, her_id, (old db).requests.count_under((plant_id, her_id)) + 1)
  claim state.moves_no_switch(old db, db, except: none)
  claim succeeds
    == (access.workplace(old db, her_id, plant_id) is some(was)
      and was.jobs.get(her_id) is some(job)
      and job.conveyor_id == conveyor.value
      and job.stage is :isolating | :refused | :withdrawn | :shut_out
      and not (old db).warnings.has((plant_id, her_id))
      and allowance.has_request_left(old db, old tx))

  // Her reply, her job and the one new record all have the same answer, and it's the right one.
  claim if succeeds {
    (old db).plants.row(plant_id) is some(was)
      and result
        == (was.jobs.get(her_id)?.reading == :dead
          and was.true_circuit().is_isolated(conveyor.value, her_id))
      and db.plants.row(plant_id) is some(now)
      and now.jobs.get(her_id)?.stage == if result { :cleared } else { :refused }
  }

  claim if succeeds {
    db.requests.differs_only_at(old db.requests, key)
      and (old db).requests.row(key) is none
      and db.requests.row(key) is some(stored)
      and access.read_own_record(tx, stored) is some(record)
      and record.conveyor_id == conveyor.value
      and record.is_granted == result
      and record.reasons().is_empty() == result
      and db.plants.row(plant_id) is some(now)
      and now.jobs.get(her_id) is some(job)
      and identical(record.found_welds, job.found_welds)
  }

  // It's filed as her next, and has the plant as she found it.
  claim if succeeds { db.requests.count_under((plant_id, her_id)) == key.2 }
  claim if succeeds and db.requests.row(key) is some(stored) {
    store_rules.is_callers_request(old db, tx, key, stored)
  }

  // Asking changes only jobs, and only in that plant.
  claim if succeeds {
    db.plants.differs_only_at(old db.plants, plant_id)
      and (old db).plants.row(plant_id) is some(was)
      and db.plants.row(plant_id) is some(now)
      and identical(now, Plant { ..was, jobs: now.jobs })
  }

  if db.warnings.has((plant_id, tx.user_id)) { fail calls.invalid(unanswered) }
  var plant = access.plant_to_work_in(db, tx.user_id, plant_id)
  conveyor_id = clearance.job_of(plant, tx.user_id).conveyor_id
  conveyor.check_unchanged(conveyor_id, message: reassigned)
  allowance.check_request_left(db, tx)
  request = answer(edit plant, tx.user_id, tx.now)
  is_granted = request.is_granted

  number = db.requests.count_under((plant_id, tx.user_id)) + 1
  db.requests.insert((plant_id, tx.user_id, number), Private(tx.user_id, request))
  deed: Deed = if is_granted { :cleared } else { :refused }
  db.save_deed(tx, plant_id, plant, deed, conveyor_id)
  is_granted
}

// Decides her request, and returns its record.
fn answer(edit plant: Plant, trainee_id: Str, now: Moment) -> Request {
  claim identical(plant, Plant { ..old plant, jobs: plant.jobs })
  claim if plant_rules.is_sound(old plant) { plant_rules.is_sound(plant) }
  claim if succeeds { plant_rules.is_true_record(old plant, trainee_id, result) }
  claim if succeeds {
    proof_steps.is_own_deed(
      old plant,
      plant,
      trainee_id,
      if result.is_granted { :cleared } else { :refused },
    )
  }

  claim if succeeds {
    plant.jobs.get(trainee_id) is some(job) and identical(result.found_welds, job.found_welds)
  }

  claim if succeeds {
    result.at == now and result.reasons().is_empty() == result.is_granted
  }

  claim if succeeds {
    plant.jobs.get(trainee_id) is some(job)
      and not clearance.is_unsafe(plant.true_circuit(), trainee_id, job)
      and job.stage == if result.is_granted { :cleared } else { :refused }
  }

  under_repair = plant.under_repair()
  is_granted = clearance.decide(edit plant, trainee_id)
  Job { conveyor_id, reading, found_welds, .. } = clearance.job_of(plant, trainee_id)
  Request {
    at: now,
    conveyor_id,
    is_granted,
    live_sources: tracing.live_sources(plant.true_circuit(), conveyor_id, trainee_id),
    circuit: plant.circuit,
    known_stuck: plant.known_stuck(),
    found_welds,
    is_untested: reading != :dead,
    turned_off_by: plant.turns_of(trainee_id),
    under_repair,
  }
}

export mutation hand_back(
  edit db: State,
  edit tx: Tx,
  plant_id: Text,
  conveyor: Seen<Int>,
  is_repaired: Bool,
) {
  claim state.moves_no_switch(old db, db, except: none)
  claim succeeds
    == (access.workplace(old db, tx.user_id, plant_id) is some(was)
      and was.jobs.get(tx.user_id) is some(job)
      and job.conveyor_id == conveyor.value
      and job.stage is :cleared)
  claim if succeeds {
    db.plants.row(plant_id) is some(now)
      and now.jobs.get(tx.user_id)?.stage == if is_repaired { :repaired } else { :isolating }
  }

  var plant = access.plant_to_work_in(db, tx.user_id, plant_id)
  conveyor_id = clearance.job_of(plant, tx.user_id).conveyor_id
  conveyor.check_unchanged(conveyor_id, message: reassigned)
  clearance.hand_back(edit plant, tx.user_id, is_repaired)
  deed: Deed = if is_repaired { :repaired } else { :handed_back }
  db.save_deed(tx, plant_id, plant, deed, conveyor_id)
}
