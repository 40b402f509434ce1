// A trainee's side of the app. A change goes by `tx.user_id`, which is who the rules judge.
import server/backend { Tx, User }
import ../share/floor { Floor }
import ./access
import ./account
import ./allowance
import ./clearance
import ./plant { Discovery, Job, Plant }
import ./records { Deed }
import ./state { State }
import ./store_rules
import ./switching { Turned }

pub data JobSummary {
  key plant_id: Text,
  plant_name: Text,
  conveyor: Text,
  job: Job,
  lock_count: Int,
}

// All that she's told of someone else's job. It leaves out whether they've been refused.
pub data Colleague { name: Text, conveyor: Text, is_working: Bool }

pub data JobView {
  plant_id: Text,
  plant_name: Text,
  trainee_id: Text,
  job: Job,
  floor: Floor,
  colleagues: List<Colleague>,
}

export query my_jobs(user: User, db: State) -> List<JobSummary> {
  access.own_plants(db, user).map(((plant_id, plant)) => {
    job = clearance.job_of(plant, user.id)
    JobSummary {
      plant_id,
      plant_name: plant.name,
      conveyor: plant.circuit.layout.name_of(job.conveyor_id),
      job,
      lock_count: plant.circuit.lock_count(user.id),
    }
  })
}

export query my_job(user: User, db: State, plant_id: Text) -> JobView {
  claim succeeds == (access.workplace(db, user.id, plant_id) is not none)
  claim if succeeds and db.plants.row(plant_id) is some(saved) {
    every id: Int {
      result.floor.stuck.has(id) == (saved.stuck.get(id) == :found)
    }
  }

  claim if succeeds and db.plants.row(plant_id) is some(saved) {
    saved.jobs.get(user.id) is some(own) and result.floor.welded == own.found_welds
  }

  // For her advice, she's sent just her own turns, and just the conveyors that someone is cleared
  // on.
  claim if succeeds and db.plants.row(plant_id) is some(saved) {
    identical(result.floor.turned_off_by, saved.turns_of(user.id))
      and identical(result.floor.under_repair, saved.under_repair())
  }

  plant = access.plant_to_work_in(db, user.id, plant_id)
  job = clearance.job_of(plant, user.id)
  JobView {
    plant_id,
    plant_name: plant.name,
    trainee_id: user.id,
    job,
    floor: access.trainees_floor(db, plant, user.id, job),
    colleagues: colleague_for_each_job(db, plant, user.id).filter_map(colleague => colleague),
  }
}

// This has none for her own job, and for one that's finished. Those holes keep it in step with
// `plant.jobs`, so that a proof in secrecy.stet can compare two of these job by job.
pub fn colleague_for_each_job(db: State, plant: Plant, trainee_id: Str) -> List<Colleague?> {
  plant.jobs.map((id, job) => {
    if id == trainee_id or job.stage is :repaired { return none }
    some(Colleague {
      name: account.name_of(db, id),
      conveyor: plant.circuit.layout.name_of(job.conveyor_id),
      is_working: job.stage is :cleared,
    })
  })
}

// A stuck switch is an answer and not a refusal, since finding one is saved for everyone to see.
export mutation turn(
  edit db: State,
  edit tx: Tx,
  plant_id: Text,
  switch_id: Int,
  is_on: Bool,
) -> Turned {
  claim succeeds
    == (access.workplace(old db, tx.user_id, plant_id) is some(was)
      and switching.can_try_turning(was, switch_id, is_on)
      and allowance.has_move_left(old db, old tx))
  claim if succeeds {
    db.plants.row(plant_id) is some(now)
      and (now.circuit.off.has(switch_id) == is_on) == (result is :stuck)
  }

  claim if succeeds and result is :moved and not is_on {
    db.plants.row(plant_id) is some(now) and now.turned_off_by.get(switch_id) == old tx.user_id
  }

  // She moves and finds only the switch that she tried.
  claim state.moves_no_switch(old db, db, except: (plant_id, switch_id))
  claim if succeeds {
    (old db).plants.row(plant_id) is some(was)
      and db.plants.row(plant_id) is some(now)
      and every id: Int {
        now.stuck.get(id)
          == if id == switch_id and result is :stuck {
            some(Discovery.found)
          } else {
            was.stuck.get(id)
          }
      }
  }

  // Each move is logged, and so is each try at a stuck switch.
  claim if succeeds
      and (old db).plants.row(plant_id) is some(was)
      and (result is :stuck or was.circuit.off.has(switch_id) == is_on) {
    store_rules.first_logged(old db, db, tx, plant_id) is some(entry)
      and entry.deed
        == (if result is :stuck { :found_stuck } else if is_on { :turned_on } else { :turned_off })
      and entry.part == was.circuit.layout.name_of(switch_id)
  }

  var plant = access.plant_to_work_in(db, tx.user_id, plant_id)
  allowance.check_move_left(db, tx)
  turned = switching.try_turning(edit plant, switch_id, is_on, tx.user_id)
  if turned is :already_there { return turned }
  deed: Deed = if turned is :stuck {
    :found_stuck
  } else if is_on {
    :turned_on
  } else {
    :turned_off
  }

  db.save_deed(tx, plant_id, plant, deed, switch_id)
  turned
}

export mutation hang_lock(edit db: State, edit tx: Tx, plant_id: Text, switch_id: Int) {
  claim state.moves_no_switch(old db, db, except: none)
  claim succeeds
    == (access.workplace(old db, tx.user_id, plant_id) is some(was)
      and switching.can_hang_lock(was, switch_id, tx.user_id)
      and allowance.has_move_left(old db, old tx))
  claim if succeeds {
    db.plants.row(plant_id) is some(now) and now.circuit.has_lock(switch_id, tx.user_id)
  }

  var plant = access.plant_to_work_in(db, tx.user_id, plant_id)
  allowance.check_move_left(db, tx)
  switching.hang_lock(edit plant, switch_id, tx.user_id, tx.now)
  db.save_deed(tx, plant_id, plant, :locked, switch_id)
}

export mutation remove_lock(edit db: State, edit tx: Tx, plant_id: Text, switch_id: Int) {
  claim state.moves_no_switch(old db, db, except: none)
  claim succeeds
    == (access.workplace(old db, tx.user_id, plant_id) is some(was)
      and switching.can_remove_lock(was, switch_id, tx.user_id))
  claim if succeeds {
    db.plants.row(plant_id) is some(now) and not now.circuit.has_lock(switch_id, tx.user_id)
  }

  // No lock is stranded: while its plant is open, only her own clearance keeps her from removing
  // it.
  claim if (old db).is_valid()
      and (old db).plants.row(plant_id) is some(was)
      and was.circuit.has_lock(switch_id, tx.user_id) {
    succeeds or was.is_closed or was.jobs.get(tx.user_id)?.stage == :cleared
  }

  var plant = access.plant_to_work_in(db, tx.user_id, plant_id)
  switching.remove_lock(edit plant, switch_id, tx.user_id)
  db.save_deed(tx, plant_id, plant, :unlocked, switch_id)
}
