// Running an exercise: an instructor gives out jobs, and sets up the switches.
import calls { Seen }
import server/backend { Now, Staff }
import ../share/floor { Floor }
import ./access
import ./account
import ./clearance
import ./plant { Job, Plant, Repair }
import ./state { State }
import ./switching

pub data CrewMember { key id: Text, name: Text, job: Job, lock_count: Int, can_be_isolated: Bool }

pub fn crew_of(db: State, plant: Plant, floor: Floor) -> List<CrewMember> {
  var crew = plant.jobs.map((id, job) => CrewMember {
    id,
    name: account.name_of(db, id),
    job,
    lock_count: plant.circuit.lock_count(id),
    can_be_isolated: floor.can_be_isolated(job.conveyor_id),
  })

  crew.sort_by(member => member.name[..])
  crew
}

export mutation assign(
  staff: Staff,
  edit db: State,
  now: Now,
  plant_id: Text,
  trainee_ids: List<Text>,
  conveyor_id: Int,
  repair: Repair,
) {
  var plant = access.plant_to_run(db, staff, plant_id)
  if trainee_ids.is_empty() or not trainee_ids.all(id => db.names.has(id)) {
    fail calls.invalid("Choose who is to do the job.", field: "trainee_ids")
  }

  clearance.assign(edit plant, trainee_ids, conveyor_id, repair)
  db.save(plant_id, plant, now)
}

export mutation take_back(
  staff: Staff,
  edit db: State,
  now: Now,
  plant_id: Text,
  trainee_id: Text,
  seen: Seen<Job>,
) {
  var plant = access.plant_to_run(db, staff, plant_id)
  seen.check_unchanged(clearance.job_of(plant, trainee_id))
  clearance.take_back(edit plant, trainee_id)
  db.save(plant_id, plant, now)
}

export mutation turn(
  staff: Staff,
  edit db: State,
  now: Now,
  plant_id: Text,
  switch_id: Int,
  is_on: Bool,
) {
  var plant = access.plant_to_run(db, staff, plant_id)
  if switching.turn(edit plant, switch_id, is_on) is :stuck {
    fail calls.invalid("That switch is stuck. Free it first.")
  }

  db.save(plant_id, plant, now)
}

export mutation set_stuck(
  staff: Staff,
  edit db: State,
  now: Now,
  plant_id: Text,
  switch_id: Int,
  is_stuck: Bool,
) {
  var plant = access.plant_to_run(db, staff, plant_id)
  switching.set_stuck(edit plant, switch_id, is_stuck)
  db.save(plant_id, plant, now)
}

export mutation set_welded(
  staff: Staff,
  edit db: State,
  now: Now,
  plant_id: Text,
  switch_id: Int,
  is_welded: Bool,
) {
  var plant = access.plant_to_run(db, staff, plant_id)
  switching.set_welded(edit plant, switch_id, is_welded)
  db.save(plant_id, plant, now)
}
