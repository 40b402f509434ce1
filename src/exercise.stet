// Running an exercise: an instructor gives out jobs, and sets up the switches.
import calls { Seen }
import server/backend { Now, Staff }
import ../share/paths
import ./access
import ./account
import ./clearance
import ./plant { Job, Plant, Repair }
import ./state { State }
import ./switching

pub data CrewMember { key id: Text, name: Text, job: Job, lock_count: Int, can_be_isolated: Bool }

pub fn crew_of(db: State, plant: Plant) -> List<CrewMember> {
  var crew = plant.jobs.map((id, job) => CrewMember {
    id,
    name: account.name_of(db, id),
    job,
    lock_count: plant.circuit.locks.count(lock => lock.owner_id == id),
    can_be_isolated: can_be_isolated(plant, job.conveyor_id),
  })

  crew.sort_by(member => member.name[..])
  crew
}

// Whether it would do to lock off every switch that isn't welded or stuck on.
fn can_be_isolated(plant: Plant, conveyor_id: Int) -> Bool {
  drawing = plant.circuit.layout
  lockable = drawing.ids_of(:switch).filter(id => {
    not plant.welded.has(id) and (plant.circuit.off.has(id) or not plant.stuck.has(id))
  })

  not paths.search(drawing.cables, [conveyor_id], lockable).any((id, _) => drawing.is_source(id))
}

export mutation assign(
  staff: Staff,
  edit db: State,
  now: Now,
  plant_id: Text,
  trainee_ids: List<Text>,
  conveyor_id: Int,
  repair: Repair,
) {
  var plant = access.plant_to_run(db, staff, plant_id)
  if trainee_ids.is_empty() or not trainee_ids.all(id => db.names.has(id)) {
    fail calls.invalid("Choose who is to do the job.", field: "trainee_ids")
  }

  clearance.assign(edit plant, trainee_ids, conveyor_id, repair)
  db.save(plant_id, plant, now)
}

export mutation take_back(
  staff: Staff,
  edit db: State,
  now: Now,
  plant_id: Text,
  trainee_id: Text,
  seen: Seen<Job>,
) {
  var plant = access.plant_to_run(db, staff, plant_id)
  seen.check_unchanged(clearance.job_of(plant, trainee_id))
  clearance.take_back(edit plant, trainee_id)
  db.save(plant_id, plant, now)
}

export mutation turn(
  staff: Staff,
  edit db: State,
  now: Now,
  plant_id: Text,
  switch_id: Int,
  is_on: Bool,
) {
  var plant = access.plant_to_run(db, staff, plant_id)
  if switching.turn(edit plant, switch_id, is_on) is :stuck {
    fail calls.invalid("That switch is stuck. Free it first.")
  }

  db.save(plant_id, plant, now)
}

export mutation set_stuck(
  staff: Staff,
  edit db: State,
  now: Now,
  plant_id: Text,
  switch_id: Int,
  is_stuck: Bool,
) {
  var plant = access.plant_to_run(db, staff, plant_id)
  switching.set_stuck(edit plant, switch_id, is_stuck)
  db.save(plant_id, plant, now)
}

export mutation set_welded(
  staff: Staff,
  edit db: State,
  now: Now,
  plant_id: Text,
  switch_id: Int,
  is_welded: Bool,
) {
  var plant = access.plant_to_run(db, staff, plant_id)
  switching.set_welded(edit plant, switch_id, is_welded)
  db.save(plant_id, plant, now)
}
