// Who may see and do what. Queries and mutations get their rows from these functions, and don't
// test the user themselves. Only an instructor's call has a `Staff`.
import calls
import server/backend { Staff, Tx, User }
import server/private_rows { Private }
import ../share/circuit { Circuit }
import ../share/floor { Floor }
import ./account
import ./plant { Job, Plant }
import ./records { Entry, Request, RequestKey, Warning }
import ./roles { Role }
import ./state { State }

// ## Instructors

// Every plant with its id, newest first.
pub fn all_plants(db: State, _instructor: Staff) -> List<(Text, Plant)> {
  db.plants.all().reversed().to_list()
}

// Any instructor may change any plant.
pub fn plant_to_run(db: State, _instructor: Staff, id: Str) -> Plant {
  db.plants.get(id) else fail calls.not_found("There's no such plant.")
}

pub fn instructors_floor(db: State, _instructor: Staff, plant: Plant) -> Floor {
  Floor {
    circuit: plant.circuit,
    stuck: plant.stuck.keys(),
    welded: plant.welded,
    names: owners_names(db, plant.circuit),
    turned_off_by: plant.turned_off_by,
    under_repair: plant.under_repair(),
  }
}

// ## Trainees

// The open plants where she has a job, newest first.
pub fn own_plants(db: State, user: User) -> List<(Text, Plant)> {
  db.plants.all()
    .reversed()
    .to_list()
    .filter(((_, plant)) => plant.jobs.has(user.id) and not plant.is_closed)
}

// The plant, if it's open and she has a job there.
pub spec fn workplace(db: State, user_id: Str, id: Str) -> Plant? {
  plant = try db.plants.row(id)
  if plant.jobs.has(user_id) and not plant.is_closed { plant } else { none }
}

// A stranger gets the same answer whether or not the plant exists.
pub fn plant_to_work_in(db: State, user_id: Str, id: Str) -> Plant {
  claim succeeds == (workplace(db, user_id, id) is not none)
  claim if succeeds {
    db.plants.row(id) is some(saved) and identical(saved, result)
  }

  if db.plants.get(id) is some(plant) and plant.jobs.has(user_id) {
    if plant.is_closed {
      fail calls.forbidden("Your instructor has closed that plant.")
    }

    return plant
  }

  fail calls.not_found("You have no job in that plant.")
}

pub fn trainees_floor(db: State, plant: Plant, trainee_id: Str, own_job: Job) -> Floor {
  Floor {
    circuit: plant.circuit,
    stuck: plant.known_stuck(),
    welded: own_job.found_welds,
    names: owners_names(db, plant.circuit),
    turned_off_by: plant.turns_of(trainee_id),
    under_repair: plant.under_repair(),
  }
}

// The plant as she knew it at that answer.
pub fn recorded_floor(db: State, record: Request) -> Floor {
  Floor {
    circuit: record.circuit,
    stuck: record.known_stuck,
    welded: record.found_welds,
    names: owners_names(db, record.circuit),
    turned_off_by: record.turned_off_by,
    under_repair: record.under_repair,
  }
}

fn owners_names(db: State, circuit: Circuit) -> Map<Text, Text> {
  Map.of(circuit.locks, lock => (lock.owner_id, account.name_of(db, lock.owner_id)))
}

// ## Records

fn is_instructor(user: User) -> Bool { user.role >= Role.instructor.rank() }

// This is the only way for a query to look inside a record.
pub fn read_record<T>(user: User, stored: Private<T>) -> read T? {
  from stored

  claim (result is not none) == (stored.owner == user.id or user.role > Role.trainee.rank())

  stored.read(private_rows.read_as(if is_instructor(user) { stored.owner } else { user.id }))
}

// The store's rules use this to check a record as it's added.
pub fn read_own_record<T>(tx: Tx, stored: Private<T>) -> read T? {
  from stored

  claim (result is not none) == (stored.owner == tx.user_id)

  stored.read(private_rows.read_as(tx.user_id))
}

pub fn requests_in(db: State, user: User, plant_id: Str) -> List<RequestKey> {
  if is_instructor(user) { return db.requests.all().under(plant_id).keys() }
  db.requests.all().under((plant_id, user.id)).keys()
}

pub fn request(db: State, user: User, key: RequestKey) -> Request {
  if db.requests.get(key) is some(stored) and read_record(user, stored) is some(found) {
    return found
  }

  fail calls.not_found("There's no such request.")
}

// The newest entries that this user may read, each with the id of the trainee it's about.
pub fn latest_entries(db: State, user: User, plant_id: Str, limit: Int) -> List<(Text, Entry)> {
  var entries = List<(Text, Entry)>()
  for row in db.log.all().under(plant_id).reversed() {
    if entries.size == limit { break }
    stored = row.value()
    if read_record(user, stored) is some(entry) { entries.push((stored.owner, entry)) }
  }

  entries
}

pub fn refusal_count(db: State, _instructor: Staff, plant_id: Str) -> Int {
  db.requests.count_by(it => it.refused_in_plant, plant_id)
}

// ## Warnings

// Her unanswered warnings, each with its plant's id. She needn't have a job there any more.
pub fn own_warnings(db: State, user: User) -> List<(Text, Warning)> {
  claim every found in result { db.warnings.has((found.0, user.id)) }
  claim every plant_id: Text {
    if db.warnings.row((plant_id, user.id))?.owner == user.id {
      any found in result { found.0 == plant_id }
    }
  }

  db.warnings.all_with_key(it => it.trainee, user.id).keys().filter_map(key => {
    stored = try db.warnings.get(key)
    some((key.0, copy try read_record(user, stored)))
  })
}

pub fn own_warning(db: State, tx: Tx, plant_id: Str) -> Warning? {
  stored = try db.warnings.get((plant_id, tx.user_id))
  try read_own_record(tx, stored)
}

// The unanswered warnings in a plant, each with its trainee's id.
pub fn warnings_in(db: State, instructor: Staff, plant_id: Str) -> List<(Text, Warning)> {
  db.warnings.all().under(plant_id).values().filter_map(stored => {
    some((stored.owner, copy try read_record(User.of_staff(instructor), stored)))
  })
}
