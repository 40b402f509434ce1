// Asking for clearance, handing it back, and looking back at what was asked.
import calls { Seen }
import server/backend { Tx }
import server/private_rows { Private }
import ../share/tracing
import ./access
import ./clearance
import ./records { Deed, Entry, Request }
import ./state { State }

const reassigned = "You've been given a different conveyor. Look at it before you go on."

// Returns whether she's cleared. A refusal isn't a failure, since it has to be saved. She names the
// conveyor that she's looking at, so that she can't take a clearance to be for the wrong one.
export mutation ask(edit db: State, edit tx: Tx, plant_id: Text, conveyor: Seen<Int>) -> Bool {
  var plant = access.plant_to_work_in(db, tx.user_id, plant_id)
  conveyor_id = clearance.job_of(plant, tx.user_id).conveyor_id
  conveyor.check_unchanged(conveyor_id, message: reassigned)
  is_granted = clearance.decide(edit plant, tx.user_id)

  request = Request {
    at: tx.now,
    conveyor_id,
    is_granted,
    live_sources: tracing.live_routes(plant.circuit, conveyor_id, tx.user_id).map(it => it[0]),
    circuit: plant.circuit,
    known_stuck: plant.known_stuck(),
  }

  number = db.requests.count_under((plant_id, tx.user_id)) + 1
  db.requests.insert((plant_id, tx.user_id, number), Private(tx.user_id, request))
  deed: Deed = if is_granted { :cleared } else { :refused }
  db.add_to_log(plant_id, tx.user_id, Entry(tx.now, deed, plant.circuit, conveyor_id))
  db.save(plant_id, plant)
  is_granted
}

export mutation hand_back(
  edit db: State,
  edit tx: Tx,
  plant_id: Text,
  conveyor: Seen<Int>,
  is_repaired: Bool,
) {
  var plant = access.plant_to_work_in(db, tx.user_id, plant_id)
  conveyor_id = clearance.job_of(plant, tx.user_id).conveyor_id
  conveyor.check_unchanged(conveyor_id, message: reassigned)
  clearance.hand_back(edit plant, tx.user_id, is_repaired)
  deed: Deed = if is_repaired { :repaired } else { :handed_back }
  db.add_to_log(plant_id, tx.user_id, Entry(tx.now, deed, plant.circuit, conveyor_id))
  db.save(plant_id, plant)
}
