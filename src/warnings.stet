// A trainee's "Stop work" warnings. `State.save` gives them, and only she can answer one.
import server/backend { Tx, User }
import ./access
import ./plant { Reason }
import ./records { Entry }
import ./state { State }

// `request_number` is of the request that had cleared her, and tells this warning from a later one.
pub data OwnWarning {
  key plant_id: Text,
  request_number: Int,
  plant: Text,
  conveyor: Text,
  reason: Reason,
}

// Every screen asks for these, so a visitor isn't refused, but gets none in place of a list.
export query mine(user: User?, db: State) -> List<OwnWarning>? by anyone {
  // She's sent each of her own warnings, and no other.
  claim if user is some(her) {
    succeeds
      and result is some(sent)
      and (every own in sent { db.warnings.has((own.plant_id, her.id)) })
      and every plant_id: Text {
        if db.warnings.row((plant_id, her.id))?.owner == her.id {
          any own in sent { own.plant_id == plant_id }
        }
      }
  }

  trainee = try user
  access.own_warnings(db, trainee).map(((plant_id, warning)) => {
    request_number = last_request(db, plant_id, trainee.id)
    OwnWarning {
      plant_id,
      request_number,
      plant: warning.plant,
      conveyor: warning.conveyor,
      reason: warning.reason,
    }
  })
}

// She has pressed "I've stopped work". If she has already answered this warning, as on another
// device, nothing happens.
export mutation answer(edit db: State, edit tx: Tx, plant_id: Text, request_number: Int) {
  spec key = (plant_id, old tx.user_id)
  spec next_entry = (plant_id, (old db).log.count_under(plant_id))

  // It's never refused, and leaves every job, lock and switch as it was.
  claim succeeds and identical(db, State { ..old db, warnings: db.warnings, log: db.log })
  claim db.warnings.differs_only_at(old db.warnings, key)
  claim if (old db).warnings.row(key)?.owner == old tx.user_id {
    db.warnings.has(key) == (request_number != last_request(old db, plant_id, tx.user_id))
  }

  // It's logged once, and only if it ends a warning.
  claim if db.warnings.has(key) == (old db).warnings.has(key) {
    identical(db.log, old db.log)
  } else {
    db.log.differs_only_at(old db.log, next_entry)
      and db.log.row(next_entry) is some(stored)
      and access.read_own_record(tx, stored)?.deed == :stopped_work
  }

  warning = access.own_warning(db, tx, plant_id) else return
  if request_number != last_request(db, plant_id, tx.user_id) { return }
  db.warnings.remove((plant_id, tx.user_id))
  entry = Entry { at: tx.now, deed: :stopped_work, part: warning.conveyor }
  db.add_to_log(plant_id, tx.user_id, entry)
}

// No request of hers is recorded while she has a warning, so this stays the same until she answers.
fn last_request(db: State, plant_id: Str, trainee_id: Str) -> Int {
  db.requests.count_under((plant_id, trainee_id))
}
