// How much a trainee may still add to the records today.
import calls
import server/backend { Tx }
import ./records { max_daily_moves, max_daily_requests, trainee_day }
import ./state { State }

pub fn has_request_left(db: State, tx: Tx) -> Bool {
  db.requests.count_by(it => it.asked, trainee_day(tx.user_id, tx.now)) < max_daily_requests
}

pub fn check_request_left(db: State, tx: Tx) {
  if not has_request_left(db, tx) {
    fail calls.invalid("You've asked {max_daily_requests} times today. Try again tomorrow.")
  }
}

pub fn has_move_left(db: State, tx: Tx) -> Bool {
  db.log.count_by(it => it.moves, trainee_day(tx.user_id, tx.now)) < max_daily_moves
}

pub fn check_move_left(db: State, tx: Tx) {
  if not has_move_left(db, tx) {
    limit = max_daily_moves.with_commas()
    fail calls.invalid("You've made {limit} turns, locks and tests today. Try again tomorrow.")
  }
}
