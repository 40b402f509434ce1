// Looking back. An instructor sees everyone's records, and a trainee her own.
import fields
import server/backend { User }
import ../share/floor { Floor }
import ./access
import ./account
import ./records { Request, RequestKey }
import ./state { State }

pub data RequestRow {
  trainee_id: Text,
  number: Int,
  trainee: Text,
  at: Moment,
  conveyor: Text,
  is_granted: Bool,
  reasons: List<Text>,
  live_sources: Text,
}

pub RequestRow is fields.Fields

fn row_for(db: State, key: RequestKey, request: Request) -> RequestRow {
  (_, trainee_id, number) = key
  drawing = request.circuit.layout
  RequestRow {
    trainee_id,
    number,
    trainee: account.name_of(db, trainee_id),
    at: request.at,
    conveyor: drawing.name_of(request.conveyor_id),
    is_granted: request.is_granted,
    reasons: request.reasons(),
    live_sources: request.live_sources.map(id => drawing.name_of(id)).join(", "),
  }
}

export query requests(user: User, db: State, plant_id: Text) -> List<RequestRow> {
  access.requests_in(db, user, plant_id).map(key => row_for(db, key, access.request(db, user, key)))
}

// A request, with the plant as it stood when she asked.
pub data Replay { request: RequestRow, conveyor_id: Int, floor: Floor }

export query replay(
  user: User,
  db: State,
  plant_id: Text,
  trainee_id: Text,
  number: Int,
) -> Replay {
  key = (plant_id, trainee_id, number)
  request = access.request(db, user, key)
  floor = access.recorded_floor(db, request)
  Replay { request: row_for(db, key, request), conveyor_id: request.conveyor_id, floor }
}

// `position` counts from the newest row.
pub data LogRow {
  position: Int,
  at: Moment,
  trainee_id: Text,
  trainee: Text,
  deed: Text,
  part: Text,
}

pub LogRow is fields.Fields

pub data Activity { rows: List<LogRow>, has_older: Bool }

// The page asks again after every save, so it isn't sent all of a long log.
const shown_entries = 1_000

export query activity(user: User, db: State, plant_id: Text) -> Activity {
  var rows = List<LogRow>()
  for position, (trainee_id, entry) in access.latest_entries(
    db,
    user,
    plant_id,
    shown_entries + 1,
  ) {
    if position == shown_entries { return Activity { rows, has_older: true } }
    trainee = account.name_of(db, trainee_id)
    rows.push(LogRow {
      position,
      at: entry.at,
      trainee_id,
      trainee,
      deed: entry.deed.label,
      part: entry.part,
    })
  }

  Activity { rows, has_older: false }
}
