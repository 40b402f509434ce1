// What's kept for the debrief. A record is private to the trainee it's about, and the instructors.
import time
import server/private_rows { Private }
import server/store
import ../share/circuit { Circuit }
import ../share/refusal
import ./plant { Reason }

// Records are never removed, so these keep one account from filling the server. Nobody who works by
// hand comes near them.
pub const max_daily_requests = 500
pub const max_daily_moves = 5_000

// A trainee's id, and a day in UTC.
pub type TraineeDay = (Text, time.Date)

pub fn trainee_day(trainee_id: Str, at: Moment) -> TraineeDay { (Text(trainee_id), time.date(at)) }

// A request for clearance keeps the plant as it stood, so that it can be traced again later.
pub data Request {
  at: Moment,
  conveyor_id: Int,
  is_granted: Bool,
  live_sources: List<Int>,
  circuit: Circuit,
  known_stuck: List<Int>,
  found_welds: List<Int> = [],

  // Whether she lacked a "Dead" that hadn't lapsed. Nobody did before there were tests.
  is_untested: Bool = false,

  // For its advice: her own turns, and the conveyors on which others were cleared. An older request
  // has neither, so its advice is what it always was.
  turned_off_by: Map<Int, Text> = Map(),
  under_repair: List<Int> = [],
}

// Why she was refused, which is nothing if she was cleared.
pub fn Request.reasons(self) -> List<Text> {
  var reasons = List<Text>()
  if not @live_sources.is_empty() { reasons.push(refusal.path_is_live) }
  if @is_untested { reasons.push(refusal.not_tested_dead) }
  reasons
}

// The plant, the trainee, and which of her requests there it is, from 1.
pub type RequestKey = (Text, Text, Int)

pub data RequestIndexes { refused_in_plant: store.Index<Text>, asked: store.Index<TraineeDay> }

pub RequestIndexes is store.Indexes<RequestKey, Private<Request>> {
  fn add_keys(edit self, key: RequestKey, stored: Private<Request>) {
    if not stored.read_for_index(@refused_in_plant).is_granted { @refused_in_plant.add(key.0) }
    @asked.add(trainee_day(stored.owner, stored.read_for_index(@asked).at))
  }
}

// A deed that isn't a move either answers a request, or ends a lock, a clearance or a warning. So
// there can't be many more of those than of moves and requests, and letting go never has to be
// refused.
pub table Deed | label: Str                  | is_move: Bool {
  turned_off   | "Turned off"                | true
  turned_on    | "Turned on"                 | true
  found_stuck  | "Found stuck"               | true
  locked       | "Hung a lock on"            | true
  unlocked     | "Removed a lock from"       | false
  refused      | "Was refused clearance for" | false
  cleared      | "Was cleared for"           | false
  withdrawn    | "Lost the clearance for"    | false
  handed_back  | "Handed back"               | false
  repaired     | "Repaired"                  | false
  stopped_work | "Stopped work on"           | false
  tested_live  | `Test read "Live" on`       | true
  tested_dead  | `Test read "Dead" on`       | true
}

// One line in a plant's log. It keeps the name that the part had then.
pub data Entry { at: Moment, deed: Deed, part: Text }

pub fn Entry.new(at: Moment, deed: Deed, plant: Circuit, part_id: Int) -> Entry {
  Entry { at, deed, part: plant.layout.name_of(part_id) }
}

pub data LogIndexes { moves: store.Index<TraineeDay> }

pub LogIndexes is store.Indexes<(Text, Int), Private<Entry>> {
  fn add_keys(edit self, _key: (Text, Int), stored: Private<Entry>) {
    if stored.read_for_index(@moves).deed.is_move {
      @moves.add(trainee_day(stored.owner, stored.read_for_index(@moves).at))
    }
  }
}

// A "Stop work" that its trainee hasn't answered. It's kept apart from her job, which it outlasts,
// and has the names that the plant and the conveyor had then.
pub data Warning { plant: Text, conveyor: Text, reason: Reason }

// The plant and the trainee. She can't be cleared there until she has answered, so one is enough.
pub type WarningKey = (Text, Text)

pub data WarningIndexes { trainee: store.Index<Text> }

pub WarningIndexes is store.Indexes<WarningKey, Private<Warning>> {
  fn add_keys(edit self, key: WarningKey, _stored: Private<Warning>) { @trainee.add(key.1) }
}
