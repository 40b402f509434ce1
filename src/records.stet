// What's kept for the debrief. A record is private to the trainee it's about, and the instructors.
import server/private_rows { Private }
import server/store
import ../share/circuit { Circuit }

// A request for clearance keeps the plant as it stood, so that it can be traced again later.
pub data Request {
  at: Moment,
  conveyor_id: Int,
  is_granted: Bool,
  live_sources: List<Int>,
  circuit: Circuit,
  known_stuck: List<Int>,
}

// The plant, the trainee, and which of her requests there it is, from 1.
pub type RequestKey = (Text, Text, Int)

pub data RequestIndexes { refused_in_plant: store.Index<Text> }

pub RequestIndexes is store.Indexes<RequestKey, Private<Request>> {
  fn add_keys(edit self, key: RequestKey, stored: Private<Request>) {
    if not stored.read_for_index(@refused_in_plant).is_granted { @refused_in_plant.add(key.0) }
  }
}

pub table Deed | label: Str {
  turned_off   | "Turned off"
  turned_on    | "Turned on"
  found_stuck  | "Found stuck"
  locked       | "Hung a lock on"
  unlocked     | "Removed a lock from"
  refused      | "Was refused clearance for"
  cleared      | "Was cleared for"
  withdrawn    | "Lost the clearance for"
  handed_back  | "Handed back"
  repaired     | "Repaired"
}

// One line in a plant's log. It keeps the name that the part had then.
pub data Entry { at: Moment, deed: Deed, part: Text }

pub fn Entry.new(at: Moment, deed: Deed, plant: Circuit, part_id: Int) -> Entry {
  Entry { at, deed, part: plant.layout.name_of(part_id) }
}
