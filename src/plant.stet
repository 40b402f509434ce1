// One practice plant, as it's saved.
import ../share/circuit { Circuit }

pub type PlantName = Text
  where not it.is_blank() and it.char_count() <= 60, "Enter a name of up to 60 characters."

// Trainees aren't told that a switch is stuck until one of them has tried to turn it.
pub type Discovery = hidden | found

pub type Repair = Text where it.char_count() <= 120, "Describe the repair in up to 120 characters."

// After a refusal, or a clearance that has been withdrawn, the trainee is isolating again. Her job
// is `withdrawn` if a path opened, and `shut_out` if the plant was closed.
pub type Stage = isolating | refused | cleared | withdrawn | repaired | shut_out

// Why a clearance was withdrawn.
pub type Reason = rewired | closed

pub table Stage.withdrawal(self) -> Reason? {
  :withdrawn => :rewired
  :shut_out  => :closed
  else       => none
}

// What a test for dead says of her conveyor.
pub table Reading | label: Str {
  live            | "Live"
  dead            | "Dead"
}

// This is sent whole to its own trainee, and to no other.
pub data Job {
  conveyor_id: Int,
  repair: Repair,
  stage: Stage = :isolating,
  reading: Reading? = none,     // of her latest test, until that lapses
  found_welds: List<Int> = [],  // the welded switches that she has found on this job
}

// A test holds only for the locks and the cables that there were then, and for one clearance.
pub fn Job.lapse_test(edit self) { @reading = none }

pub data Plant {
  name: PlantName,
  circuit: Circuit = Circuit {},
  stuck: Map<Int, Discovery> = Map(),  // by switch
  jobs: Map<Text, Job> = Map(),        // by trainee
  is_closed: Bool = false,             // to trainees
  welded: List<Int> = [],              // the switches that always pass power

  // By switch, the trainee who turned it off from her job's screen, until it next moves.
  turned_off_by: Map<Int, Text> = Map(),
}

// Where the power can really go. Clearances and withdrawals are decided on this.
pub fn Plant.true_circuit(self) -> Circuit { @circuit.with_welds(@welded) }

// The stuck switches that trainees have found.
pub fn Plant.known_stuck(self) -> List<Int> {
  claim result.all(id => @stuck.get(id) == :found)
  claim every id, discovery in @stuck { discovery is :hidden or result.has(id) }
  claim result.strictly_sorted((a, b) => a < b)

  // They're sorted, since a Map's order would hint at the hidden ones.
  @stuck.filter((_, discovery) => discovery is :found).keys().sorted()
}

// What another trainee has turned is as private as her log, so each is told only of her own turns.
pub fn Plant.turns_of(self, trainee_id: Str) -> Map<Int, Text> {
  claim every id: Int {
    result.get(id)
      == if @turned_off_by.get(id) == trainee_id { @turned_off_by.get(id) } else { none }
  }

  @turned_off_by.filter((_, turner_id) => turner_id == trainee_id)
}

// The conveyors on which someone is cleared.
pub fn Plant.under_repair(self) -> List<Int> {
  claim every _, job in @jobs { job.stage is not :cleared or result.has(job.conveyor_id) }
  claim every id in result {
    any _, job in @jobs { job.stage is :cleared and job.conveyor_id == id }
  }

  @cleared_conveyors().filter_map(id => id)
}

// For each job, its conveyor if it's cleared. A proof in secrecy.stet compares these job by job.
pub fn Plant.cleared_conveyors(self) -> List<Int?> {
  @jobs.map((_, job) => if job.stage is :cleared { some(job.conveyor_id) } else { none })
}
