// One practice plant, as it's saved.
import ../share/circuit { Circuit }

pub type PlantName = Text
  where not it.is_blank() and it.char_count() <= 60, "Enter a name of up to 60 characters."

// Trainees aren't told that a switch is stuck until one of them has tried to turn it.
pub type Fault = hidden | found

pub data Plant {
  name: PlantName,
  circuit: Circuit = Circuit {},
  stuck: Map<Int, Fault> = Map(),  // by switch
}
