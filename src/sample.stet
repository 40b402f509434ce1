// A quarry to start with. Its traps are the feeds that are off to begin with, and so look safe.
import ../share/layout { Kind, Part, Spot }
import ./plant { Plant }
import ./switching
import ./wiring

pub table QuarryPart | label: Str         | kind: Kind | column: Int | row: Int {
  grid               | "Grid supply"      | :mains     | 0           | 1
  main_breaker       | "Main breaker"     | :switch    | 1           | 1
  bus_a              | "Bus A"            | :panel     | 2           | 1
  feeder_1           | "Feeder 1"         | :switch    | 3           | 0
  crusher_isolator   | "Crusher isolator" | :switch    | 4           | 0
  crusher_belt       | "Crusher belt"     | :conveyor  | 5           | 0
  feeder_2           | "Feeder 2"         | :switch    | 3           | 1
  screen_panel       | "Screen panel"     | :panel     | 4           | 1
  screen_belt        | "Screen belt"      | :conveyor  | 5           | 1
  return_belt        | "Return belt"      | :conveyor  | 5           | 2
  bus_tie            | "Bus tie"          | :switch    | 2           | 2
  changeover         | "Changeover"       | :switch    | 4           | 2
  generator          | "Generator"        | :backup    | 0           | 3
  standby_breaker    | "Standby breaker"  | :switch    | 1           | 3
  bus_b              | "Bus B"            | :panel     | 2           | 3
  feeder_3           | "Feeder 3"         | :switch    | 3           | 3
  yard_panel         | "Yard panel"       | :panel     | 4           | 3
  stacker_belt       | "Stacker belt"     | :conveyor  | 5           | 3
  feeder_4           | "Feeder 4"         | :switch    | 2           | 4
  loadout_belt       | "Loadout belt"     | :conveyor  | 3           | 4
  battery_switch     | "Battery switch"   | :switch    | 4           | 4
  battery            | "Battery bank"     | :backup    | 5           | 4
}

// The parts are added in order, and a plant's ids begin at 1.
pub fn QuarryPart.id(self) -> Int { Int(self) + 1 }

// Cables run from each part of a chain to the next.
const chains: List<List<QuarryPart>> = [
  [:grid, :main_breaker, :bus_a, :feeder_1, :crusher_isolator, :crusher_belt],
  [:bus_a, :feeder_2, :screen_panel, :screen_belt],
  [:screen_panel, :return_belt],
  [:generator, :standby_breaker, :bus_b, :feeder_3, :yard_panel, :stacker_belt],
  [:bus_a, :bus_tie, :bus_b],
  [:screen_panel, :changeover, :yard_panel],
  [:bus_b, :feeder_4, :loadout_belt, :battery_switch, :battery],
]

const normally_off: List<QuarryPart> = [:standby_breaker, :changeover, :battery_switch]

pub fn quarry() -> Plant {
  var plant = Plant { name: "Ridgeway Quarry" }
  for part in QuarryPart.all {
    spot = Spot { column: part.column, row: part.row }
    _ = wiring.add_part(edit plant, Part { name: Text(part.label), kind: part.kind, spot })
  }

  for chain in chains {
    for i in 1..chain.size { wiring.join(edit plant, chain[i - 1].id(), chain[i].id()) }
  }

  for part in normally_off { _ = switching.turn(edit plant, part.id(), false) }
  plant
}
