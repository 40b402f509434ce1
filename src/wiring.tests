import ../share/layout { Spot }
import ./clearance { with_ann_cleared }
import ./plant { Job }
import ./switching { small_plant }

fn switch_at(name: PartName, column: Int, row: Int) -> Part {
  Part { name, kind: :switch, spot: Spot { column, row } }
}

test "no two parts share a spot or a name" {
  var plant = small_plant()
  _ = add_part(edit plant, switch_at("switch 1", 0, 1))
  expect free_name(plant.circuit.layout, :switch) == "Switch 2"
  expect add_part(edit plant, switch_at("SWITCH 1", 1, 1)) fails e
    and e.message.contains("that name")
  expect add_part(edit plant, switch_at("Tie", 0, 1)) fails e
    and e.message.contains("already there")
}

test "a second space doesn't make a name a new one" {
  var plant = small_plant()
  _ = add_part(edit plant, switch_at("Bus tie", 0, 1))
  expect add_part(edit plant, switch_at("Bus  tie", 1, 1)) fails e
    and e.message.contains("that name")
}

test "a part that was saved with a look-alike name can still be moved" {
  var plant = small_plant()
  plant.circuit.layout.parts[1].name = "Bus tie"
  plant.circuit.layout.parts[3].name = "Bus  tie"
  expect put_part(edit plant, 3, switch_at("Bus  tie", 0, 1)) succeeds
}

table Filler       | text: Str  | is_space: Bool {
  space            | " "        | true
  no_break_space   | "\u{a0}"   | true
  tab              | "\t"       | true
  line_break       | "\n"       | true
  zero_width_space | "\u{200b}" | false
  soft_hyphen      | "\u{ad}"   | false
}

test "two names are the same just when they read the same" (
  before: Filler,
  between: [Filler; 3],
  after: Filler,
) {
  var plant = small_plant()
  _ = add_part(edit plant, switch_at("Bus tie", 0, 1))
  name = "{before.text}Bus{between.map(it => it.text).join("")}tie{after.text}"
  if between.any(it => it.is_space) {
    expect add_part(edit plant, switch_at(name, 1, 1)) fails e and e.message.contains("that name")
  } else {
    expect add_part(edit plant, switch_at(name, 1, 1)) succeeds
  }
}

test "a part takes its cables and its fault with it, and its id isn't used again" {
  var plant = small_plant()
  id = add_part(edit plant, switch_at("Tie", 0, 1))
  join(edit plant, 0, id)
  join(edit plant, id, 2)
  plant.circuit.off.add(id)
  plant.stuck[id] = :found
  remove_part(edit plant, id)
  expect plant.circuit.layout.cables == small_plant().circuit.layout.cables
  expect plant.stuck.is_empty() and plant.circuit.off.is_empty()
  expect add_part(edit plant, switch_at("Tie", 0, 1)) != id
}

test "a removed switch is no longer welded, or known to be" {
  var plant = Plant { ..small_plant(), welded: [1, 3] }
  plant.jobs["ann"] = Job { conveyor_id: 2, repair: "", found_welds: [1, 3] }
  remove_part(edit plant, 1)
  expect plant.welded == [3] and plant.jobs["ann"].found_welds == [3]
}

test "a locked switch isn't removed, and nor is a conveyor that someone has been given" {
  var plant = with_ann_cleared()
  expect remove_part(edit plant, 1) fails e and e.message.contains("anyone's lock")
  expect remove_part(edit plant, 2) fails e and e.message.contains("has a job")
}

test "two different parts are joined once" {
  var plant = small_plant()
  join(edit plant, 1, 0)
  expect join(edit plant, 1, each(1, 99)) fails _
  expect plant.circuit.layout.cables.size == 4
  separate(edit plant, 1, 0)
  expect plant.circuit.layout.cables.size == 3
}

test "the 201st cable is refused" {
  var plant = small_plant()
  plant.circuit.layout.cables = List.filled(199, Cable { from: 0, to: 1 })
  join(edit plant, 0, 2)
  expect join(edit plant, 0, 3) fails e and e.message == "A plant can have up to 200 cables."
}
