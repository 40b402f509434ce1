import test_tabs { BrowserTab, css, role }
import server/scenarios { becomes_true, wait }
import ../share/paths { Cable }
import ./account { signed_in }
import ./main { play }
import ./plants
import ./sample { QuarryPart }
import ./scenes { Quarry, loaded_quarry }

// Adds a plant with a supply, a switch and a conveyor in a row.
fn draw_a_line(tab: BrowserTab) {
  tab.type("Name of a new plant", "Mill")
  tab.click("Add plant")
  for column, kind in ["Mains supply", "Switch", "Conveyor"] {
    tab.click(kind)
    tab.click("Column {column + 1}, row 1")
  }

  tab.click("Cable")
  for kind in ["mains", "switch", "switch", "conveyor"] { tab.click(css(".kind-{kind}")) }
  tab.click("Select")
}

test "an instructor draws a plant, and power follows the cables" with scenarios, test_tabs {
  play(() => {
    tab = signed_in("admin").open_tab("/")
    draw_a_line(tab)
    expect tab.texts(css(".part .name")) == ["Mains supply 1", "Switch 1", "Conveyor 1"]

    tab.click("Running Conveyor 1")
    tab.click(css(".chip-remove"))
    expect tab.is_visible("Stopped Conveyor 1")
    tab.type("Cables to", "mains")
    tab.click(role(:option, "Mains supply 1"))
    expect tab.is_visible("Running Conveyor 1")
    expect tab.is_visible(role(:img, "Cable from Conveyor 1 to Mains supply 1"))
  })
}

test "a part is renamed, moved and removed" with scenarios, test_tabs {
  play(() => {
    tab = signed_in("admin").open_tab("/")
    draw_a_line(tab)
    tab.click("On Switch 1")
    tab.type("Name", "conveyor 1")
    tab.click("Rename")
    expect tab.is_visible("Another part has that name.")
    tab.type("Name", "Isolator")
    tab.click("Rename")

    tab.click("Column 2, row 2")
    expect tab.is_visible("Column 2, row 1") and not tab.is_visible("Column 2, row 2")
    tab.drag("On Isolator", "Column 2, row 3")
    expect tab.is_visible("Column 2, row 2") and not tab.is_visible("Column 2, row 3")

    tab.click("Remove this part")
    tab.click("Remove")
    expect tab.count(css(".part")) == 2 and tab.count(css(".cable")) == 0
  })
}

test "of two instructors who pick one spot, the second is told what's there"
    with scenarios, test_tabs {
  play(() => {
    admin = signed_in("admin")
    id = admin.send(Server.plants.create("Mill"))
    tab = admin.open_tab("/plants/{id}/design")
    tab.click("Switch")
    tab.set_network(:late_request(2s))
    tab.click("Column 1, row 1")
    _ = admin.send(Server.design.add_part(id, :panel, Spot { column: 0, row: 0 }))
    expect becomes_true(10s, () => tab.is_visible("Panel 1 is already there."))
  })
}

test "a cable isn't lost if she changes tools before it's saved" with scenarios, test_tabs {
  play(() => {
    tab = signed_in("admin").open_tab("/")
    draw_a_line(tab)
    tab.click("Cable")
    tab.set_network(:late_request(1s))
    for kind in ["mains", "switch", "mains", "conveyor"] { tab.click(css(".kind-{kind}")) }
    tab.click("Select")
    wait(10s)
    expect tab.is_visible(role(:img, "Cable from Mains supply 1 to Conveyor 1"))
  })
}

test "a backup feed stays one if she changes tools before it's saved" with scenarios, test_tabs {
  play(() => {
    tab = signed_in("admin").open_tab("/")
    draw_a_line(tab)
    tab.click("Backup feed")
    tab.set_network(:late_request(1s))
    for column in [1, 2] { tab.click("Column {column}, row 2") }
    tab.click(each("Panel", "Select", "Cable"))
    wait(10s)
    expect tab.texts(css(".part .name"))[3..] == ["Backup feed 1", "Backup feed 2"]
    expect tab.count(css(".part[aria-pressed=true]")) == 0
  })
}

test "she's told of a refused stroke, even if she has drawn on since" with scenarios, test_tabs {
  play(() => {
    admin = signed_in("admin")
    tab = admin.open_tab("/")
    draw_a_line(tab)
    tab.click(each("Switch", "On Switch 1"))  // to add a switch, or to move one
    tab.set_network(:late_request(1s))
    for column in [1, 2] { tab.click("Column {column}, row 2") }
    id = admin.send(Server.plants.list())[0].id
    _ = admin.send(Server.design.add_part(id, :panel, Spot { column: 0, row: 1 }))
    wait(10s)
    expect tab.is_visible("Panel 1 is already there.")
  })
}

// The parts that `draw_a_line` adds, in the order of their ids.
table Drawn | kind: Kind {
  mains     | :mains
  switch    | :switch
  conveyor  | :conveyor
}

fn Drawn.id(self) -> Int { Int(self) + 1 }

fn Drawn.pick(self, tab: BrowserTab) { tab.click(css(".part .name", text: "{@kind.label} 1")) }

type Stroke = add(Kind) | move(Drawn) | join(Drawn, Drawn)

test "each stroke does what its tool says, however slow the saves are" (
  strokes: [Stroke; 6],
  is_slow: Bool,
) with scenarios, test_tabs {
  set_time_limit(5m)
  play(() => {
    admin = signed_in("admin")
    tab = admin.open_tab("/")
    draw_a_line(tab)
    var parts = Drawn.all.map(part => (part.kind, Spot { column: Int(part), row: 0 }))
    var cables: List<Cable> = [Cable { from: 1, to: 2 }, Cable { from: 2, to: 3 }]

    if is_slow { tab.set_network(:late_request(1s)) }
    for column, stroke in strokes {
      (spot, spot_label) = (Spot { column, row: 1 }, "Column {column + 1}, row 2")
      match stroke {
        :add(kind) => {
          for label in [kind.label, spot_label] { tab.click(label) }
          parts.push((kind, spot))
        }
        :move(part) => {
          tab.click("Select")
          part.pick(tab)
          tab.click(spot_label)
          parts[Int(part)].1 = spot
        }
        :join(from, to) => {
          tab.click("Cable")
          for part in [from, to] { part.pick(tab) }
          if from != to and not cables.any(cable => cable.joins(from.id(), to.id())) {
            cables.push(Cable { from: from.id(), to: to.id() })
          }
        }
      }
    }

    wait(10s)
    saved = admin.send(Server.plants.list())[0].floor.circuit.layout
    expect saved.parts.values().map(part => (part.kind, part.spot)) == parts
    expect saved.cables == cables
  })
}

// ## The search in "Cables to"

fn cables_in(quarry: Quarry) -> List<Cable> {
  quarry.instructor.send(Server.plants.one(quarry.id)).floor.circuit.layout.cables
}

// He has picked Loadout belt, and typed this in its search.
fn searching(quarry: Quarry, text: Str) -> BrowserTab {
  tab = quarry.instructor.open_tab("/plants/{quarry.id}/design")
  tab.click("Running Loadout belt")
  tab.type("Cables to", text)
  tab
}

const question = "dialog[open]"

test "Backspace in the search removes no cable, but its button does" with scenarios, test_tabs {
  play(() => {
    quarry = loaded_quarry()
    tab = searching(quarry, "bus")
    for _ in 0..6 {
      tab.press_in("Cables to", "backspace")
      if tab.is_visible(css(question)) { tab.click("Cancel") }
    }

    expect cables_in(quarry).size == 22
    tab.click("Remove: Battery switch")
    expect cables_in(quarry).size == 21
    expect not tab.is_visible(role(:img, "Cable from Loadout belt to Battery switch"))
  })
}

test "a key removes no cable unasked, even once Left has strayed onto a chip"
    with scenarios, test_tabs {
  play(() => {
    quarry = loaded_quarry()
    tab = searching(quarry, "")
    for key in ["left", each("space", "enter", "delete")] { tab.press(key) }
    expect becomes_true(1s, () => tab.has_text(css(question), "Loadout belt and Battery switch"))
    expect tab.is_focused("Cancel") and cables_in(quarry).size == 22
    tab.click("Remove")
    expect cables_in(quarry).size == 21
  })
}

const editing_keys: List<Text> = [
  "backspace", "delete", "ctrl+backspace", "left", "right", "home", "ctrl+a", "escape", "b",
]

test "whatever he presses in the search, only a cable that he has confirmed by name is removed"
    with scenarios, test_tabs {
  set_time_limit(5m)
  play(() => {
    (quarry, belt) = (loaded_quarry(), QuarryPart.loadout_belt)
    (tab, first) = (searching(quarry, ""), each(editing_keys))
    var cables = cables_in(quarry)
    if each(false, true) { tab.set_network(:late_request(1s), optional: true) }
    for is_confirming in [false, true] {
      for second in editing_keys {
        tab.type("Cables to", "b")
        for key in [first, first, second, "backspace"] { tab.press(key) }
        if not becomes_true(100ms, () => tab.is_visible(css(question))) { continue }
        [named] = [QuarryPart.feeder_4, :battery_switch].filter(part => {
          tab.has_text(css(question), "{belt.label} and {part.label}")
        }) else panic("the question names no cable")

        tab.click(if is_confirming { "Remove" } else { "Cancel" })
        if is_confirming {
          cables.retain(cable => not cable.joins(belt.id(), named.id()))
        }
      }

      wait(20s)
      expect cables_in(quarry) == cables
    }
  })
}
