// Scenes for narrow screens, and for text that's too long for them.
import calls { Edit }
import test_tabs { BrowserTab, css }
import server/scenarios { TestClient, becomes_true }
import ../share/layout { PartName }
import ./design
import ./main { play }
import ./people { invited }
import ./sample { QuarryPart }
import ./scenes { Quarry, get_cleared, loaded_quarry, lock_off, test_and_ask }

data Screen { width: Int, height: Int }

const phone = Screen { width: 390, height: 800 }
const small_phone = Screen { width: 320, height: 640 }

fn Screen.open(self, client: TestClient, address: Str) -> BrowserTab {
  tab = client.open_tab(address)
  tab.resize(@width, @height)
  tab
}

// Whether all of it is on the screen.
fn Screen.shows(self, tab: BrowserTab, target: Str) -> Bool {
  box = tab.bounding_box(target)
  0.0 <= box.x <= F64(@width) - box.width and 0.0 <= box.y <= F64(@height) - box.height
}

fn is_widened(tab: BrowserTab) -> Bool { tab.overflows_horizontally(css("html")) }

const link = "See https://intranet.example.com/manuals/conveyors/crusher_belt_splice_procedure.pdf"
const long_name = "Ridgeway_Quarry_Maintenance_Crew_B_2027_01_08_morning"

test "a long link or name doesn't widen her phone's page, or hide her warning"
    with scenarios, test_tabs {
  set_time_limit(3m)
  play(() => {
    (quarry, screen) = (loaded_quarry(), each(phone, small_phone))
    if each(false, true) { quarry.rename(long_name) }
    (ann, _) = invited("ann")
    quarry.give_job("ann", :crusher_belt, repair: link)
    get_cleared(ann, quarry, :crusher_belt, [:crusher_isolator])
    tab = screen.open(ann, "/jobs/{quarry.id}")
    expect not is_widened(tab) and screen.shows(tab, "My jobs")
    tab.click("I've finished the repair")
    expect screen.shows(tab, "All clear")
    tab.click("Cancel")

    tab.click("On Main breaker")
    quarry.join(:bus_a, :crusher_belt)
    expect becomes_true(5s, () => tab.is_visible("I've stopped work"))
    expect screen.shows(tab, css(".stop-work > *")) and screen.shows(tab, "I've stopped work")
    expect not is_widened(tab)
  })
}

// ## Whatever anyone has typed

// Wide letters with no space, spaces that don't break, and a sign that's wider than any letter.
const fillers: List<Text> = ["W", "M\u{a0}", "‱"]

fn filled(filler: Str, length: Int, ending: Str = "") -> Text {
  "{filler.repeat((length - ending.char_count()) / filler.char_count())}{ending}"
}

// Every name and repair is as long as it can be. Ann is cleared, and Bo has her name and has been
// refused.
fn wordy_class(filler: Str) -> (Quarry, TestClient, TestClient) {
  quarry = loaded_quarry()
  quarry.rename(filled(filler, 60))
  for part in QuarryPart.all {
    renaming = Edit.of(PartName(part.label), PartName(filled(filler, 24, "{part.id()}")))
    _ = quarry.instructor.send(Server.design.rename_part(quarry.id, part.id(), renaming))
  }

  (name, repair) = (filled(filler, 100), filled(filler, 120))
  (ann, _) = invited("ann", shown_as: name)
  bos_login = "w".repeat(64)
  (bo, _) = invited(bos_login, shown_as: name)
  quarry.give_job("ann", :crusher_belt, repair: repair)
  get_cleared(ann, quarry, :crusher_belt, [:crusher_isolator])
  quarry.give_job(bos_login, :screen_belt, repair: repair)
  lock_off(bo, quarry, [:crusher_isolator, :main_breaker])
  expect not test_and_ask(bo, quarry, :screen_belt)
  lock_off(ann, quarry, [:feeder_4])
  (quarry, ann, bo)
}

// The widths at which something spills out of the page, or out of a dialog.
fn widths_with_a_spill(tab: BrowserTab) -> List<Int> {
  var widths = List<Int>()
  for width in [1280, 960, 704, 390, 320] {
    tab.resize(width, 640)
    if tab.overflows_horizontally(css("html, .shell, dialog, .stop-work")) { widths.push(width) }
  }

  widths
}

// A part's card on the diagram, whatever its name.
fn card(part: QuarryPart) -> Text { css(".diagram > :nth-child({part.id() + 1}) .part") }

test "no text that anyone enters widens a screen" with scenarios, test_tabs {
  set_time_limit(10m)
  play(() => {
    (quarry, ann, bo) = wordy_class(each(fillers))
    Quarry { id, instructor } = quarry
    (job, plant) = ("/jobs/{id}", "/plants/{id}")
    replay = quarry.replay_address("ann", 1)

    // Who opens which address, and what they then click.
    visits: List<(TestClient, Text, List<Text>)> = [
      (ann, "/", []),
      (ann, job, [card(:crusher_isolator), "I've finished the repair"]),
      (ann, replay, []),
      (bo, job, [card(:crusher_isolator)]),
      (instructor, "/", []),
      (instructor, "/people", []),
      (instructor, replay, []),
      (instructor, plant, [card(:crusher_isolator), css(".crew-row:last-child [aria-pressed]")]),
      (instructor, plant, ["Give a job", "Trainees", css("[role=option]", showing: "www")]),
      (instructor, plant, ["More", "Rename"]),
      (instructor, plant, ["More", "Close to trainees"]),
      (instructor, "{plant}?tab=locks", []),
      (
        instructor,
        "{plant}?tab=locks",
        [
          css("button", text: "Whose lock"),
          css("[popover] label, [role^=menuitem]", showing: "www"),
        ],
      ),
      (instructor, "{plant}?tab=requests", []),
      (instructor, "{plant}?tab=activity", []),
      (instructor, "{plant}/design", [card(:bus_a), "Remove this part"]),
    ]

    var spills = List<(Text, List<Text>, List<Int>)>()
    for (client, address, clicks) in visits {
      tab = client.open_tab(address)
      for target in clicks { tab.click(target) }
      widths = widths_with_a_spill(tab)
      if not widths.is_empty() { spills.push((address, clicks, widths)) }
      tab.close()
    }

    expect spills == []
  })
}

// Whether this warning's heading and button show, both on the screen and in their scrolling box.
fn Screen.shows_warning(self, tab: BrowserTab, warning: Str) -> Bool {
  frame = tab.bounding_box(css(".stop-work"))
  ["h2", "button"].all(tag => {
    target = css(".stop-work > {warning} {tag}")
    box = tab.bounding_box(target)
    @shows(tab, target) and frame.y <= box.y <= frame.y + frame.height - box.height
  })
}

type Place = the_top | the_far_corner | a_switch | the_question

test "her warning is in view, whatever anyone has typed and wherever she has scrolled"
    with scenarios, test_tabs {
  set_time_limit(10m)
  play(() => {
    (quarry, ann, _) = wordy_class(each("W", "‱"))
    screen = each(small_phone, Screen { width: 568, height: 320 })
    tab = screen.open(ann, "/jobs/{quarry.id}")
    match each(Place.all) {
      :the_top => {}
      :the_far_corner => tab.scroll_by(css("h1"), 9000.0, 9000.0)
      :a_switch => tab.click(card(:main_breaker))
      :the_question => tab.click("I've finished the repair")
    }

    quarry.join(:bus_a, :crusher_belt)
    expect becomes_true(5s, () => tab.is_visible("I've stopped work"))
    expect screen.shows_warning(tab, "*") and tab.count(css("dialog[open]")) == 0
  })
}

test "a new warning isn't hidden by those from other plants" with scenarios, test_tabs {
  set_time_limit(3m)
  play(() => {
    (ann, _) = invited("ann")
    quarries = List.filled_by(4, _ => loaded_quarry())
    for i, quarry in quarries {
      quarry.rename("Quarry {i}")
      quarry.give_job("ann", :crusher_belt)
      get_cleared(ann, quarry, :crusher_belt, [:crusher_isolator])
    }

    tab = small_phone.open(ann, "/")
    for (i, position) in [(1, 1), (2, 2), (3, 3), (0, 1)] {
      quarries[i].join(:bus_a, :crusher_belt)
      expect becomes_true(5s, () => tab.has_text(css(".stop-work"), "Quarry {i}"))
      expect small_phone.shows_warning(tab, ":nth-child({position})")
    }
  })
}
