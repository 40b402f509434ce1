// Scenes for narrow screens, and for text that's too long for them.
import calls { Edit }
import test_tabs { BrowserTab, css }
import server/scenarios { TestClient, becomes_true }
import ./design
import ./exercise { Quarry, loaded_quarry }
import ./main { play }
import ./people { invited }
import ./plant { PlantName, Repair }
import ./plants
import ./requests { test_and_ask }
import ./sample { QuarryPart }
import ./work { lock_off }

data Screen { width: Int, height: Int }

const phone = Screen { width: 390, height: 800 }
const small_phone = Screen { width: 320, height: 640 }

fn Screen.open(self, client: TestClient, address: Str) -> BrowserTab {
  tab = client.open_tab(address)
  tab.resize(@width, @height)
  tab
}

// Whether all of it is on the screen.
fn Screen.shows(self, tab: BrowserTab, target: Str) -> Bool {
  box = tab.bounding_box(target)
  0.0 <= box.x <= F64(@width) - box.width and 0.0 <= box.y <= F64(@height) - box.height
}

fn is_widened(tab: BrowserTab) -> Bool { tab.overflows_horizontally(css("html")) }

fn rename_plant(quarry: Quarry, name: PlantName) {
  renaming = Edit.of(PlantName("Ridgeway Quarry"), name)
  _ = quarry.instructor.send(Server.plants.rename(quarry.id, renaming))
}

// Has her cleared for Crusher belt, with Crusher isolator locked off.
fn set_to_work(quarry: Quarry, trainee: TestClient, trainee_id: Text, repair: Repair) {
  belt = QuarryPart.crusher_belt.id()
  quarry.instructor.send(Server.exercise.assign(quarry.id, [trainee_id], belt, repair))
  lock_off(trainee, quarry, [:crusher_isolator])
  expect test_and_ask(trainee, quarry, :crusher_belt)
}

fn join_bus_a(quarry: Quarry) {
  (bus, belt) = (QuarryPart.bus_a.id(), QuarryPart.crusher_belt.id())
  quarry.instructor.send(Server.design.join(quarry.id, bus, belt))
}

const link = "See https://intranet.example.com/manuals/conveyors/crusher_belt_splice_procedure.pdf"
const long_name = "Ridgeway_Quarry_Maintenance_Crew_B_2027_01_08_morning"

test "a long link or name doesn't widen her phone's page, or hide her warning"
    with scenarios, test_tabs {
  set_time_limit(3m)
  play(() => {
    (quarry, screen) = (loaded_quarry(), each(phone, small_phone))
    if each(false, true) { rename_plant(quarry, long_name) }
    (ann, ann_id) = invited("ann")
    set_to_work(quarry, ann, ann_id, link)
    tab = screen.open(ann, "/jobs/{quarry.id}")
    expect not is_widened(tab) and screen.shows(tab, "My jobs")
    tab.click("I've finished the repair")
    expect screen.shows(tab, "All clear")
    tab.click("Cancel")

    tab.click("On Main breaker")
    join_bus_a(quarry)
    expect becomes_true(5s, () => tab.is_visible("I've stopped work"))
    expect screen.shows(tab, css(".stop-work > *")) and screen.shows(tab, "I've stopped work")
    expect not is_widened(tab)
  })
}
