// The helpers that scenes share, most of which play out in the sample quarry. One that only a
// single file needs stays in that file. `play` is in main.tests, and accounts come from
// account.tests and people.tests.
import calls { Edit, ExportCall, Seen }
import test_tabs { BrowserTab, css }
import server/scenarios { TestClient, wait }
import ./account { signed_in }
import ./design
import ./exercise
import ./history
import ./people { id_of, invited }
import ./plant { PlantName, Reading, Repair }
import ./plants
import ./requests
import ./sample { QuarryPart }
import ./warnings
import ./work

// ## What the instructor does

// The sample quarry, and the instructor who has loaded it.
pub data Quarry { id: Text, instructor: TestClient }

pub fn loaded_quarry() -> Quarry {
  instructor = signed_in("admin")
  Quarry { id: instructor.send(Server.plants.load_sample()), instructor }
}

pub fn Quarry.copied(self) -> Quarry {
  Quarry { ..self, id: @instructor.send(Server.plants.make_copy(@id)) }
}

pub fn Quarry.rename(self, name: PlantName) {
  _ = @instructor.send(Server.plants.rename(@id, Edit.of(PlantName("Ridgeway Quarry"), name)))
}

// Adds a trainee, and gives her a job.
pub fn Quarry.trainee(self, name: Str, conveyor: QuarryPart) -> TestClient {
  (trainee, _) = invited(name)
  @give_job(name, conveyor, repair: "Replace the torn belt")
  trainee
}

pub fn Quarry.give_job(self, name: Str, conveyor: QuarryPart, repair: Repair = "") {
  @instructor.send(Server.exercise.assign(@id, [id_of(@instructor, name)], conveyor.id(), repair))
}

pub fn Quarry.join(self, from: QuarryPart, to: QuarryPart) {
  @instructor.send(Server.design.join(@id, from.id(), to.id()))
}

pub fn Quarry.separate(self, from: QuarryPart, to: QuarryPart) {
  @instructor.send(Server.design.separate(@id, from.id(), to.id()))
}

pub fn Quarry.stick(self, switch: QuarryPart) {
  @instructor.send(Server.exercise.set_stuck(@id, switch.id(), true))
}

pub fn Quarry.weld(self, switch: QuarryPart) {
  @instructor.send(Server.exercise.set_welded(@id, switch.id(), true))
}

// ## What a trainee does

pub fn lock_off(trainee: TestClient, quarry: Quarry, switches: [QuarryPart]) {
  for switch in switches {
    _ = trainee.send(Server.work.turn(quarry.id, switch.id(), false))
    trainee.send(Server.work.hang_lock(quarry.id, switch.id()))
  }
}

pub fn testing(quarry: Quarry, conveyor: QuarryPart) -> ExportCall<Reading> {
  Server.requests.test_for_dead(quarry.id, Seen.of(conveyor.id()))
}

pub fn asking(quarry: Quarry, conveyor: QuarryPart) -> ExportCall<Bool> {
  Server.requests.ask(quarry.id, Seen.of(conveyor.id()))
}

pub fn handing_back(
  quarry: Quarry,
  conveyor: QuarryPart,
  is_repaired: Bool = false,
) -> ExportCall<()> {
  Server.requests.hand_back(quarry.id, Seen.of(conveyor.id()), is_repaired)
}

// Returns whether she's cleared.
pub fn test_and_ask(trainee: TestClient, quarry: Quarry, conveyor: QuarryPart) -> Bool {
  _ = trainee.send(testing(quarry, conveyor))
  trainee.send(asking(quarry, conveyor))
}

// She locks off these switches, tests and asks. The scene fails if she's refused.
pub fn get_cleared(
  trainee: TestClient,
  quarry: Quarry,
  conveyor: QuarryPart,
  switches: [QuarryPart],
) {
  lock_off(trainee, quarry, switches)
  expect test_and_ask(trainee, quarry, conveyor)
}

pub fn answer_warning(trainee: TestClient) {
  warning = (trainee.send(Server.warnings.mine()) else [])[0]
  trainee.send(Server.warnings.answer(warning.plant_id, warning.request_number))
}

// ## Places to start from

// Adds a trainee who is cleared for this conveyor, with these switches locked off.
pub fn Quarry.cleared_trainee(
  self,
  name: Str,
  conveyor: QuarryPart,
  switches: [QuarryPart],
) -> TestClient {
  trainee = @trainee(name, conveyor)
  get_cleared(trainee, self, conveyor, switches)
  trainee
}

pub fn ann_at_work() -> (Quarry, TestClient) {
  quarry = loaded_quarry()
  ann = quarry.cleared_trainee("ann", :crusher_belt, [:feeder_1])
  (quarry, ann)
}

// Ann is refused and then cleared. Bo shares one of her switches, and is refused.
pub fn run_a_class() -> (Quarry, TestClient, TestClient) {
  quarry = loaded_quarry()
  (ann, bo) = (quarry.trainee("ann", :loadout_belt), quarry.trainee("bo", :stacker_belt))
  lock_off(ann, quarry, [:feeder_4])
  expect not test_and_ask(ann, quarry, :loadout_belt)
  wait(1m)
  lock_off(bo, quarry, [:feeder_3, :feeder_4])
  expect not test_and_ask(bo, quarry, :stacker_belt)
  wait(1m)
  get_cleared(ann, quarry, :loadout_belt, [:battery_switch])
  (quarry, ann, bo)
}

// ## Opening screens

pub fn Quarry.watch(self) -> BrowserTab { @instructor.open_tab("/plants/{@id}") }

pub fn open_job(trainee: TestClient, quarry: Quarry) -> BrowserTab {
  trainee.open_tab("/jobs/{quarry.id}")
}

// `number` is which of her requests it is, from 1.
pub fn Quarry.replay_address(self, name: Str, number: Int) -> Text {
  "/requests/{@id}/{id_of(@instructor, name)}/{number}"
}

pub fn click_each(tab: BrowserTab, labels: [Str]) {
  for label in labels { tab.click(label) }
}

// ## Reading what's shown

pub const needs_test = "Needs to test for dead"
pub const path_is_live = "A path is live"
pub const not_tested = "Not tested dead"

pub const rewired = "Your clearance for Crusher belt at Ridgeway Quarry is withdrawn, "
  + "because the plant was rewired."

pub fn readings_on(tab: BrowserTab) -> List<Text> { tab.texts(css(".latest-test")) }

pub fn reasons_on(tab: BrowserTab) -> List<Text> { tab.texts(css(".permit .reasons > *")) }

pub fn warnings_on(tab: BrowserTab) -> List<Text> { tab.texts(css(".stop-work p")) }

pub fn unanswered_on(tab: BrowserTab) -> List<Text> { tab.texts(css(".unanswered li")) }

pub fn traced_names(tab: BrowserTab) -> List<Text> { tab.texts(css(".part.traced .name")) }

pub fn welded_names(tab: BrowserTab) -> List<Text> {
  tab.texts(css(".cell:has(.tag.welded) .name"))
}

// Whether all of it is above this height.
pub fn is_above(tab: BrowserTab, target: Str, limit: F64) -> Bool {
  box = tab.bounding_boxes(target)[0]
  box.y >= 0.0 and box.y + box.height <= limit
}

// The plant's log, newest first.
pub fn logged(quarry: Quarry) -> List<Text> {
  rows = quarry.instructor.send(Server.history.activity(quarry.id)).rows
  rows.map(row => "{row.trainee}: {row.deed} {row.part}")
}
