import calls { Seen }
import test_tabs { BrowserTab, css }
import server/scenarios { TestClient, becomes_true, wait }
import ./account { sign_in_by_form }
import ./design
import ./exercise { Quarry, loaded_quarry }
import ./history
import ./main { play }
import ./people { id_of }
import ./plants
import ./requests { test_and_ask }
import ./sample { QuarryPart }
import ./work { click_each, lock_off, open_job }

// Ann has locked off Feeder 1, and is cleared for Crusher belt.
pub fn ann_at_work() -> (Quarry, TestClient) {
  quarry = loaded_quarry()
  ann = quarry.trainee("ann", :crusher_belt)
  lock_off(ann, quarry, [:feeder_1])
  expect test_and_ask(ann, quarry, :crusher_belt)
  (quarry, ann)
}

// The same, but her conveyor has no cable, so she has needed no lock.
fn ann_at_work_with_no_lock() -> (Quarry, TestClient) {
  quarry = loaded_quarry()
  ann = quarry.trainee("ann", :crusher_belt)
  (isolator, belt) = (QuarryPart.crusher_isolator.id(), QuarryPart.crusher_belt.id())
  quarry.instructor.send(Server.design.separate(quarry.id, isolator, belt))
  expect test_and_ask(ann, quarry, :crusher_belt)
  (quarry, ann)
}

pub fn join_battery(quarry: Quarry) {
  (battery, belt) = (QuarryPart.battery.id(), QuarryPart.crusher_belt.id())
  quarry.instructor.send(Server.design.join(quarry.id, battery, belt))
}

pub fn give_ann(quarry: Quarry, conveyor: QuarryPart) {
  ann_id = id_of(quarry.instructor, "ann")
  quarry.instructor.send(Server.exercise.assign(quarry.id, [ann_id], conveyor.id(), ""))
}

fn take_back_anns_job(quarry: Quarry, ann: TestClient) {
  mine = ann.send(Server.work.my_job(quarry.id))
  quarry.instructor.send(Server.exercise.take_back(quarry.id, mine.trainee_id, Seen.of(mine.job)))
}

pub fn warnings_on(tab: BrowserTab) -> List<Text> { tab.texts(css(".stop-work p")) }

pub const rewired = "Your clearance for Crusher belt at Ridgeway Quarry is withdrawn, "
  + "because the plant was rewired."

pub fn answer_warning(trainee: TestClient) {
  warning = (trainee.send(Server.warnings.mine()) else [])[0]
  trainee.send(Server.warnings.answer(warning.plant_id, warning.request_number))
}

pub fn logged(quarry: Quarry) -> List<Text> {
  rows = quarry.instructor.send(Server.history.activity(quarry.id)).rows
  rows.map(row => "{row.trainee}: {row.deed} {row.part}")
}

test "her warning outlasts a new job, and she can't ask until she has answered it"
    with scenarios, test_tabs {
  play(() => {
    (quarry, ann) = ann_at_work()
    join_battery(quarry)
    give_ann(quarry, :stacker_belt)
    tab = open_job(ann, quarry)
    expect tab.is_visible("Stop work") and warnings_on(tab) == [rewired]

    tab.click("Ask for clearance")
    expect tab.screen().contains(`Press "I've stopped work" before you ask.`)
    expect ann.send(Server.history.requests(quarry.id)).size == 1

    click_each(tab, ["I've stopped work", "Ask for clearance"])
    expect tab.is_visible("Clearance refused") and not tab.is_visible("Stop work")
    expect ann.send(Server.history.requests(quarry.id)).size == 2
  })
}

test "her warning outlasts her job being taken back" with scenarios, test_tabs {
  play(() => {
    (quarry, ann) = ann_at_work_with_no_lock()
    join_battery(quarry)
    take_back_anns_job(quarry, ann)
    tab = ann.open_tab("/")
    expect tab.has_text(css(".empty"), "You have no job yet.")
    expect tab.is_visible("Stop work") and warnings_on(tab) == [rewired]

    for other in [quarry.trainee("bo", :stacker_belt), quarry.instructor] {
      for number in 0..=2 { other.send(Server.warnings.answer(quarry.id, number)) }
      expect other.send(Server.warnings.mine()) == some([])
    }

    _ = quarry.instructor.send(Server.plants.make_copy(quarry.id))
    tab.reload()
    expect warnings_on(tab) == [rewired]
    tab.click("I've stopped work")
    expect not tab.is_visible("Stop work")
    expect logged(quarry) == [
      "ann: Stopped work on Crusher belt",
      "ann: Lost the clearance for Crusher belt",
      "ann: Was cleared for Crusher belt",
      `ann: Test read "Dead" on Crusher belt`,
    ]
  })
}

pub fn unanswered_on(tab: BrowserTab) -> List<Text> { tab.texts(css(".unanswered li")) }

test "the plant's page lists who hasn't answered, even once her job has gone"
    with scenarios, test_tabs {
  play(() => {
    (quarry, ann) = ann_at_work_with_no_lock()
    (bo, cy) = (quarry.trainee("bo", :crusher_belt), quarry.trainee("cy", :stacker_belt))
    lock_off(cy, quarry, [:feeder_3, :changeover])
    expect test_and_ask(bo, quarry, :crusher_belt) and test_and_ask(cy, quarry, :stacker_belt)
    tab = quarry.watch()
    expect tab.count(css(".unanswered")) == 0

    join_battery(quarry)
    take_back_anns_job(quarry, ann)
    expect becomes_true(5s, () => unanswered_on(tab) == ["ann · Crusher belt", "bo · Crusher belt"])
    answer_warning(bo)
    expect becomes_true(5s, () => unanswered_on(tab) == ["ann · Crusher belt"])

    tab.click("More")
    tab.click("Copy for a new class")
    expect tab.is_visible("Ridgeway Quarry (copy)") and tab.count(css(".unanswered")) == 0
  })
}

test "a warning reaches whichever screen she has open" with scenarios, test_tabs {
  play(() => {
    (quarry, ann) = ann_at_work()
    (job, replay) =
      ("/jobs/{quarry.id}", "/requests/{quarry.id}/{id_of(quarry.instructor, "ann")}/1")
    others: List<Text> = ["/", "/account", "/people", "/nowhere", "/forgot-password", "/reset"]
    tab = ann.open_tab(([job, replay] + others)[each(0..8)])
    join_battery(quarry)
    expect becomes_true(5s, () => warnings_on(tab) == [rewired])
  })
}

test "Back doesn't take her warning away, even offline" with scenarios, test_tabs {
  play(() => {
    (quarry, ann) = ann_at_work()
    tab = ann.open_tab("/")
    tab.click("Crusher belt")
    join_battery(quarry)
    expect becomes_true(5s, () => warnings_on(tab) == [rewired])
    tab.set_network(:offline)
    tab.back()
    expect not becomes_true(1m, () => warnings_on(tab) != [rewired])
  })
}

test "her warning is hidden when her session ends, and new ones come once she signs in again"
    with scenarios, test_tabs {
  play(() => {
    (quarry, ann) = ann_at_work()
    (tab, ann_id) = (open_job(ann, quarry), id_of(quarry.instructor, "ann"))
    is_warned_first = each(true, false)
    if is_warned_first { join_battery(quarry) }
    for is_disabled in [true, false] {
      quarry.instructor.send(Server.people.set_disabled(ann_id, is_disabled))
    }

    expect becomes_true(1m, () => tab.is_visible("Your session has ended."))
    expect warnings_on(tab).is_empty()
    sign_in_by_form(tab, "ann", "a-password")
    wait(5s)
    if not is_warned_first { join_battery(quarry) }
    expect becomes_true(5s, () => warnings_on(tab) == [rewired])
  })
}

test "warnings from two plants are answered one at a time" with scenarios, test_tabs {
  play(() => {
    (quarry, ann) = ann_at_work()
    second = Quarry { ..quarry, id: quarry.instructor.send(Server.plants.make_copy(quarry.id)) }
    give_ann(second, :crusher_belt)
    join_battery(quarry)
    lock_off(ann, second, [:feeder_1])
    expect test_and_ask(ann, second, :crusher_belt)
    join_battery(second)

    tab = ann.open_tab("/")
    in_copy = rewired.replace("Quarry", "Quarry (copy)")
    expect warnings_on(tab) == [rewired, in_copy]
    tab.click(css(".stop-work > :first-child button"))
    expect warnings_on(tab) == [in_copy]
  })
}

test "an answer to an earlier warning doesn't end a later one" with scenarios {
  play(() => {
    (quarry, ann) = ann_at_work()
    (battery, belt) = (QuarryPart.battery.id(), QuarryPart.crusher_belt.id())
    join_battery(quarry)
    earlier = (ann.send(Server.warnings.mine()) else [])[0]
    answer_warning(ann)
    quarry.instructor.send(Server.design.separate(quarry.id, battery, belt))
    expect test_and_ask(ann, quarry, :crusher_belt)

    join_battery(quarry)
    ann.send(Server.warnings.answer(quarry.id, earlier.request_number))
    expect ann.send(Server.warnings.mine())?.size == 1
  })
}
