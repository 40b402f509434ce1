import calls { Seen }
import test_tabs { BrowserTab, css }
import server/scenarios { TestClient }
import ./design
import ./exercise { Quarry, loaded_quarry }
import ./main { play }
import ./people { id_of }
import ./requests { asking }
import ./sample { QuarryPart }
import ./work { lock_off, open_job }

// Ann has locked off Feeder 1, and is cleared for Crusher belt.
pub fn ann_at_work() -> (Quarry, TestClient) {
  quarry = loaded_quarry()
  ann = quarry.trainee("ann", :crusher_belt)
  lock_off(ann, quarry, [:feeder_1])
  expect ann.send(asking(quarry, :crusher_belt))
  (quarry, ann)
}

// The same, but her conveyor has no cable, so she has needed no lock.
fn ann_at_work_with_no_lock() -> (Quarry, TestClient) {
  quarry = loaded_quarry()
  ann = quarry.trainee("ann", :crusher_belt)
  (isolator, belt) = (QuarryPart.crusher_isolator.id(), QuarryPart.crusher_belt.id())
  quarry.instructor.send(Server.design.separate(quarry.id, isolator, belt))
  expect ann.send(asking(quarry, :crusher_belt))
  (quarry, ann)
}

pub fn join_battery(quarry: Quarry) {
  (battery, belt) = (QuarryPart.battery.id(), QuarryPart.crusher_belt.id())
  quarry.instructor.send(Server.design.join(quarry.id, battery, belt))
}

fn give_ann(quarry: Quarry, conveyor: QuarryPart) {
  ann_id = id_of(quarry.instructor, "ann")
  quarry.instructor.send(Server.exercise.assign(quarry.id, [ann_id], conveyor.id(), ""))
}

fn take_back_anns_job(quarry: Quarry, ann: TestClient) {
  mine = ann.send(Server.work.my_job(quarry.id))
  quarry.instructor.send(Server.exercise.take_back(quarry.id, mine.trainee_id, Seen.of(mine.job)))
}

pub fn warnings_on(tab: BrowserTab) -> List<Text> { tab.texts(css(".stop-work p")) }

pub const rewired = "Your clearance for Crusher belt at Ridgeway Quarry is withdrawn, "
  + "because the plant was rewired."

test "her warning outlasts a new job" with scenarios, test_tabs {
  play(() => {
    (quarry, ann) = ann_at_work()
    join_battery(quarry)
    give_ann(quarry, :stacker_belt)
    tab = open_job(ann, quarry)
    expect tab.is_visible("Stop work") and warnings_on(tab) == [rewired]
  })
}

test "her warning outlasts her job being taken back" with scenarios, test_tabs {
  play(() => {
    (quarry, ann) = ann_at_work_with_no_lock()
    join_battery(quarry)
    take_back_anns_job(quarry, ann)
    tab = ann.open_tab("/")
    expect tab.has_text(css(".empty"), "You have no job yet.")
    expect tab.is_visible("Stop work") and warnings_on(tab) == [rewired]
  })
}
