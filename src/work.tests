import test_tabs { BrowserTab, css }
import server/scenarios { TestClient, becomes_true }
import ./account { joined }
import ./exercise { Quarry, loaded_quarry }
import ./main { play }
import ./sample { QuarryPart }

pub fn lock_off(trainee: TestClient, quarry: Quarry, switches: [QuarryPart]) {
  for switch in switches {
    _ = trainee.send(Server.work.turn(quarry.id, switch.id(), false))
    trainee.send(Server.work.hang_lock(quarry.id, switch.id()))
  }
}

pub fn open_job(trainee: TestClient, quarry: Quarry) -> BrowserTab {
  trainee.open_tab("/jobs/{quarry.id}")
}

pub fn click_each(tab: BrowserTab, labels: [Str]) {
  for label in labels { tab.click(label) }
}

test "a trainee finds her job, and locks off a switch" with scenarios, test_tabs {
  play(() => {
    tab = loaded_quarry().trainee("ann", :screen_belt).open_tab("/")
    click_each(tab, ["Screen belt", "On Feeder 2"])
    expect tab.texts(css(".part.target .name")) == ["Screen belt"]
    expect tab.is_disabled("Hang my lock")
    click_each(tab, ["Turn off", "Hang my lock"])
    expect tab.texts(css(".kind-conveyor:not(.powered) .name")) == ["Screen belt", "Return belt"]
    expect tab.texts(css(".tag.own")) == ["ann"] and tab.is_disabled("Turn on")
    tab.click("My jobs")
    expect tab.has_text(css(".tile"), "1 lock of yours")
  })
}

test "someone who has no job is told so" with scenarios, test_tabs {
  play(() => {
    tab = open_job(joined("ann"), loaded_quarry())
    expect tab.is_visible("You have no job in that plant.")
    tab.click("Go to the start")
    expect tab.has_text(css(".empty"), "You have no job yet.")
  })
}

test "a shared switch comes back on only when both locks are gone" with scenarios, test_tabs {
  play(() => {
    quarry = loaded_quarry()
    (ann, bo) = (quarry.trainee("ann", :screen_belt), quarry.trainee("bo", :return_belt))
    feeder = QuarryPart.feeder_2.id()
    lock_off(bo, quarry, [:feeder_2])
    tab = open_job(ann, quarry)
    expect tab.texts(css(".crew-row")) == ["bo · Return belt"]
    tab.type("Switch", "Feeder 2")
    tab.click("Hang my lock")
    expect tab.texts(css(".lock-line strong")) == ["bo", "ann"]

    tab.click("Remove my lock")
    expect tab.texts(css(".tag.other")) == ["bo"] and tab.is_disabled("Turn on")
    expect ann.send(Server.work.remove_lock(quarry.id, feeder)) fails e
      and e.message.contains("only your own")
    expect ann.send(Server.work.turn(quarry.id, feeder, true)) fails e
      and e.message.contains("anyone's lock")
    expect quarry.instructor.send(Server.exercise.turn(quarry.id, feeder, true)) fails e
      and e.message.contains("anyone's lock")

    bo.send(Server.work.remove_lock(quarry.id, feeder))
    expect becomes_true(5s, () => tab.is_enabled("Turn on"))
    tab.click("Turn on")
    expect tab.is_visible("Running Screen belt")
  })
}

test "a stuck switch looks sound until someone tries it" with scenarios, test_tabs {
  play(() => {
    quarry = loaded_quarry()
    quarry.instructor.send(Server.exercise.set_stuck(quarry.id, QuarryPart.feeder_1.id(), true))
    (ann, bo) = (quarry.trainee("ann", :crusher_belt), quarry.trainee("bo", :return_belt))
    (tab, other_tab) = (open_job(ann, quarry), open_job(bo, quarry))
    expect not tab.is_visible("Stuck")
    click_each(tab, ["On Feeder 1", "Turn off"])
    expect tab.is_visible("Feeder 1 won't move. It's now tagged as stuck.")
    expect tab.is_visible("On Feeder 1") and tab.is_disabled("Hang my lock")
    expect becomes_true(5s, () => other_tab.is_visible("Stuck"))
    expect lock_off(bo, quarry, [:feeder_1]) fails e and e.message.contains("Feeder 1 is on.")
  })
}

test "a stuck switch stays shown as a lock comes and goes, until it's freed"
    with scenarios, test_tabs {
  play(() => {
    (quarry, id) = (loaded_quarry(), QuarryPart.battery_switch.id())
    quarry.instructor.send(Server.exercise.set_stuck(quarry.id, id, true))
    (ann, bo) = (quarry.trainee("ann", :loadout_belt), quarry.trainee("bo", :stacker_belt))
    tab = open_job(ann, quarry)
    click_each(tab, ["Off Battery switch", "Turn on", "Hang my lock", "Remove my lock"])
    expect tab.is_visible("It's stuck off. It can still be locked.")
    expect tab.is_visible("Stuck") and open_job(bo, quarry).is_visible("Stuck")

    quarry.instructor.send(Server.exercise.set_stuck(quarry.id, id, false))
    expect becomes_true(5s, () => not tab.is_visible("Stuck"))
  })
}
