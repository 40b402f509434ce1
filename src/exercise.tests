import test_tabs { css, role }
import server/scenarios
import ./main { play }
import ./people { id_of, invited }
import ./sample { QuarryPart }
import ./scenes {
  Quarry, click_each, handing_back, loaded_quarry, lock_off, open_job, test_and_ask, welded_names,
}
import ./work

test "an instructor gives a conveyor to a crew, and takes one job back" with scenarios, test_tabs {
  play(() => {
    _ = (invited("bo"), invited("ann"))
    tab = loaded_quarry().watch()
    tab.click("Give a job")
    tab.click("Give the job")
    expect tab.has_text(css("dialog"), "Choose who is to do the job.")
    tab.type("Conveyor", "Stacker belt")
    for name in ["bo", "ann"] {
      tab.type("Trainees", name)
      tab.click(role(:option, "{name} ({name}@example.com)"))
    }

    tab.click("Give the job")
    expect tab.texts(css(".crew-row strong")) == ["ann", "bo"]
    expect tab.texts(css(".crew-row small")) == List.filled(2, "Stacker belt · 0 locks")
    tab.click("Take back ann's job")
    expect tab.texts(css(".crew-row strong")) == ["bo"]
  })
}

test "a job isn't taken back while she's cleared, even if she needed no lock"
    with scenarios, test_tabs {
  play(() => {
    quarry = loaded_quarry()
    Quarry { id, instructor } = quarry
    ann = quarry.trainee("ann", :crusher_belt)
    quarry.separate(:crusher_isolator, :crusher_belt)
    expect test_and_ask(ann, quarry, :crusher_belt)

    seen = Seen.of(ann.send(Server.work.my_job(id)).job)
    expect instructor.send(Server.exercise.take_back(id, id_of(instructor, "ann"), seen)) fails e
      and e.message.contains("cleared to work")
    tab = quarry.watch()
    expect not tab.is_visible("Take back ann's job")

    ann.send(handing_back(quarry, :crusher_belt))
    tab.reload()
    tab.click("Take back ann's job")
    expect tab.is_visible("Nobody has a job here yet.")
  })
}

test "an instructor traces a trainee's live paths" with scenarios, test_tabs {
  play(() => {
    quarry = loaded_quarry()
    _ = quarry.trainee("ann", :crusher_belt)
    tab = quarry.watch()
    tab.click("Trace ann's live paths")
    expect tab.texts(css(".part:not(.traced) .name"))
      == ["Screen belt", "Return belt", "Stacker belt"]
  })
}

test "an instructor is warned when stuck switches make a job impossible" with scenarios, test_tabs {
  play(() => {
    quarry = loaded_quarry()
    _ = quarry.trainee("ann", :loadout_belt)
    tab = quarry.watch()
    tab.click("Off Battery switch")
    tab.click("Mark as stuck")
    expect tab.is_disabled("Turn on") and not tab.has_text(css(".crew-row"), "can't be isolated")
    turning = Server.exercise.turn(quarry.id, QuarryPart.battery_switch.id(), true)
    expect quarry.instructor.send(turning) fails e and e.message.contains("stuck")

    for label in ["Free it", "Turn on", "Mark as stuck"] { tab.click(label) }
    expect tab.has_text(css(".crew-row"), "can't be isolated")
  })
}

test "an instructor welds a switch, sees the true power, and frees it" with scenarios, test_tabs {
  play(() => {
    quarry = loaded_quarry()
    ann = quarry.trainee("ann", :loadout_belt)
    lock_off(ann, quarry, [:feeder_4])
    tab = quarry.watch()
    tab.click("Off Feeder 4")
    expect tab.is_disabled("Mark as welded") and tab.is_visible("Stopped Loadout belt")

    click_each(tab, ["Off Battery switch", "Mark as welded"])
    expect welded_names(tab) == ["Battery switch"] and tab.is_disabled("Mark as stuck")
    expect tab.is_visible("Running Loadout belt")
      and tab.has_text(css(".crew-row"), "can't be isolated")
    hers = open_job(ann, quarry)
    expect hers.is_visible("Stopped Loadout belt") and welded_names(hers).is_empty()

    tab.click("Free it")
    expect welded_names(tab).is_empty() and tab.is_visible("Stopped Loadout belt")
    expect not tab.has_text(css(".crew-row"), "can't be isolated")
  })
}

test "an invitation isn't deleted while its job would be left with no name" with scenarios {
  play(() => {
    Quarry { id, instructor } = loaded_quarry()
    instructor.send(Server.people.invite("Ann", "ann@example.com", :trainee))
    ann_id = id_of(instructor, "ann")
    instructor.send(Server.exercise.assign(id, [ann_id], QuarryPart.screen_belt.id(), ""))
    expect instructor.send(Server.people.withdraw(ann_id)) fails e
      and e.message == "Take back their job in Ridgeway Quarry first."
  })
}
