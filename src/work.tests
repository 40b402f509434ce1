import test_tabs { BrowserTab, css }
import server/scenarios { becomes_true, wait }
import ./account { joined }
import ./exercise
import ./history
import ./main { play }
import ./sample { QuarryPart }
import ./scenes {
  asking, click_each, get_cleared, is_above, loaded_quarry, lock_off, needs_test, not_tested,
  open_job, path_is_live, readings_on, reasons_on, rewired, test_and_ask, traced_names, warnings_on,
  welded_names,
}

test "a trainee finds her job, and locks off a switch" with scenarios, test_tabs {
  play(() => {
    tab = loaded_quarry().trainee("ann", :screen_belt).open_tab("/")
    click_each(tab, ["Screen belt", "On Feeder 2"])
    expect tab.texts(css(".part.target .name")) == ["Screen belt"]
    expect tab.is_disabled("Hang my lock")
    click_each(tab, ["Turn off", "Hang my lock"])
    expect tab.texts(css(".kind-conveyor:not(.powered) .name")) == ["Screen belt", "Return belt"]
    expect tab.texts(css(".tag.own")) == ["ann"] and tab.is_disabled("Turn on")
    tab.click("My jobs")
    expect tab.has_text(css(".tile"), "1 lock of yours")
  })
}

test "someone who has no job is told so" with scenarios, test_tabs {
  play(() => {
    tab = open_job(joined("ann"), loaded_quarry())
    expect tab.is_visible("You have no job in that plant.")
    tab.click("Go to the start")
    expect tab.has_text(css(".empty"), "You have no job yet.")
  })
}

test "a shared switch comes back on only when both locks are gone" with scenarios, test_tabs {
  play(() => {
    quarry = loaded_quarry()
    (ann, bo) = (quarry.trainee("ann", :screen_belt), quarry.trainee("bo", :return_belt))
    feeder = QuarryPart.feeder_2.id()
    lock_off(bo, quarry, [:feeder_2])
    tab = open_job(ann, quarry)
    expect tab.texts(css(".crew-row")) == ["bo · Return belt"]
    tab.type("Switch", "Feeder 2")
    tab.click("Hang my lock")
    expect tab.texts(css(".lock-line strong")) == ["bo", "ann"]

    tab.click("Remove my lock")
    expect tab.texts(css(".tag.other")) == ["bo"] and tab.is_disabled("Turn on")
    expect ann.send(Server.work.remove_lock(quarry.id, feeder)) fails e
      and e.message.contains("only your own")
    expect ann.send(Server.work.turn(quarry.id, feeder, true)) fails e
      and e.message.contains("anyone's lock")
    expect quarry.instructor.send(Server.exercise.turn(quarry.id, feeder, true)) fails e
      and e.message.contains("anyone's lock")

    bo.send(Server.work.remove_lock(quarry.id, feeder))
    expect becomes_true(5s, () => tab.is_enabled("Turn on"))
    tab.click("Turn on")
    expect tab.is_visible("Running Screen belt")
  })
}

test "a stuck switch looks sound until someone tries it" with scenarios, test_tabs {
  play(() => {
    quarry = loaded_quarry()
    quarry.stick(:feeder_1)
    (ann, bo) = (quarry.trainee("ann", :crusher_belt), quarry.trainee("bo", :return_belt))
    (tab, other_tab) = (open_job(ann, quarry), open_job(bo, quarry))
    expect not tab.is_visible("Stuck")
    click_each(tab, ["On Feeder 1", "Turn off"])
    expect tab.is_visible("Feeder 1 won't move. It's now tagged as stuck.")
    expect tab.is_visible("On Feeder 1") and tab.is_disabled("Hang my lock")
    expect becomes_true(5s, () => other_tab.is_visible("Stuck"))
    expect lock_off(bo, quarry, [:feeder_1]) fails e and e.message.contains("Feeder 1 is on.")
  })
}

test "her live paths name a stuck switch only once she has tried it" with scenarios, test_tabs {
  play(() => {
    quarry = loaded_quarry()
    ann = quarry.trainee("ann", :crusher_belt)
    quarry.stick(:feeder_1)
    expect not test_and_ask(ann, quarry, :crusher_belt)
    tab = open_job(ann, quarry)
    expect tab.texts(css(".route")).map(route => route.contains("stuck")) == [false, false, false]

    click_each(tab, ["On Feeder 1", "Turn off"])
    expect tab.texts(css(".route")).map(route => route.contains("Feeder 1 is stuck on."))
      == [true, true, true]
    expect tab.texts(css(".switch-card [role=status]"))
      == ["It's stuck on, so it can't be locked off. Cut the power at another switch."]
  })
}

test "a stuck switch stays shown as a lock comes and goes, until it's freed"
    with scenarios, test_tabs {
  play(() => {
    (quarry, id) = (loaded_quarry(), QuarryPart.battery_switch.id())
    quarry.stick(:battery_switch)
    (ann, bo) = (quarry.trainee("ann", :loadout_belt), quarry.trainee("bo", :stacker_belt))
    tab = open_job(ann, quarry)
    click_each(tab, ["Off Battery switch", "Turn on", "Hang my lock", "Remove my lock"])
    expect tab.is_visible("It's stuck off. It can still be locked.")
    expect tab.is_visible("Stuck") and open_job(bo, quarry).is_visible("Stuck")

    quarry.instructor.send(Server.exercise.set_stuck(quarry.id, id, false))
    expect becomes_true(5s, () => not tab.is_visible("Stuck"))
  })
}

const cannot_isolate = "can't be isolated"

test "she's told that her conveyor can't be isolated only once she knows why"
    with scenarios, test_tabs {
  play(() => {
    (quarry, id) = (loaded_quarry(), QuarryPart.battery_switch.id())
    quarry.instructor.send(Server.exercise.turn(quarry.id, id, true))
    quarry.stick(:battery_switch)
    tab = open_job(quarry.trainee("ann", :loadout_belt), quarry)
    tab.click("Ask for clearance")
    expect tab.has_text(css(".permit"), "Lock them off")
      and not tab.screen().contains(cannot_isolate)
    click_each(tab, ["On Battery switch", "Turn off"])
    expect tab.has_text(css(".permit"), cannot_isolate)
      and not tab.screen().contains("Lock them off")
    expect tab.has_text(css(".permit"), "Tell your instructor.")
  })
}

test "her test, her request and the first live path are in the first screenful"
    with scenarios, test_tabs {
  play(() => {
    quarry = loaded_quarry()
    for (from, to) in [(QuarryPart.generator, QuarryPart.screen_belt), (:bus_a, :screen_panel)] {
      quarry.join(from, to)
    }

    crew = [
      ("christopher", QuarryPart.screen_belt),
      ("ann", :crusher_belt),
      ("bo", :stacker_belt),
    ].map(((name, conveyor)) => quarry.trainee(name, conveyor))
    for trainee in crew { lock_off(trainee, quarry, [:feeder_2]) }
    tab = open_job(crew[0], quarry)
    tab.resize(1280, 800)
    click_each(tab, ["Off Feeder 2", "Ask for clearance"])
    expect tab.texts(css(".route > p"))[0]
      == "Grid supply → Main breaker → Bus A → Screen panel → Screen belt"
    for target in [
      css(".route"), css(".cables"), "Test for dead", "Ask for clearance", "Remove my lock",
    ] {
      expect is_above(tab, target, 800.0)
    }

    count = css(".tag.other > span")
    expect tab.texts(count) == ["2 locks"] and not tab.overflows_horizontally(count)

    office = quarry.watch()
    office.resize(1280, 800)
    office.click("Trace christopher's live paths")
    expect is_above(office, css(".route"), 800.0)

    // A phone has its links along the bottom.
    tab.resize(390, 800)
    links = tab.bounding_box(css("nav")).y
    expect is_above(tab, "Test for dead", links) and is_above(tab, "Ask for clearance", links)
    expect not tab.overflows_horizontally(css("html"))
  })
}

test "on a phone, picking a switch on the diagram brings its controls into view"
    with scenarios, test_tabs {
  play(() => {
    quarry = loaded_quarry()
    tab = open_job(quarry.trainee("ann", :crusher_belt), quarry)
    tab.resize(390, 800)
    links = tab.bounding_box(css("nav")).y
    tab.click("Power Bus A")
    expect is_above(tab, css("h1"), links)

    // The second time, it's already picked.
    for _ in 0..2 {
      tab.click("On Main breaker")
      for target in ["Switch", "Turn off", "Hang my lock"] { expect is_above(tab, target, links) }
      tab.scroll_by(css("h1"), 0.0, -2000.0)
      expect not is_above(tab, "Turn off", links)
    }

    click_each(tab, ["On Main breaker", "Turn off", "Hang my lock"])
    expect is_above(tab, "Remove my lock", links)
  })
}

test "beside the diagram, the controls aren't scrolled to" with scenarios, test_tabs {
  play(() => {
    quarry = loaded_quarry()
    tab = open_job(quarry.trainee("ann", :crusher_belt), quarry)
    tab.resize(1280, 400)
    tab.scroll_by(css("h1"), 0.0, 2000.0)
    top = tab.bounding_box(css(".cables")).y
    tab.click("On Feeder 4")
    expect tab.bounding_box(css(".cables")).y == top and not is_above(tab, "Turn off", 400.0)
  })
}

// ## Welded switches

const all_three: List<Text> = ["Grid supply", "Generator", "Battery bank"]

fn live_sources_on(tab: BrowserTab) -> List<Text> {
  tab.texts(css(".route > p")).map(route => Text(route.cut_text(" → ").0))
}

test "her test catches a weld that her diagram hides, and another lock gets her cleared"
    with scenarios, test_tabs {
  play(() => {
    quarry = loaded_quarry()
    ann = quarry.trainee("ann", :crusher_belt)
    quarry.weld(:feeder_1)
    lock_off(ann, quarry, [:feeder_1])
    tab = open_job(ann, quarry)
    expect tab.is_visible("Stopped Crusher belt")
      and quarry.watch().is_visible("Running Crusher belt")
    tab.click("Test for dead")
    expect readings_on(tab) == ["Latest test: Live"]

    click_each(tab, ["On Crusher isolator", "Turn off", "Hang my lock"])
    expect readings_on(tab) == [needs_test]
    click_each(tab, ["Test for dead", "Ask for clearance", "Off Feeder 1"])
    expect readings_on(tab) == ["Latest test: Dead"] and tab.is_visible("Cleared to work")
    for shown in [tab, ann.open_tab(quarry.replay_address("ann", 1))] {
      expect shown.is_visible("Off Feeder 1") and not shown.screen().lower_ascii().contains("weld")
    }
  })
}

test "her trace says only that no path looks live, whether or not her switch is welded"
    with scenarios, test_tabs {
  play(() => {
    (quarry, is_welded) = (loaded_quarry(), each(true, false))
    ann = quarry.trainee("ann", :crusher_belt)
    if is_welded { quarry.weld(:feeder_1) }
    expect not test_and_ask(ann, quarry, :crusher_belt)
    lock_off(ann, quarry, [:feeder_1])
    tab = open_job(ann, quarry)
    expect tab.is_visible("No path to Crusher belt looks live")
    expect tab.is_visible("No path looks live now. Test for dead, and ask again before you start.")

    office = quarry.watch()
    office.click("Trace ann's live paths")
    expect office.is_visible("No source can reach Crusher belt") == not is_welded
    if is_welded { return }

    tab.click("Test for dead")
    expect tab.is_visible("No path looks live now. Ask again before you start.")
    tab.click("Ask for clearance")
    expect tab.is_visible(
      "No source can reach your conveyor. Your locks stay on until you're done."
    )
    tab.click(css("a[href$='/2']"))
    expect tab.is_visible("No source can reach Crusher belt")
  })
}

test "her card owns to a Live that her diagram can't explain, and names no weld"
    with scenarios, test_tabs {
  play(() => {
    quarry = loaded_quarry()
    ann = quarry.trainee("ann", :crusher_belt)
    quarry.weld(:feeder_1)
    expect not test_and_ask(ann, quarry, :crusher_belt)
    tab = open_job(ann, quarry)
    click_each(tab, ["On Feeder 1", "Turn off", "Hang my lock", "Test for dead"])
    expect tab.texts(css(".standing p"))
      == ["No path looks live now, but your test found power. Find out why, and test again."]
    expect welded_names(tab).is_empty()
  })
}

test "a refusal shows her the weld, and only her, until she has a new job"
    with scenarios, test_tabs {
  play(() => {
    quarry = loaded_quarry()
    (ann, bo) = (quarry.trainee("ann", :crusher_belt), quarry.trainee("bo", :stacker_belt))
    quarry.weld(:feeder_1)
    lock_off(ann, quarry, [:feeder_1])
    lock_off(bo, quarry, [:main_breaker])
    (tab, bos_view) = (open_job(ann, quarry), bo.send(Server.work.my_job(quarry.id)))
    click_each(tab, ["Test for dead", "Ask for clearance"])
    expect readings_on(tab) == ["Latest test: Dead"] and reasons_on(tab) == [path_is_live]
    for shown in [copy tab, ann.open_tab(quarry.replay_address("ann", 1))] {
      expect live_sources_on(shown) == all_three and welded_names(shown) == ["Feeder 1"]
      expect traced_names(shown).has("Feeder 1")
      expect shown.screen().contains("Feeder 1 is welded")
        and not shown.screen().contains("Feeder 1 is locked")
    }

    expect bo.send(Server.work.my_job(quarry.id)) == bos_view
    quarry.give_job("ann", :crusher_belt)
    expect becomes_true(5s, () => welded_names(tab).is_empty())
    expect welded_names(ann.open_tab(quarry.replay_address("ann", 1))) == ["Feeder 1"]
    expect tab.is_visible("Your locks: Feeder 1")
    feeder = QuarryPart.feeder_1.id()
    for trainee in [ann, bo] {
      expect trainee.send(Server.work.turn(quarry.id, feeder, true)) fails e
        and e.message.contains("anyone's lock")
    }

    expect quarry.instructor.send(Server.exercise.turn(quarry.id, feeder, true)) fails e
      and e.message.contains("anyone's lock")
  })
}

test "a cable that leaves her only a welded switch stops her work, and shows her why"
    with scenarios, test_tabs {
  play(() => {
    quarry = loaded_quarry()
    ann = quarry.trainee("ann", :crusher_belt)
    quarry.weld(:crusher_isolator)
    get_cleared(ann, quarry, :crusher_belt, [:crusher_isolator, :feeder_1])
    quarry.join(:bus_a, :crusher_isolator)
    tab = open_job(ann, quarry)
    expect warnings_on(tab) == [rewired] and readings_on(tab) == [needs_test]
    expect welded_names(tab) == ["Crusher isolator"] and live_sources_on(tab) == all_three
    expect welded_names(ann.open_tab(quarry.replay_address("ann", 1))).is_empty()

    tab.click("Test for dead")
    expect readings_on(tab) == ["Latest test: Live"]
    expect ann.send(asking(quarry, :crusher_belt)) fails e and e.message.contains("Stop work")
    expect ann.send(Server.history.requests(quarry.id)).size == 1
    tab.click("I've stopped work")
    expect warnings_on(tab).is_empty() and readings_on(tab) == ["Latest test: Live"]
  })
}

test "a weld makes her job impossible until it's freed, and a copy keeps it hidden"
    with scenarios, test_tabs {
  play(() => {
    (quarry, id) = (loaded_quarry(), QuarryPart.battery_switch.id())
    ann = quarry.trainee("ann", :loadout_belt)
    quarry.weld(:battery_switch)
    lock_off(ann, quarry, [:feeder_4, :battery_switch])
    tab = open_job(ann, quarry)
    tab.click("Test for dead")
    expect quarry.watch().screen().contains(cannot_isolate)
      and not tab.screen().contains(cannot_isolate)
    expect readings_on(tab) == ["Latest test: Live"]
    tab.click("Ask for clearance")
    expect reasons_on(tab) == [path_is_live, not_tested]
      and live_sources_on(tab) == ["Battery bank"]
    expect tab.has_text(css(".permit"), cannot_isolate)

    second = quarry.copied()
    second.give_job("ann", :loadout_belt)
    expect welded_names(second.watch()) == ["Battery switch"]
    expect open_job(ann, second).is_visible("Stopped Loadout belt")
      and welded_names(open_job(ann, second)).is_empty()

    quarry.instructor.send(Server.exercise.set_welded(quarry.id, id, false))
    expect becomes_true(5s, () => welded_names(tab).is_empty())
    wait(1s)
    click_each(tab, ["Test for dead", "Ask for clearance"])
    expect readings_on(tab) == ["Latest test: Dead"] and tab.is_visible("Cleared to work")
  })
}
