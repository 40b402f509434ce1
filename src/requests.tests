import calls
import test_server { every_time }
import test_tabs { BrowserTab, css }
import server/scenarios { TestClient, becomes_true, kill, start, wait }
import ./design
import ./exercise
import ./main { play }
import ./history
import ./plants
import ./sample { QuarryPart }
import ./scenes {
  Quarry, ann_at_work, asking, click_each, get_cleared, handing_back, loaded_quarry, lock_off,
  logged, needs_test, not_tested, open_job, path_is_live, readings_on, reasons_on, test_and_ask,
  testing, traced_names,
}
import ./work

test "she misses the battery, is shown its path, and then finishes the job"
    with scenarios, test_tabs {
  play(() => {
    quarry = loaded_quarry()
    tab = open_job(quarry.trainee("ann", :loadout_belt), quarry)
    click_each(tab, ["On Feeder 4", "Turn off", "Hang my lock"])
    expect tab.is_visible("Stopped Loadout belt") and traced_names(tab).is_empty()

    click_each(tab, ["Test for dead", "Ask for clearance"])
    expect tab.is_visible("Clearance refused")
      and tab.is_visible("1 source can still reach Loadout belt")
    expect traced_names(tab) == ["Loadout belt", "Battery switch", "Battery bank"]
    expect tab.count(css(".cable.traced")) == 2
    expect tab.count(css(".cable.traced[aria-label*='Battery switch']")) == 2
    expect tab.texts(css(".route > *")) == [
      "Battery bank → Battery switch → Loadout belt",
      "Battery switch is off, but it isn't locked.",
    ]
    tab.click("Ask for clearance")
    expect tab.is_visible("Refused again. A path is still live.")

    click_each(tab, ["Off Battery switch", "Hang my lock"])
    expect traced_names(tab).is_empty() and not tab.is_visible("Cleared to work")
    click_each(tab, ["Test for dead", "Ask for clearance"])
    expect tab.is_visible("Cleared to work") and tab.is_disabled("Remove my lock")
    expect tab.texts(css(".own-locks")) == ["Your locks: Feeder 4, Battery switch"]

    tab.click("Hand back unfinished")
    expect tab.is_visible("Not cleared yet")
    click_each(tab, [
      "Test for dead",
      "Ask for clearance",
      "I've finished the repair",
      "All clear",
      "Remove my lock",
    ])
    expect tab.is_visible("Repair finished")
    click_each(tab, ["Off Feeder 4", "Remove my lock", "Turn on"])
    expect tab.is_visible("Job complete") and tab.is_visible("Running Loadout belt")
  })
}

test "another crew's locks stop her conveyor, but don't clear her" with scenarios, test_tabs {
  play(() => {
    quarry = loaded_quarry()
    lock_off(quarry.trainee("bo", :crusher_belt), quarry, [:main_breaker])
    ann = quarry.trainee("ann", :screen_belt)
    lock_off(ann, quarry, [:bus_tie, :changeover])
    tab = open_job(ann, quarry)
    click_each(tab, ["Test for dead", "Ask for clearance"])
    expect tab.is_visible("Stopped Screen belt") and tab.is_visible("Clearance refused")
    expect tab.texts(css(".route > *")) == [
      "Grid supply → Main breaker → Bus A → Feeder 2 → Screen panel → Screen belt",
      "Main breaker is locked only by someone else, who could unlock it at any time.",
    ]
  })
}

test "a new feed withdraws her clearance while she watches" with scenarios, test_tabs {
  play(() => {
    (quarry, ann) = ann_at_work()
    tab = open_job(ann, quarry)
    quarry.join(:battery, :crusher_belt)
    expect becomes_true(5s, () => tab.is_visible("Stop work"))
    expect tab.texts(css(".route > *")) == ["Battery bank → Crusher belt"]
    finishing = handing_back(quarry, :crusher_belt, is_repaired: true)
    expect ann.send(finishing) fails e and e.message.contains("aren't cleared")
  })
}

test "a screen that still shows her old conveyor can't get a reading or a clearance"
    with scenarios {
  play(() => {
    quarry = loaded_quarry()
    ann = quarry.trainee("ann", :stacker_belt)
    lock_off(ann, quarry, [:feeder_1])
    quarry.give_job("ann", :crusher_belt)
    expect ann.send(testing(quarry, :stacker_belt)) fails e and e.message == reassigned
    expect ann.send(asking(quarry, :stacker_belt)) fails e and e.message == reassigned
  })
}

// She has her job's screen open, and watches it change to Stacker belt.
fn watching_a_new_job(quarry: Quarry, ann: TestClient) -> BrowserTab {
  tab = open_job(ann, quarry)
  quarry.give_job("ann", :stacker_belt)
  expect becomes_true(5s, () => tab.texts(css("h1")) == ["Stacker belt"])
  tab
}

test "once she has tested her new conveyor, one request clears her" with scenarios, test_tabs {
  play(() => {
    quarry = loaded_quarry()
    ann = quarry.trainee("ann", :crusher_belt)
    tab = watching_a_new_job(quarry, ann)
    click_each(tab, ["On Feeder 3", "Turn off", "Hang my lock", "Off Changeover", "Hang my lock"])
    tab.click("Test for dead")
    if readings_on(tab) == [needs_test] { tab.click("Test for dead") }
    expect readings_on(tab) == ["Latest test: Dead"]

    tab.click("Ask for clearance")
    expect tab.is_visible("Cleared to work")
    expect ann.send(Server.history.requests(quarry.id)).size == 1
  })
}

table Press | label: Str {
  testing   | "Test for dead"
  asking    | "Ask for clearance"
}

// Returns whether the press was answered, and so logged.
fn is_answered(tab: BrowserTab, quarry: Quarry, press: Press) -> Bool {
  earlier = logged(quarry).size
  tab.click(press.label)
  wait(2s)
  logged(quarry).size == earlier + 1
}

// Where she stood with her old job when its screen opened.
type Start = isolating | refused | cleared | repaired

test "whatever she presses after a new job, only the first press can be stopped"
    with scenarios, test_tabs {
  set_time_limit(3m)
  play(() => {
    (quarry, start) = (loaded_quarry(), each(Start.all))
    ann = quarry.trainee("ann", :crusher_belt)
    if start is :cleared | :repaired { lock_off(ann, quarry, [:feeder_1]) }
    if start is not :isolating { _ = test_and_ask(ann, quarry, :crusher_belt) }
    if start is :repaired {
      ann.send(handing_back(quarry, :crusher_belt, is_repaired: true))
    }

    tab = open_job(ann, quarry)

    // Her page hears of all this at once.
    tab.set_network(:offline)
    if start is :cleared { quarry.join(:battery, :crusher_belt) }
    quarry.give_job("ann", :stacker_belt)
    tab.set_network(:ok)
    expect becomes_true(1m, () => tab.texts(css("h1")) == ["Stacker belt"])

    _ = is_answered(tab, quarry, each(Press.all))
    if start is :cleared { tab.click("I've stopped work") }
    for press in [each(Press.all), Press.testing, :asking] {
      expect is_answered(tab, quarry, press)
    }
  })
}

test "a press that was made while she still saw her old conveyor is turned away"
    with scenarios, test_tabs {
  play(() => {
    quarry = loaded_quarry()
    tab = open_job(quarry.trainee("ann", :crusher_belt), quarry)
    tab.set_network(:late_request(5s))
    tab.click(each(Press.all).label)
    quarry.give_job("ann", :stacker_belt)
    expect becomes_true(20s, () => tab.screen().contains(reassigned))
    wait(10s)
    expect logged(quarry).is_empty()
  })
}

test "handing back leaves every switch where it was" with scenarios {
  play(() => {
    quarry = loaded_quarry()
    ann = quarry.trainee("ann", :crusher_belt)
    _ = ann.send(Server.work.turn(quarry.id, QuarryPart.main_breaker.id(), false))
    get_cleared(ann, quarry, :crusher_belt, [:feeder_1])
    ann.send(handing_back(quarry, :crusher_belt, is_repaired: each(false, true)))

    off = ann.send(Server.work.my_job(quarry.id)).floor.circuit.off
    expect QuarryPart.all.filter(part => off.has(part.id()))
      == [:main_breaker, :feeder_1, :changeover, :standby_breaker, :battery_switch]
  })
}

// ## Testing for dead

test "her card and the crew list show her latest reading, whoever has cut the power"
    with scenarios, test_tabs {
  play(() => {
    quarry = loaded_quarry()
    (ann, bo) = (quarry.trainee("ann", :crusher_belt), quarry.trainee("bo", :stacker_belt))
    tab = open_job(ann, quarry)
    expect readings_on(tab) == [needs_test]
    tab.click("Test for dead")
    expect readings_on(tab) == ["Latest test: Live"]
    wait(1s)
    tab.click("Test for dead")
    expect tab.is_visible(`It still reads "Live".`)

    _ = bo.send(Server.work.turn(quarry.id, QuarryPart.main_breaker.id(), false))
    wait(5s)
    tab.click("Test for dead")
    expect readings_on(tab) == ["Latest test: Dead"]
    expect readings_on(quarry.watch()) == ["Latest test: Dead", needs_test]
    expect logged(quarry) == [
      `ann: Test read "Dead" on Crusher belt`,
      "bo: Turned off Main breaker",
      `ann: Test read "Live" on Crusher belt`,
      `ann: Test read "Live" on Crusher belt`,
    ]
  })
}

test "she can test while she's cleared, but not in a closed plant or once she has finished"
    with scenarios, test_tabs {
  play(() => {
    (quarry, ann) = ann_at_work()
    expect ann.send(testing(quarry, :crusher_belt)) is :dead
    expect ann.send(Server.work.my_job(quarry.id)).job.stage is :cleared
    if each(true, false) {
      quarry.instructor.send(Server.plants.set_closed(quarry.id, true))
      expect ann.send(testing(quarry, :crusher_belt)) fails e and e.message.contains("has closed")
    } else {
      ann.send(handing_back(quarry, :crusher_belt, is_repaired: true))
      expect ann.send(testing(quarry, :crusher_belt)) fails e and e.message.contains("finished")
      tab = open_job(ann, quarry)
      expect not tab.is_visible("Test for dead") and readings_on(tab).is_empty()
      expect readings_on(quarry.watch()).is_empty()
    }
  })
}

test "a test that lapses under her casts no doubt on her clearance" with scenarios, test_tabs {
  play(() => {
    (quarry, ann) = ann_at_work()
    tab = open_job(ann, quarry)

    // Her page next asks about her clearance before it has heard of the cable.
    wait(each(8500ms, 9s, 9500ms, 9900ms))
    quarry.join(:bus_a, :yard_panel)
    expect not becomes_true(15s, () => not tab.is_visible("Cleared to work"))
    expect readings_on(tab) == [needs_test]
  })
}

test "she's refused until she has tested, and has to test again after handing back"
    with scenarios, test_tabs {
  play(() => {
    quarry = loaded_quarry()
    ann = quarry.trainee("ann", :crusher_belt)
    lock_off(ann, quarry, [:feeder_1])
    tab = open_job(ann, quarry)
    tab.click("Ask for clearance")
    expect reasons_on(tab) == [not_tested] and traced_names(tab).is_empty()
    expect tab.texts(css("tbody .reasons")) == [not_tested]
    office = quarry.instructor.open_tab("/plants/{quarry.id}?tab=requests")
    expect office.texts(css("tbody .reasons")) == [not_tested]
    office.click(css("a.row-link"))
    expect office.texts(css("header .reasons")) == [not_tested] and traced_names(office).is_empty()

    earlier = logged(quarry)
    tab.set_network(each(:repeat(5s), :lost_reply(1), :lost_request(1)), only: "test_for_dead")
    tab.click("Test for dead")
    wait(45s)
    expect readings_on(tab) == ["Latest test: Dead"]
    expect logged(quarry) == [`ann: Test read "Dead" on Crusher belt`] + earlier

    tab.click("Ask for clearance")
    expect tab.is_visible("Cleared to work")
    click_each(tab, ["Hand back unfinished", "Ask for clearance"])
    expect reasons_on(tab) == [not_tested]
    expect ann.send(Server.history.requests(quarry.id)).size == 3
  })
}

test "a second refusal gives its own reasons" with scenarios, test_tabs {
  play(() => {
    quarry = loaded_quarry()
    tab = open_job(quarry.trainee("ann", :crusher_belt), quarry)
    tab.click("Ask for clearance")
    expect reasons_on(tab) == [path_is_live, not_tested]
    click_each(tab, ["On Feeder 1", "Turn off", "Hang my lock", "Ask for clearance"])
    expect reasons_on(tab) == [not_tested] and tab.is_visible("Refused again. Test for dead first.")
  })
}

test "a test is her own, and of her own locks" with scenarios, test_tabs {
  play(() => {
    quarry = loaded_quarry()
    (ann, bo) = (quarry.trainee("ann", :screen_belt), quarry.trainee("bo", :screen_belt))
    lock_off(ann, quarry, [:feeder_2])
    tab = open_job(ann, quarry)
    click_each(tab, ["Test for dead", "Ask for clearance"])
    expect readings_on(tab) == ["Latest test: Dead"] and reasons_on(tab) == [path_is_live]
    routes = tab.texts(css(".route > p"))
    expect routes.size == 3 and routes.all(route => route.contains("Changeover"))

    click_each(tab, ["Off Changeover", "Hang my lock", "Ask for clearance"])
    expect reasons_on(tab) == [not_tested]
    tab.click("Test for dead")
    lock_off(bo, quarry, [:feeder_2, :changeover])
    expect ann.send(asking(quarry, :screen_belt)) and not bo.send(asking(quarry, :screen_belt))
    expect reasons_on(open_job(bo, quarry)) == [not_tested]
  })
}

test "her test outlasts a weld elsewhere and a restart, but not a new cable"
    with scenarios, test_tabs {
  play(() => {
    quarry = loaded_quarry()
    Quarry { id, instructor } = quarry
    ann = quarry.trainee("ann", :crusher_belt)
    lock_off(ann, quarry, [:feeder_1])
    expect ann.send(testing(quarry, :crusher_belt)) is :dead
    expect quarry.weld(:feeder_1) fails e and e.message.contains("anyone's lock")
    quarry.weld(:feeder_3)
    sticking = Server.exercise.set_stuck(id, QuarryPart.feeder_3.id(), true)
    expect instructor.send(sticking) fails e and e.message.contains("is welded")
    kill()
    start([])

    joining = Server.design.join(id, QuarryPart.bus_a.id(), QuarryPart.yard_panel.id())
    if each(true, false) {
      instructor.send(joining)
      expect not ann.send(asking(quarry, :crusher_belt))
      expect reasons_on(open_job(ann, quarry)) == [not_tested]
    } else {
      expect ann.send(asking(quarry, :crusher_belt))
      instructor.send(joining)
      expect open_job(ann, quarry).is_visible("Cleared to work")
    }
  })
}

// ## Losing the server

const unconfirmed = "Clearance can't be confirmed"

test "offline, her page stops saying that she's cleared until it has caught up"
    with scenarios, test_tabs {
  play(() => {
    (quarry, ann) = ann_at_work()
    (tab, is_rewired) = (open_job(ann, quarry), each(false, true))
    expect tab.is_visible("Cleared to work") and tab.texts(css("header .badge")) == ["Cleared"]
    tab.set_network(:offline)
    if is_rewired { quarry.join(:battery, :crusher_belt) }
    wait(1m)
    tab.click("Dismiss")
    expect tab.texts(css(".permit h2")) == [unconfirmed]
    expect tab.texts(css("header .badge")) == [unconfirmed]
    expect not tab.screen().contains("No source can reach")

    tab.set_network(:ok)
    answer = if is_rewired { "Stop work" } else { "Cleared to work" }
    expect becomes_true(10s, () => tab.texts(css(".permit h2")) != [unconfirmed])
    expect tab.texts(css(".permit h2")) == [answer]
  })
}

// Her table of requests is left out, since it says what she was told then.
fn says_cleared(tab: BrowserTab) -> Bool {
  tab.texts(css(".permit h2, header .badge, .tile .badge")).any(text => text.starts_with("Cleared"))
}

test "her list of jobs says that she's cleared for just as long as the server is up"
    with scenarios, test_tabs {
  play(() => {
    tab = ann_at_work().1.open_tab("/")
    expect not becomes_true(2m, () => not says_cleared(tab))
    kill()
    wait(1m)
    expect tab.texts(css(".tile .badge")) == [unconfirmed]
    start([])
    expect becomes_true(15s, () => says_cleared(tab))
  })
}

// The browser knows when it's offline, but not when its calls are lost.
type Line = ok | offline | losing_requests | losing_replies

fn set_line(tab: BrowserTab, line: Line) {
  match line {
    :ok => tab.set_network(:ok)
    :offline => tab.set_network(:offline)
    :losing_requests => tab.set_network(:lost_request(every_time), only: "/_calls/", optional: true)
    :losing_replies => tab.set_network(:lost_reply(every_time), only: "/_calls/", optional: true)
  }
}

type Pause = Int where 1 <= it <= 75
type Event = nothing | rewire | switch_screen | put_away

test "her page says that she's cleared only if the server could have said so in the last minute" (
  steps: [(Line, Event, Pause); 4],
) with scenarios, test_tabs {
  set_time_limit(5m)
  play(() => {
    (quarry, ann) = ann_at_work()
    tab = ann.open_tab("/")
    tab.click("Crusher belt")
    var is_cleared = true, is_on_job = true, seconds_unheard = 0
    for (line, event, seconds) in steps {
      set_line(tab, line)
      if event is :rewire {
        quarry.join(:battery, :crusher_belt)
        is_cleared = false
      }

      if event is :put_away { tab.hide() }
      wait(Duration.from_ms(seconds * 1_000))
      seconds_unheard = if is_cleared and line is :ok { 0 } else { seconds_unheard + seconds }

      if event is :put_away { tab.show() }
      if event is :switch_screen {
        // Back and Forward draw a screen's last results at once.
        if is_on_job { tab.back() } else { tab.forward() }
        is_on_job = not is_on_job
      }

      expect seconds_unheard < 60 or not says_cleared(tab)
    }

    tab.set_network(:ok)
    wait(15s)
    expect says_cleared(tab) == is_cleared and not tab.screen().contains(unconfirmed)
  })
}
