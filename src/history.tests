import calls { Seen }
import test_tabs { BrowserTab, css, role }
import server/scenarios { TestClient, wait }
import ./design
import ./main { play }
import ./people { id_of, invited }
import ./sample { QuarryPart }
import ./scenes {
  Quarry, asking, click_each, get_cleared, handing_back, loaded_quarry, open_job, run_a_class,
  test_and_ask, traced_names, unanswered_on,
}
import ./work
import ./plants

fn column(tab: BrowserTab, number: Int) -> List<Text> {
  tab.texts(css("tbody tr > :nth-child({number})"))
}

test "an instructor sees everyone's locks and requests" with scenarios, test_tabs {
  play(() => {
    tab = run_a_class().0.watch()
    expect tab.texts(css(".crew-row .badge")) == ["Cleared", "Refused"]
    expect tab.texts(css(".crew-row small")) == ["Loadout belt · 2 locks", "Stacker belt · 2 locks"]
    expect tab.texts(css(".tag.other")) == ["bo", "2 locks", "ann"]

    tab.click(role(:tab, "Locks 4"))
    expect column(tab, 1) == ["Battery switch", "Feeder 3", "Feeder 4", "Feeder 4"]
    expect column(tab, 2) == ["ann", "bo", "ann", "bo"]

    tab.click(role(:tab, "Requests 2 refused"))
    expect column(tab, 1) == ["ann", "bo", "ann"]
    expect column(tab, 3) == ["Cleared", "Refused", "Refused"]
    expect column(tab, 4) == ["", "Grid supply, Generator", "Battery bank"]
    expect column(tab, 5) == ["", "A path is live", "A path is live"]
  })
}

test "an instructor searches the requests for who skips the test" with scenarios, test_tabs {
  play(() => {
    (quarry, _, _) = run_a_class()
    expect not quarry.trainee("cy", :crusher_belt).send(asking(quarry, :crusher_belt))
    tab = quarry.instructor.open_tab("/plants/{quarry.id}?tab=requests")
    tab.click("Why refused")
    tab.type(css("input[type=search]"), "not tested")
    wait(1s)
    expect column(tab, 1) == ["cy"] and column(tab, 5) == ["A path is live Not tested dead"]
  })
}

test "an old request is traced as it was, however the plant has changed" with scenarios, test_tabs {
  play(() => {
    (quarry, ann, _) = run_a_class()
    quarry.separate(:battery, :battery_switch)
    tab = open_job(ann, quarry)
    expect column(tab, 2) == ["Cleared", "Refused"]
    tab.click(css("a[href$='/1']"))
    expect traced_names(tab) == ["Loadout belt", "Battery switch", "Battery bank"]
    expect tab.count(css(".tag.own")) == 1 and tab.count(css(".tag.other")) == 0
  })
}

test "an old request still names and traces a source that has been removed"
    with scenarios, test_tabs {
  play(() => {
    quarry = loaded_quarry()
    Quarry { id, instructor } = quarry
    (ann, generator) = (quarry.trainee("ann", :crusher_belt), QuarryPart.generator.id())
    expect not test_and_ask(ann, quarry, :crusher_belt)
    wait(1m)
    drawing = instructor.send(Server.plants.one(id)).floor.circuit.layout
    instructor.send(Server.design.remove_part(id, generator, Seen.of(drawing.parts[generator])))
    expect not test_and_ask(ann, quarry, :crusher_belt)

    tab = instructor.open_tab("/plants/{id}?tab=requests")
    expect column(tab, 4) == ["Grid supply, Battery bank", "Grid supply, Generator, Battery bank"]
    tab.click(css("a[href$='/1']"))
    expect traced_names(tab).has("Generator")
  })
}

test "her replay still opens once the plant is closed, but only for her" with scenarios, test_tabs {
  play(() => {
    quarry = loaded_quarry()
    (ann, bo) = (quarry.trainee("ann", :crusher_belt), quarry.trainee("bo", :stacker_belt))
    expect not test_and_ask(ann, quarry, :crusher_belt)
    quarry.instructor.send(Server.plants.set_closed(quarry.id, true))
    expect open_job(ann, quarry).is_visible("Your instructor has closed that plant.")

    replay = quarry.replay_address("ann", 1)
    expect ann.open_tab(replay).texts(css("h1")) == ["ann's request for Crusher belt"]
    expect bo.open_tab(replay).is_visible("There's no such request.")
  })
}

test "a trainee can't read another's requests" with scenarios {
  play(() => {
    (quarry, _, bo) = run_a_class()
    expect bo.send(Server.history.requests(quarry.id)).map(row => row.trainee) == ["bo"]
    peeking = Server.history.replay(quarry.id, id_of(quarry.instructor, "ann"), 1)
    expect bo.send(peeking) fails e and e.kind is :not_found
    expect not quarry.instructor.send(peeking).request.is_granted
  })
}

test "the log has what each trainee did, newest first" with scenarios, test_tabs {
  play(() => {
    (quarry, _, bo) = run_a_class()
    quarry.join(:battery, :loadout_belt)
    bo.send(Server.work.remove_lock(quarry.id, QuarryPart.feeder_3.id()))
    _ = bo.send(Server.work.turn(quarry.id, QuarryPart.feeder_3.id(), true))
    tab = quarry.watch()
    tab.click("Activity")
    (who, deeds, parts) = (column(tab, 1), column(tab, 2), column(tab, 3))
    expect List.filled_by(who.size, i => "{who[i]}: {deeds[i]} {parts[i]}") == [
      "bo: Turned on Feeder 3",
      "bo: Removed a lock from Feeder 3",
      "ann: Lost the clearance for Loadout belt",
      "ann: Was cleared for Loadout belt",
      `ann: Test read "Dead" on Loadout belt`,
      "ann: Hung a lock on Battery switch",
      "bo: Was refused clearance for Stacker belt",
      `bo: Test read "Dead" on Stacker belt`,
      "bo: Hung a lock on Feeder 4",
      "bo: Hung a lock on Feeder 3",
      "bo: Turned off Feeder 3",
      "ann: Was refused clearance for Loadout belt",
      `ann: Test read "Dead" on Loadout belt`,
      "ann: Hung a lock on Feeder 4",
      "ann: Turned off Feeder 4",
    ]
  })
}

test "a try at a stuck switch, a hand-back and a repair are logged for her alone" with scenarios {
  play(() => {
    (quarry, ann, bo) = run_a_class()
    tie = QuarryPart.bus_tie.id()
    quarry.stick(:bus_tie)
    expect ann.send(Server.work.turn(quarry.id, tie, true)) is :already_there
    expect ann.send(Server.work.turn(quarry.id, tie, false)) is :stuck
    ann.send(handing_back(quarry, :loadout_belt))
    expect test_and_ask(ann, quarry, :loadout_belt)
    ann.send(handing_back(quarry, :loadout_belt, is_repaired: true))

    rows = ann.send(Server.history.activity(quarry.id)).rows
    expect rows[..6].map(row => "{row.deed} {row.part}") == [
      "Repaired Loadout belt",
      "Was cleared for Loadout belt",
      `Test read "Dead" on Loadout belt`,
      "Handed back Loadout belt",
      "Found stuck Bus tie",
      "Was cleared for Loadout belt",
    ]
    expect bo.send(Server.history.activity(quarry.id)).rows.map(row => row.trainee)
      == List.filled(5, "bo")
  })
}

test "a second refusal has its own record, with the switches found stuck by then" with scenarios {
  play(() => {
    (quarry, _, bo) = run_a_class()
    tie = QuarryPart.bus_tie.id()
    for switch in [QuarryPart.bus_tie, :main_breaker] { quarry.stick(switch) }
    _ = bo.send(Server.work.turn(quarry.id, tie, false))
    expect not test_and_ask(bo, quarry, :stacker_belt)

    bo_id = id_of(quarry.instructor, "bo")
    expect bo.send(Server.history.replay(quarry.id, bo_id, 1)).floor.stuck.is_empty()
    expect bo.send(Server.history.replay(quarry.id, bo_id, 2)).floor.stuck == [tie]
    expect quarry.instructor.send(Server.plants.one(quarry.id)).refusal_count == 3
  })
}

// Each has locked off Feeder 1, and is cleared for Crusher belt. Returns Bo.
fn two_sams_and_bo() -> (Quarry, TestClient) {
  quarry = loaded_quarry()
  crew = [("sam1", "Sam Lee"), ("sam2", "sam  lee"), ("bo", "bo")].map(((name, shown_as)) => {
    (trainee, _) = invited(name, shown_as: shown_as)
    quarry.give_job(name, :crusher_belt)
    get_cleared(trainee, quarry, :crusher_belt, [:feeder_1])
    trainee
  })

  (quarry, crew[2])
}

test "an instructor sees the address beside each of two names that read the same"
    with scenarios, test_tabs {
  play(() => {
    (quarry, _) = two_sams_and_bo()
    (first, second) = ("Sam Lee (sam1@example.com)", "sam lee (sam2@example.com)")
    tab = quarry.watch()
    expect tab.texts(css(".crew-row strong")) == [first, "bo", second]
    tab.type("Switch", "Feeder 1")
    expect tab.texts(css(".lock-line strong")) == [first, second, "bo"]
    tab.click(role(:tab, "Locks 3"))
    expect column(tab, 2) == [first, second, "bo"]
    tab.click("Activity")
    expect column(tab, 1) == ["bo", "bo", "bo", second, second, second, first, first, first, first]

    click_each(tab, ["More", "Close to trainees"])
    expect tab.has_text(css("dialog"), "{first}, bo, {second}.")
    tab.click("Close the plant")
    expect unanswered_on(tab) == [first, "bo", second].map(name => "{name} · Crusher belt")

    tab.click(role(:tab, "Requests"))
    expect column(tab, 1) == ["bo", second, first]
    tab.click(css("a[href*='{id_of(quarry.instructor, "sam2")}']"))
    expect tab.texts(css("h1")) == ["{second}'s request for Crusher belt"]
  })
}

test "a trainee is sent neither namesake's address" with scenarios, test_tabs {
  play(() => {
    (quarry, bo) = two_sams_and_bo()
    tab = bo.open_tab("/")
    tab.click("Crusher belt")
    expect tab.texts(css(".crew-row strong")) == ["Sam Lee", "sam lee"]
    tab.click(css("a.row-link"))
    expect tab.texts(css("h1")) == ["bo's request for Crusher belt"]
    tab.visit("/plants/{quarry.id}")
    expect not (tab.received_text().contains("sam1") or tab.received_text().contains("sam2"))
    expect bo.send(Server.people.namesakes()) fails e and e.kind is :forbidden
  })
}
