// Scenes for the advice on a clearance, which the page works out with share/advice.stet.
import calls { Edit }
import test_tabs { BrowserTab, css }
import server/scenarios { TestClient, becomes_true, kill, start, wait }
import ../share/advice
import ../share/floor { Floor }
import ../share/layout { PartName }
import ./design
import ./exercise
import ./history
import ./main { play }
import ./people { id_of }
import ./plants
import ./sample { QuarryPart }
import ./scenes {
  Quarry, click_each, get_cleared, handing_back, is_above, loaded_quarry, lock_off, open_job,
  test_and_ask, testing,
}
import ./work

const blackout: List<QuarryPart> = [:main_breaker, :standby_breaker, :battery_switch]
const all_four = "Loadout belt, Return belt, Screen belt, Stacker belt"
const nothing_needless = "Nothing is stopped needlessly."

fn line(conveyors: Str, switches: Str) -> Text {
  "Stopped needlessly: {conveyors}. Locking off {switches} would have done, barring a hidden fault."
}

fn advice_on(tab: BrowserTab) -> List<Text> { tab.texts(css(".advice")) }

fn comes_to_say(tab: BrowserTab, words: Text) -> Bool {
  becomes_true(5s, () => advice_on(tab) == [words])
}

// The advice in the replay of one of Ann's requests, which is the same for the instructor.
fn replayed(ann: TestClient, quarry: Quarry, number: Int) -> List<Text> {
  address = quarry.replay_address("ann", number)
  (hers, his) = (ann.open_tab(address), quarry.instructor.open_tab(address))
  expect hers.has_text(css("h1"), "ann's request") and advice_on(his) == advice_on(hers)
  advice_on(hers)
}

test "a blackout gets her advice, from when she's cleared until she has finished"
    with scenarios, test_tabs {
  play(() => {
    quarry = loaded_quarry()
    ann = quarry.trainee("ann", :crusher_belt)
    lock_off(ann, quarry, blackout)
    (tab, office) = (open_job(ann, quarry), quarry.watch())
    tab.click("Test for dead")
    expect advice_on(tab).is_empty() and advice_on(office).is_empty()

    tab.click("Ask for clearance")
    expect advice_on(tab) == [
      "Stopped needlessly: Loadout belt, Return belt, Screen belt, Stacker belt. "
        + "Locking off Crusher isolator would have done, barring a hidden fault.",
    ]
    expect comes_to_say(office, "Stopped needlessly: {all_four}.")

    click_each(tab, ["I've finished the repair", "All clear"])
    expect tab.is_visible("Repair finished") and advice_on(tab).is_empty()
    expect becomes_true(5s, () => advice_on(office).is_empty())
    for switch in blackout { ann.send(Server.work.remove_lock(quarry.id, switch.id())) }
    expect becomes_true(5s, () => tab.is_visible("Job complete")) and advice_on(tab).is_empty()
    expect advice_on(office).is_empty()
    expect replayed(ann, quarry, 1) == [line(all_four, "Crusher isolator")]
  })
}

test "a refusal brings no advice, and a lock that she hangs while she's cleared changes it"
    with scenarios, test_tabs {
  play(() => {
    quarry = loaded_quarry()
    ann = quarry.trainee("ann", :crusher_belt)
    expect not test_and_ask(ann, quarry, :crusher_belt)
    tab = open_job(ann, quarry)
    expect tab.is_visible("Clearance refused") and advice_on(tab).is_empty()

    click_each(tab, ["On Feeder 1", "Turn off", "Hang my lock", "Test for dead"])
    expect advice_on(tab).is_empty()
    tab.click("Ask for clearance")
    expect advice_on(tab) == [nothing_needless] and advice_on(quarry.watch()).is_empty()
    click_each(tab, ["On Feeder 4", "Turn off", "Hang my lock"])
    expect advice_on(tab) == [line("Loadout belt", "Crusher isolator")]
    expect replayed(ann, quarry, 1).is_empty() and replayed(ann, quarry, 2) == [nothing_needless]
  })
}

test "a conveyor that has to stop with hers isn't stopped needlessly" with scenarios, test_tabs {
  play(() => {
    quarry = loaded_quarry()
    tab = open_job(quarry.cleared_trainee("ann", :screen_belt, [:feeder_2, :changeover]), quarry)
    expect advice_on(tab) == [nothing_needless] and tab.is_visible("Stopped Return belt")

    wider = loaded_quarry()
    bo = wider.cleared_trainee("bo", :screen_belt, [:main_breaker, :bus_tie, :changeover])
    expect advice_on(open_job(bo, wider))
      == [line("Crusher belt, Loadout belt, Stacker belt", "Changeover, Feeder 2")]
  })
}

test "her advice follows what another trainee does" with scenarios, test_tabs {
  play(() => {
    quarry = loaded_quarry()
    ann = quarry.cleared_trainee("ann", :crusher_belt, [:crusher_isolator, :main_breaker])
    (tab, bo) = (open_job(ann, quarry), quarry.trainee("bo", :stacker_belt))
    expect advice_on(tab) == [line(all_four, "Crusher isolator")]
    lock_off(bo, quarry, [:feeder_3])
    expect comes_to_say(tab, line("Loadout belt, Return belt, Screen belt", "Crusher isolator"))
    _ = bo.send(Server.work.turn(quarry.id, QuarryPart.standby_breaker.id(), true))
    expect comes_to_say(tab, nothing_needless)
    expect replayed(ann, quarry, 1) == [line(all_four, "Crusher isolator")]
  })
}

test "her advice passes over a switch that she has found to be stuck on or welded"
    with scenarios, test_tabs {
  play(() => {
    (quarry, isolator) = (loaded_quarry(), QuarryPart.crusher_isolator.id())
    (ann, is_stuck) = (quarry.trainee("ann", :crusher_belt), each(true, false))
    if is_stuck {
      quarry.stick(:crusher_isolator)
      expect ann.send(Server.work.turn(quarry.id, isolator, false)) is :stuck
    } else {
      quarry.weld(:crusher_isolator)
      lock_off(ann, quarry, [:crusher_isolator])
      expect not test_and_ask(ann, quarry, :crusher_belt)
    }

    get_cleared(ann, quarry, :crusher_belt, blackout)
    expect advice_on(open_job(ann, quarry)) == [line(all_four, "Feeder 1")]

    quarry.instructor.send(Server.exercise.set_stuck(quarry.id, isolator, false))
    quarry.instructor.send(Server.exercise.set_welded(quarry.id, isolator, false))
    expect advice_on(open_job(ann, quarry)) == [line(all_four, "Crusher isolator")]
    expect replayed(ann, quarry, if is_stuck { 1 } else { 2 }) == [line(all_four, "Feeder 1")]
  })
}

test "her advice doesn't give away a fault that she hasn't found" with scenarios, test_tabs {
  play(() => {
    quarry = loaded_quarry()
    if each(true, false) { quarry.stick(:feeder_2) } else { quarry.weld(:feeder_2) }

    ann = quarry.cleared_trainee("ann", :screen_belt, [:main_breaker, :bus_tie, :changeover])
    hers = line("Crusher belt, Loadout belt, Stacker belt", "Changeover, Feeder 2")
    expect advice_on(open_job(ann, quarry)) == [hers] and replayed(ann, quarry, 1) == [hers]

    // The instructor knows that she could have done no better.
    office = quarry.watch()
    expect office.texts(css(".crew-row .badge")) == ["Cleared"] and advice_on(office).is_empty()
  })
}

test "her advice doesn't vouch for a switch that she has just seen fail" with scenarios, test_tabs {
  play(() => {
    (quarry, is_welded) = (loaded_quarry(), each(true, false))
    ann = quarry.trainee("ann", :crusher_belt)
    if is_welded { quarry.weld(:crusher_isolator) }
    lock_off(ann, quarry, [:crusher_isolator])
    expect ann.send(testing(quarry, :crusher_belt)) == if is_welded { :live } else { :dead }
    get_cleared(ann, quarry, :crusher_belt, blackout)

    hers = "Stopped needlessly: {all_four}. "
      + "Locking off Crusher isolator would have done, barring a hidden fault."
    expect advice_on(open_job(ann, quarry)) == [hers] and replayed(ann, quarry, 1) == [hers]
  })
}

test "two trainees who share a blackout aren't blamed for each other's conveyors"
    with scenarios, test_tabs {
  play(() => {
    quarry = loaded_quarry()
    ann = quarry.cleared_trainee("ann", :crusher_belt, blackout)
    bo = quarry.cleared_trainee("bo", :stacker_belt, blackout)
    three = "Loadout belt, Return belt, Screen belt"
    expect advice_on(open_job(ann, quarry)) == [line(three, "Crusher isolator")]
    for tab in [open_job(bo, quarry), bo.open_tab(quarry.replay_address("bo", 1))] {
      expect advice_on(tab) == [line(three, "Changeover, Feeder 3")]
    }

    expect advice_on(quarry.watch()) == List.filled(2, "Stopped needlessly: {three}.")
    expect replayed(ann, quarry, 1) == [line(all_four, "Crusher isolator")]
  })
}

test "she's blamed for Bo's conveyor only once he has handed it back" with scenarios, test_tabs {
  play(() => {
    quarry = loaded_quarry()
    bo = quarry.cleared_trainee("bo", :stacker_belt, [:feeder_3, :changeover])
    ann = quarry.cleared_trainee("ann", :crusher_belt, [:crusher_isolator, :changeover])
    (tab, office) = (open_job(ann, quarry), quarry.watch())
    expect advice_on(tab) == [nothing_needless] and advice_on(office).is_empty()

    bo.send(handing_back(quarry, :stacker_belt))
    expect comes_to_say(tab, line("Stacker belt", "Crusher isolator"))
    expect comes_to_say(office, "Stopped needlessly: Stacker belt.")
    expect replayed(ann, quarry, 1) == [nothing_needless]
  })
}

test "she's blamed for a shared conveyor only once all of its crew have finished"
    with scenarios, test_tabs {
  play(() => {
    quarry = loaded_quarry()
    bo = quarry.cleared_trainee("bo", :stacker_belt, [:feeder_3, :changeover])
    cy = quarry.cleared_trainee("cy", :stacker_belt, [:feeder_3, :changeover])
    ann = quarry.cleared_trainee("ann", :crusher_belt, [:crusher_isolator, :changeover])
    tab = open_job(ann, quarry)
    expect tab.texts(css(".crew-row strong")) == ["bo", "cy"]
    expect tab.texts(css(".crew-row .badge")) == ["At work", "At work"]
    expect advice_on(tab) == [nothing_needless]

    bo.send(handing_back(quarry, :stacker_belt, is_repaired: true))
    expect becomes_true(5s, () => tab.texts(css(".crew-row strong")) == ["cy"])
    expect advice_on(tab) == [nothing_needless]

    cy.send(handing_back(quarry, :stacker_belt, is_repaired: true))
    expect becomes_true(5s, () => tab.count(css(".crew-row")) == 0)
    expect advice_on(tab) == [line("Stacker belt", "Crusher isolator")]
  })
}

test "a switch that she turned off counts against her, until someone moves it"
    with scenarios, test_tabs {
  play(() => {
    (quarry, breaker) = (loaded_quarry(), QuarryPart.main_breaker.id())
    (ann, bo) = (quarry.trainee("ann", :crusher_belt), quarry.trainee("bo", :stacker_belt))
    lock_off(ann, quarry, [:crusher_isolator])
    click_each(open_job(ann, quarry), ["On Main breaker", "Turn off"])
    expect test_and_ask(ann, quarry, :crusher_belt)
    for _ in 0..2 {
      expect advice_on(open_job(ann, quarry)) == [line(all_four, "Crusher isolator")]
      expect advice_on(quarry.watch()) == ["Stopped needlessly: {all_four}."]
      kill()
      start([])
    }

    for is_on in [true, false] {
      expect bo.send(Server.work.turn(quarry.id, breaker, is_on)) is :moved
    }

    expect advice_on(open_job(ann, quarry)) == [nothing_needless]
    expect ann.send(Server.work.turn(quarry.id, breaker, false)) is :already_there
    expect advice_on(open_job(ann, quarry)) == [nothing_needless]
    expect replayed(ann, quarry, 1) == [line(all_four, "Crusher isolator")]
  })
}

test "a switch that she turned off on an earlier job still counts" with scenarios, test_tabs {
  play(() => {
    quarry = loaded_quarry()
    ann = quarry.trainee("ann", :crusher_belt)
    expect ann.send(Server.work.turn(quarry.id, QuarryPart.feeder_4.id(), false)) is :moved
    quarry.give_job("ann", :stacker_belt)
    get_cleared(ann, quarry, :stacker_belt, [:feeder_3, :changeover])
    expect advice_on(open_job(ann, quarry)) == [line("Loadout belt", "Changeover, Feeder 3")]
  })
}

test "a turn doesn't count if it was made from the plant's page, or in the plant that was copied"
    with scenarios, test_tabs {
  play(() => {
    (original, breaker) = (loaded_quarry(), QuarryPart.main_breaker.id())
    (ida, is_copied) = (copy original.instructor, each(true, false))
    (ida_id, belt) = (id_of(ida, "admin"), QuarryPart.crusher_belt.id())
    ida.send(Server.exercise.assign(original.id, [ida_id], belt, ""))
    var quarry = copy original
    if is_copied {
      expect ida.send(Server.work.turn(original.id, breaker, false)) is :moved
      quarry.id = ida.send(Server.plants.make_copy(original.id))
      ida.send(Server.exercise.assign(quarry.id, [ida_id], belt, ""))
    } else {
      ida.send(Server.exercise.turn(quarry.id, breaker, false))
    }

    get_cleared(ida, quarry, :crusher_belt, [:crusher_isolator])
    tab = open_job(ida, quarry)
    expect tab.is_visible("Stopped Screen belt") and advice_on(tab) == [nothing_needless]
  })
}

test "she isn't sent who else has turned a switch off" with scenarios {
  play(() => {
    quarry = loaded_quarry()
    lock_off(quarry.trainee("bo", :stacker_belt), quarry, [:feeder_3])
    ann = quarry.cleared_trainee("ann", :crusher_belt, [:feeder_1])
    mine = ann.send(Server.work.my_job(quarry.id))
    replay = ann.send(Server.history.replay(quarry.id, mine.trainee_id, 1))
    for floor in [mine.floor, replay.floor] {
      expect floor.turned_off_by.keys() == [QuarryPart.feeder_1.id()]
    }
  })
}

test "a conveyor that no source can reach needed no lock" with scenarios, test_tabs {
  play(() => {
    quarry = loaded_quarry()
    quarry.separate(:bus_a, :feeder_1)
    expect advice_on(open_job(quarry.cleared_trainee("ann", :crusher_belt, [:feeder_3]), quarry))
      == ["Stopped needlessly: Stacker belt. No lock was needed."]
  })
}

test "names are in alphabetical order, whatever their case or accents" with scenarios, test_tabs {
  play(() => {
    quarry = loaded_quarry()
    tab = open_job(quarry.cleared_trainee("ann", :crusher_belt, blackout), quarry)
    for (part, name) in [
      (QuarryPart.stacker_belt, "belt 2"),
      (:return_belt, "Belt 10"),
      (:screen_belt, "Élévateur"),
    ] {
      renaming = Edit.of(PartName(part.label), PartName(name))
      _ = quarry.instructor.send(Server.design.rename_part(quarry.id, part.id(), renaming))
    }

    expect comes_to_say(tab, line("belt 2, Belt 10, Élévateur, Loadout belt", "Crusher isolator"))
  })
}

type Ending = handing_back | rewiring | losing_the_server

test "her advice goes whenever her card stops saying that she's cleared" with scenarios, test_tabs {
  play(() => {
    quarry = loaded_quarry()
    tab = open_job(quarry.cleared_trainee("ann", :crusher_belt, blackout), quarry)
    expect advice_on(tab).size == 1
    match each(Ending.handing_back, :rewiring, :losing_the_server) {
      :handing_back => tab.click("Hand back unfinished")
      :rewiring => quarry.join(:battery, :crusher_belt)
      :losing_the_server => tab.set_network(:offline)
    }

    wait(1m)
    expect not tab.is_visible("Cleared to work") and advice_on(tab).is_empty()
  })
}

test "reading the advice changes neither the plant nor its records" with scenarios, test_tabs {
  play(() => {
    quarry = loaded_quarry()
    Quarry { id, instructor } = quarry
    ann = quarry.cleared_trainee("ann", :crusher_belt, blackout)
    plant = instructor.send(Server.plants.one(id))
    asked = instructor.send(Server.history.requests(id))
    log = instructor.send(Server.history.activity(id))

    shown = advice_on(open_job(ann, quarry)) + advice_on(quarry.watch()) + replayed(ann, quarry, 1)
    wait(1m)
    expect shown.size == 3 and instructor.send(Server.plants.one(id)) == plant
    expect instructor.send(Server.history.requests(id)) == asked
    expect instructor.send(Server.history.activity(id)) == log
  })
}

test "on a phone, her job opens with all of the advice and her next step in view"
    with scenarios, test_tabs {
  play(() => {
    quarry = loaded_quarry()
    tab = quarry.cleared_trainee("ann", :crusher_belt, blackout).open_tab("/")
    tab.resize(390, 800)
    tab.click("Crusher belt")
    links = tab.bounding_box(css("nav")).y
    expect advice_on(tab) == [line(all_four, "Crusher isolator")]
    expect is_above(tab, css(".advice"), links) and is_above(tab, "I've finished the repair", links)
    expect not tab.overflows_horizontally(css("html"))
  })
}

// ## What her screen vouches for

// Whether the instructor's plant, with all its faults, has a path to her conveyor around these.
fn is_really_fed(quarry: Quarry, conveyor: QuarryPart, switches: [QuarryPart]) -> Bool {
  floor = quarry.instructor.send(Server.plants.one(quarry.id)).floor
  sound = switches.map(switch => switch.id()).filter(id => floor.lockable().has(id))
  floor.circuit.reaches_source(conveyor.id(), sound)
}

// The sentences on the screen that have these words, and don't own to a doubt.
fn flat_statements(tab: BrowserTab, words: [Str]) -> List<Text> {
  tab.texts(css("main h2, main p"))
    .flat_map(text => text.split('.').list().map(sentence => Text(sentence)))
    .filter(sentence => words.any(word => sentence.contains(word)))
    .filter(sentence => not (sentence.contains("looks") or sentence.contains("barring")))
}

test "whichever switch is welded, what her screen says flatly is true of the real plant"
    with scenarios, test_tabs {
  set_time_limit(5m)
  play(() => {
    (conveyor, nearest) = each(
      (QuarryPart.crusher_belt, List<QuarryPart>() + [:crusher_isolator]),
      (:screen_belt, [:feeder_2, :changeover]),
      (:loadout_belt, [:feeder_4, :battery_switch]),
    )
    (quarry, faulty) = (loaded_quarry(), each(QuarryPart.all.filter(it => it.kind is :switch)))
    quarry.weld(faulty)
    ann = quarry.trainee("ann", conveyor)
    expect not test_and_ask(ann, quarry, conveyor)
    lock_off(ann, quarry, nearest)
    is_fed = is_really_fed(quarry, conveyor, nearest)
    expect not is_fed or flat_statements(open_job(ann, quarry), ["No source", "No path"]).is_empty()

    lock_off(ann, quarry, blackout.filter(it => not nearest.has(it)))
    if not test_and_ask(ann, quarry, conveyor) { return }
    for tab in [open_job(ann, quarry), ann.open_tab(quarry.replay_address("ann", 2))] {
      expect not is_fed or flat_statements(tab, ["would have done"]).is_empty()
    }
  })
}

// ## Against the slow model

// This plays generated classes, and compares each piece of advice with the slow model. The scene
// keeps its own note of who turned what off, and of who is cleared.

// Each of these stops some conveyor other than Ann's.
table Switch | part: QuarryPart {
  main       | :main_breaker
  tie        | :bus_tie
  screens    | :feeder_2
}

const anns_belt = QuarryPart.crusher_belt.id()

type Who = ann | bo | instructor

type Step =
  | turns_off(Who, Switch)
  | turns_on(Who, Switch)
  | ann_turns_off(Switch)  // so that this is drawn more often
  | ann_locks_and_unlocks(Switch)
  | sticks(Switch)
  | bo_starts_or_stops
  | ann_gets_the_job_again

type Class {
  quarry: Quarry,
  ann: TestClient,
  ann_id: Text,
  bo: TestClient,
  anns_turns: List<Int> = [],
  is_bo_cleared: Bool = false,
}

// Ann is cleared. She shares Changeover with Bo, so his conveyor can be laid at her door.
fn Class.new() -> Class {
  quarry = loaded_quarry()
  ann = quarry.cleared_trainee("ann", :crusher_belt, [:crusher_isolator, :changeover])
  bo = quarry.trainee("bo", :stacker_belt)
  lock_off(bo, quarry, [:feeder_3, :changeover])
  Class { ann_id: id_of(quarry.instructor, "ann"), quarry, ann, bo }
}

fn Class.anns_floor(self) -> Floor { @ann.send(Server.work.my_job(@quarry.id)).floor }

fn Class.is_off(self, id: Int) -> Bool { @anns_floor().circuit.off.has(id) }

fn Class.turn(edit self, who: Who, id: Int, is_on: Bool) {
  was_off = @is_off(id)
  _ = match who {
    :ann => @ann.post_call(Server.work.turn(@quarry.id, id, is_on))
    :bo => @bo.post_call(Server.work.turn(@quarry.id, id, is_on))
    :instructor => @quarry.instructor.post_call(Server.exercise.turn(@quarry.id, id, is_on))
  }

  if @is_off(id) == was_off { return }
  @anns_turns.retain(other => other != id)
  if who is :ann and not is_on { @anns_turns.push(id) }
}

fn Class.take_step(edit self, step: Step) {
  match step {
    :turns_off(who, switch) => @turn(who, switch.part.id(), false)
    :turns_on(who, switch) => @turn(who, switch.part.id(), true)
    :ann_turns_off(switch) => @turn(:ann, switch.part.id(), false)
    :ann_locks_and_unlocks(switch) => {
      if not @is_off(switch.part.id()) { return }
      @ann.send(Server.work.hang_lock(@quarry.id, switch.part.id()))
      @ann.send(Server.work.remove_lock(@quarry.id, switch.part.id()))
    }
    :sticks(switch) => @quarry.stick(switch.part)
    :bo_starts_or_stops => {
      if @is_bo_cleared {
        @bo.send(handing_back(@quarry, :stacker_belt))
      } else {
        expect test_and_ask(@bo, @quarry, :stacker_belt)
      }

      @is_bo_cleared = not @is_bo_cleared
    }
    :ann_gets_the_job_again => @quarry.give_job("ann", :crusher_belt)
  }
}

// The conveyors that the model names for Ann, by the faults on this floor.
fn Class.expected(self, floor: Floor) -> List<Int> {
  at_work: List<Int> = if @is_bo_cleared { [QuarryPart.stacker_belt.id()] } else { [] }
  advice.model_advice(floor, anns_belt, @ann_id, @anns_turns, at_work).1.sorted()
}

// And those that a screen names, if it's sent this floor.
fn Class.named(self, floor: Floor) -> List<Int> {
  advice.stopped_needlessly(floor, anns_belt, @ann_id).sorted()
}

test "her card, the crew list and each replay name the model's conveyors, whoever did what" (
  steps: [Step; 10],
) with scenarios {
  set_time_limit(5m)
  play(() => {
    var class = Class(), replays = List<List<Int>>()
    (quarry, ann) = (copy class.quarry, copy class.ann)
    for step in steps {
      ann.send(handing_back(quarry, :crusher_belt))
      class.take_step(step)
      expect test_and_ask(ann, quarry, :crusher_belt)

      (hers, his) = (class.anns_floor(), quarry.instructor.send(Server.plants.one(quarry.id)).floor)
      expect class.named(hers) == class.expected(hers) and class.named(his) == class.expected(his)
      replays.push(class.expected(hers))
    }

    for i, expected in replays {
      replay = ann.send(Server.history.replay(quarry.id, class.ann_id, i + 2))
      expect class.named(replay.floor) == expected
    }
  })
}
