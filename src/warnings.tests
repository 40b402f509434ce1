import calls { Seen }
import test_tabs { css }
import server/scenarios { TestClient, becomes_true, wait }
import ./account { sign_in_by_form }
import ./exercise
import ./history
import ./main { play }
import ./people { id_of }
import ./scenes {
  Quarry, ann_at_work, answer_warning, click_each, get_cleared, loaded_quarry, lock_off, logged,
  open_job, rewired, test_and_ask, unanswered_on, warnings_on,
}
import ./work

// Her conveyor has no cable, so she has needed no lock.
fn ann_at_work_with_no_lock() -> (Quarry, TestClient) {
  quarry = loaded_quarry()
  quarry.separate(:crusher_isolator, :crusher_belt)
  ann = quarry.cleared_trainee("ann", :crusher_belt, [])
  (quarry, ann)
}

fn take_back_anns_job(quarry: Quarry, ann: TestClient) {
  mine = ann.send(Server.work.my_job(quarry.id))
  quarry.instructor.send(Server.exercise.take_back(quarry.id, mine.trainee_id, Seen.of(mine.job)))
}

test "her warning outlasts a new job, and she can't ask until she has answered it"
    with scenarios, test_tabs {
  play(() => {
    (quarry, ann) = ann_at_work()
    quarry.join(:battery, :crusher_belt)
    quarry.give_job("ann", :stacker_belt)
    tab = open_job(ann, quarry)
    expect tab.is_visible("Stop work") and warnings_on(tab) == [rewired]

    tab.click("Ask for clearance")
    expect tab.screen().contains(`Press "I've stopped work" before you ask.`)
    expect ann.send(Server.history.requests(quarry.id)).size == 1

    click_each(tab, ["I've stopped work", "Ask for clearance"])
    expect tab.is_visible("Clearance refused") and not tab.is_visible("Stop work")
    expect ann.send(Server.history.requests(quarry.id)).size == 2
  })
}

test "her warning outlasts her job being taken back" with scenarios, test_tabs {
  play(() => {
    (quarry, ann) = ann_at_work_with_no_lock()
    quarry.join(:battery, :crusher_belt)
    take_back_anns_job(quarry, ann)
    tab = ann.open_tab("/")
    expect tab.has_text(css(".empty"), "You have no job yet.")
    expect tab.is_visible("Stop work") and warnings_on(tab) == [rewired]

    for other in [quarry.trainee("bo", :stacker_belt), quarry.instructor] {
      for number in 0..=2 { other.send(Server.warnings.answer(quarry.id, number)) }
      expect other.send(Server.warnings.mine()) == some([])
    }

    _ = quarry.copied()
    tab.reload()
    expect warnings_on(tab) == [rewired]
    tab.click("I've stopped work")
    expect not tab.is_visible("Stop work")
    expect logged(quarry) == [
      "ann: Stopped work on Crusher belt",
      "ann: Lost the clearance for Crusher belt",
      "ann: Was cleared for Crusher belt",
      `ann: Test read "Dead" on Crusher belt`,
    ]
  })
}

test "the plant's page lists who hasn't answered, even once her job has gone"
    with scenarios, test_tabs {
  play(() => {
    (quarry, ann) = ann_at_work_with_no_lock()
    (bo, cy) = (quarry.trainee("bo", :crusher_belt), quarry.trainee("cy", :stacker_belt))
    lock_off(cy, quarry, [:feeder_3, :changeover])
    expect test_and_ask(bo, quarry, :crusher_belt) and test_and_ask(cy, quarry, :stacker_belt)
    tab = quarry.watch()
    expect tab.count(css(".unanswered")) == 0

    quarry.join(:battery, :crusher_belt)
    take_back_anns_job(quarry, ann)
    expect becomes_true(5s, () => unanswered_on(tab) == ["ann · Crusher belt", "bo · Crusher belt"])
    answer_warning(bo)
    expect becomes_true(5s, () => unanswered_on(tab) == ["ann · Crusher belt"])

    tab.click("More")
    tab.click("Copy for a new class")
    expect tab.is_visible("Ridgeway Quarry (copy)") and tab.count(css(".unanswered")) == 0
  })
}

test "a warning reaches whichever screen she has open" with scenarios, test_tabs {
  play(() => {
    (quarry, ann) = ann_at_work()
    (job, replay) = ("/jobs/{quarry.id}", quarry.replay_address("ann", 1))
    others: List<Text> = ["/", "/account", "/people", "/nowhere", "/forgot-password", "/reset"]
    tab = ann.open_tab(([job, replay] + others)[each(0..8)])
    quarry.join(:battery, :crusher_belt)
    expect becomes_true(5s, () => warnings_on(tab) == [rewired])
  })
}

test "Back doesn't take her warning away, even offline" with scenarios, test_tabs {
  play(() => {
    (quarry, ann) = ann_at_work()
    tab = ann.open_tab("/")
    tab.click("Crusher belt")
    quarry.join(:battery, :crusher_belt)
    expect becomes_true(5s, () => warnings_on(tab) == [rewired])
    tab.set_network(:offline)
    tab.back()
    expect not becomes_true(1m, () => warnings_on(tab) != [rewired])
  })
}

test "her warning is hidden when her session ends, and new ones come once she signs in again"
    with scenarios, test_tabs {
  play(() => {
    (quarry, ann) = ann_at_work()
    (tab, ann_id) = (open_job(ann, quarry), id_of(quarry.instructor, "ann"))
    is_warned_first = each(true, false)
    if is_warned_first { quarry.join(:battery, :crusher_belt) }
    for is_disabled in [true, false] {
      quarry.instructor.send(Server.people.set_disabled(ann_id, is_disabled))
    }

    expect becomes_true(1m, () => tab.is_visible("Your session has ended."))
    expect warnings_on(tab).is_empty()
    sign_in_by_form(tab, "ann", "a-password")
    wait(5s)
    if not is_warned_first { quarry.join(:battery, :crusher_belt) }
    expect becomes_true(5s, () => warnings_on(tab) == [rewired])
  })
}

test "warnings from two plants are answered one at a time" with scenarios, test_tabs {
  play(() => {
    (quarry, ann) = ann_at_work()
    second = quarry.copied()
    second.give_job("ann", :crusher_belt)
    quarry.join(:battery, :crusher_belt)
    get_cleared(ann, second, :crusher_belt, [:feeder_1])
    second.join(:battery, :crusher_belt)

    tab = ann.open_tab("/")
    in_copy = rewired.replace("Quarry", "Quarry (copy)")
    expect warnings_on(tab) == [rewired, in_copy]
    tab.click(css(".stop-work > :first-child button"))
    expect warnings_on(tab) == [in_copy]
  })
}

test "an answer to an earlier warning doesn't end a later one" with scenarios {
  play(() => {
    (quarry, ann) = ann_at_work()
    quarry.join(:battery, :crusher_belt)
    earlier = (ann.send(Server.warnings.mine()) else [])[0]
    answer_warning(ann)
    quarry.separate(:battery, :crusher_belt)
    expect test_and_ask(ann, quarry, :crusher_belt)

    quarry.join(:battery, :crusher_belt)
    ann.send(Server.warnings.answer(quarry.id, earlier.request_number))
    expect ann.send(Server.warnings.mine())?.size == 1
  })
}
