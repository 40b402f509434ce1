import test_tabs { css, open_tab }
import server/scenarios { becomes_true, kill, start, wait }
import ./account { join_by_form, joined, signed_in }
import ./main { play }
import ./scenes {
  ann_at_work, asking, click_each, get_cleared, loaded_quarry, logged, open_job, run_a_class,
  test_and_ask, unanswered_on, warnings_on,
}
import ./work

test "an instructor adds plants, and the newest comes first" with scenarios, test_tabs {
  play(() => {
    tab = signed_in("admin").open_tab("/")
    for name in ["Quarry", "Mill"] {
      tab.type("Name of a new plant", name)
      tab.click("Add plant")
      tab.click("Plants")
    }

    expect tab.texts(css(".tile h3")) == ["Mill", "Quarry"]
  })
}

test "someone who joins is a trainee, and can't add a plant" with scenarios, test_tabs {
  play(() => {
    tab = open_tab("/")
    join_by_form(tab, "ann")
    expect tab.is_visible("Sign out") and not tab.is_visible("Add plant")
    expect joined("bo").send(Server.plants.create("Mine")) fails e and e.kind is :forbidden
  })
}

test "the sample quarry is drawn whole, with its backups switched off" with scenarios, test_tabs {
  play(() => {
    tab = signed_in("admin").open_tab("/")
    tab.click("Load the sample quarry")
    expect tab.count(css(".part")) == 22 and tab.count(css(".cable")) == 22
    expect tab.texts(css(".part.off .name")) == ["Changeover", "Standby breaker", "Battery switch"]
    expect tab.texts(css(".kind-conveyor .state")) == List.filled(5, "Running")
  })
}

test "a copy starts with no locks, jobs or requests" with scenarios, test_tabs {
  play(() => {
    (quarry, _, _) = run_a_class()
    quarry.stick(:bus_tie)
    tab = quarry.watch()
    for label in ["More", "Copy for a new class", "More", "Rename"] { tab.click(label) }
    tab.type("Name", "Night shift")
    tab.click("Save")
    expect tab.count(css(".tag")) == 1 and tab.is_visible("Stuck")

    tab.click("Plants")
    expect tab.texts(css(".tile h3")) == ["Night shift", "Ridgeway Quarry"]
    expect tab.texts(css(".tile p"))
      == ["5 conveyors · 0 trainees · 0 locks", "5 conveyors · 2 trainees · 4 locks"]
    expect tab.texts(css(".tile .badge")) == ["1 at work", "2 refusals"]
  })
}

test "a copy's name says that it's one, if there's room" with scenarios {
  play(() => {
    (quarry, (length, ending)) = (loaded_quarry(), each((53, " (copy)"), (54, "")))
    name = "Q".repeat(length)
    quarry.rename(name)
    expect quarry.instructor.send(Server.plants.one(quarry.copied().id)).name == "{name}{ending}"
  })
}

test "a closed plant keeps trainees out, and opens with its locks but no clearance"
    with scenarios, test_tabs {
  play(() => {
    (quarry, ann, bo) = run_a_class()
    tab = quarry.watch()
    for label in ["More", "Close to trainees", "Close the plant"] { tab.click(label) }
    expect ann.send(Server.work.my_jobs()).is_empty()
    expect bo.send(asking(quarry, :stacker_belt)) fails e and e.message.contains("has closed")

    for label in ["More", "Open to trainees"] { tab.click(label) }
    job = open_job(ann, quarry)
    expect job.texts(css(".own-locks")) == ["Your locks: Feeder 4, Battery switch"]
    expect job.texts(css(".permit h2")) == ["Stop work"] and warnings_on(job).size == 1
    expect bo.send(Server.work.my_job(quarry.id)).job.stage is :refused
  })
}

const closed = "Your clearance for Crusher belt at Ridgeway Quarry is withdrawn, "
  + "because the plant was closed."

test "closing a plant tells her to stop, once, whatever happens next" with scenarios, test_tabs {
  play(() => {
    (quarry, ann) = ann_at_work()
    bo = quarry.trainee("bo", :stacker_belt)
    expect not test_and_ask(bo, quarry, :stacker_belt)
    (office, tab) = (quarry.watch(), open_job(ann, quarry))
    as_it_was = quarry.instructor.send(Server.plants.one(quarry.id))
    click_each(office, ["More", "Close to trainees"])
    expect office.has_text(css("dialog"), "Cleared to work now: ann.")
    office.click("Cancel")
    expect quarry.instructor.send(Server.plants.one(quarry.id)) == as_it_was

    click_each(office, ["More", "Close to trainees", "Close the plant"])
    expect becomes_true(5s, () => tab.is_visible("Stop work")) and warnings_on(tab) == [closed]
    expect warnings_on(bo.open_tab("/")).is_empty()

    phone = ann.open_tab("/")
    phone.resize(390, 800)
    box = phone.bounding_box(css(".stop-work"))
    expect warnings_on(phone) == [closed] and box.y == 0.0 and box.height <= 400.0
    expect not phone.overflows_horizontally(css("html"))

    quarry.join(:battery, :crusher_belt)
    kill()
    start([])
    expect warnings_on(ann.open_tab("/")) == [closed]
    expect logged(quarry).filter(line => line.contains("Lost"))
      == ["ann: Lost the clearance for Crusher belt"]
  })
}

test "she answers while the plant is closed, and asks again once it's open"
    with scenarios, test_tabs {
  play(() => {
    (quarry, ann) = ann_at_work()
    quarry.instructor.send(Server.plants.set_closed(quarry.id, true))
    (office, tab, earlier) = (quarry.watch(), open_job(ann, quarry), logged(quarry))
    expect unanswered_on(office) == ["ann · Crusher belt"]

    tab.set_network(each(:repeat(5s), :lost_reply(1), :lost_request(1)), only: "warnings/answer")
    tab.click("I've stopped work")
    wait(45s)
    expect warnings_on(tab).is_empty() and unanswered_on(office).is_empty()
    expect logged(quarry) == ["ann: Stopped work on Crusher belt"] + earlier

    quarry.instructor.send(Server.plants.set_closed(quarry.id, false))
    expect becomes_true(5s, () => tab.is_visible("Your locks: Feeder 1"))
    expect tab.is_visible("The plant was closed, so your clearance is withdrawn.")
    expect not tab.screen().contains("rewired") and not tab.is_visible("Cleared to work")
    wait(1s)
    click_each(tab, ["Test for dead", "Ask for clearance"])
    expect tab.is_visible("Cleared to work")
  })
}

test "a plant where nobody is cleared closes with no question" with scenarios, test_tabs {
  play(() => {
    quarry = loaded_quarry()
    expect not test_and_ask(quarry.trainee("bo", :stacker_belt), quarry, :stacker_belt)
    office = quarry.watch()
    click_each(office, ["More", "Close to trainees"])
    expect office.has_text(css(".alert"), "This plant is closed")
  })
}

test "someone who is cleared while the question is open is named too" with scenarios, test_tabs {
  play(() => {
    (quarry, _) = ann_at_work()
    (bo, office) = (quarry.trainee("bo", :crusher_belt), quarry.watch())
    click_each(office, ["More", "Close to trainees"])
    get_cleared(bo, quarry, :crusher_belt, [:feeder_1])
    wait(1s)
    office.click("Close the plant")
    expect office.screen().contains("It's still open") and unanswered_on(office).is_empty()

    click_each(office, ["More", "Close to trainees"])
    expect office.has_text(css("dialog"), "Cleared to work now: ann, bo.")
    office.click("Close the plant")
    expect unanswered_on(office) == ["ann · Crusher belt", "bo · Crusher belt"]
  })
}
