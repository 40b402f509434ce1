import test_tabs { css, open_tab }
import server/scenarios { becomes_true, kill, start }
import ./account { join_by_form, joined, signed_in }
import ./history { run_a_class }
import ./main { play }
import ./requests { asking }
import ./sample { QuarryPart }
import ./warnings { ann_at_work, join_battery, logged, warnings_on }
import ./work { open_job }

test "an instructor adds plants, and the newest comes first" with scenarios, test_tabs {
  play(() => {
    tab = signed_in("admin").open_tab("/")
    for name in ["Quarry", "Mill"] {
      tab.type("Name of a new plant", name)
      tab.click("Add plant")
      tab.click("Plants")
    }

    expect tab.texts(css(".tile h3")) == ["Mill", "Quarry"]
  })
}

test "someone who joins is a trainee, and can't add a plant" with scenarios, test_tabs {
  play(() => {
    tab = open_tab("/")
    join_by_form(tab, "ann")
    expect tab.is_visible("Sign out") and not tab.is_visible("Add plant")
    expect joined("bo").send(Server.plants.create("Mine")) fails e and e.kind is :forbidden
  })
}

test "the sample quarry is drawn whole, with its backups switched off" with scenarios, test_tabs {
  play(() => {
    tab = signed_in("admin").open_tab("/")
    tab.click("Load the sample quarry")
    expect tab.count(css(".part")) == 22 and tab.count(css(".cable")) == 22
    expect tab.texts(css(".part.off .name")) == ["Changeover", "Standby breaker", "Battery switch"]
    expect tab.texts(css(".kind-conveyor .state")) == List.filled(5, "Running")
  })
}

test "a copy starts with no locks, jobs or requests" with scenarios, test_tabs {
  play(() => {
    (quarry, _, _) = run_a_class()
    quarry.instructor.send(Server.exercise.set_stuck(quarry.id, QuarryPart.bus_tie.id(), true))
    tab = quarry.watch()
    for label in ["More", "Copy for a new class", "More", "Rename"] { tab.click(label) }
    tab.type("Name", "Night shift")
    tab.click("Save")
    expect tab.count(css(".tag")) == 1 and tab.is_visible("Stuck")

    tab.click("Plants")
    expect tab.texts(css(".tile h3")) == ["Night shift", "Ridgeway Quarry"]
    expect tab.texts(css(".tile p"))
      == ["5 conveyors · 0 trainees · 0 locks", "5 conveyors · 2 trainees · 4 locks"]
    expect tab.texts(css(".tile .badge")) == ["1 at work", "2 refusals"]
  })
}

test "a closed plant keeps trainees out, and opens as it was left" with scenarios, test_tabs {
  play(() => {
    (quarry, ann, bo) = run_a_class()
    tab = quarry.watch()
    for label in ["More", "Close to trainees"] { tab.click(label) }
    expect ann.send(Server.work.my_jobs()).is_empty()
    expect bo.send(asking(quarry, :stacker_belt)) fails e and e.message.contains("has closed")

    for label in ["More", "Open to trainees"] { tab.click(label) }
    expect open_job(ann, quarry).is_visible("Cleared to work")
  })
}

const closed = "Your clearance for Crusher belt at Ridgeway Quarry is withdrawn, "
  + "because the plant was closed."

test "closing a plant tells her to stop, once, whatever happens next" with scenarios, test_tabs {
  play(() => {
    (quarry, ann) = ann_at_work()
    bo = quarry.trainee("bo", :stacker_belt)
    expect not bo.send(asking(quarry, :stacker_belt))
    tab = open_job(ann, quarry)
    quarry.instructor.send(Server.plants.set_closed(quarry.id, true))
    expect becomes_true(5s, () => tab.is_visible("Stop work")) and warnings_on(tab) == [closed]
    expect warnings_on(bo.open_tab("/")).is_empty()

    join_battery(quarry)
    kill()
    start([])
    expect warnings_on(ann.open_tab("/")) == [closed]
    expect logged(quarry).filter(line => line.contains("Lost"))
      == ["ann: Lost the clearance for Crusher belt"]
  })
}
