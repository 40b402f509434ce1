import test_tabs { css, open_tab }
import server/scenarios
import ./account { join_by_form, joined, signed_in }
import ./history { run_a_class }
import ./main { play }
import ./requests { asking }
import ./sample { QuarryPart }
import ./work { open_job }

test "an instructor adds plants, and the newest comes first" with scenarios, test_tabs {
  play(() => {
    tab = signed_in("admin").open_tab("/")
    for name in ["Quarry", "Mill"] {
      tab.type("Name of a new plant", name)
      tab.click("Add plant")
      tab.click("Plants")
    }

    expect tab.texts(css(".tile h3")) == ["Mill", "Quarry"]
  })
}

test "someone who joins is a trainee, and can't add a plant" with scenarios, test_tabs {
  play(() => {
    tab = open_tab("/")
    join_by_form(tab, "ann")
    expect tab.is_visible("Sign out") and not tab.is_visible("Add plant")
    expect joined("bo").send(Server.plants.create("Mine")) fails e and e.kind is :forbidden
  })
}

test "the sample quarry is drawn whole, with its backups switched off" with scenarios, test_tabs {
  play(() => {
    tab = signed_in("admin").open_tab("/")
    tab.click("Load the sample quarry")
    expect tab.count(css(".part")) == 22 and tab.count(css(".cable")) == 22
    expect tab.texts(css(".part.off .name")) == ["Changeover", "Standby breaker", "Battery switch"]
    expect tab.texts(css(".kind-conveyor .state")) == List.filled(5, "Running")
  })
}

test "a copy starts with no locks, jobs or requests" with scenarios, test_tabs {
  play(() => {
    (quarry, _, _) = run_a_class()
    quarry.instructor.send(Server.exercise.set_stuck(quarry.id, QuarryPart.bus_tie.id(), true))
    tab = quarry.watch()
    for label in ["More", "Copy for a new class", "More", "Rename"] { tab.click(label) }
    tab.type("Name", "Night shift")
    tab.click("Save")
    expect tab.count(css(".tag")) == 1 and tab.is_visible("Stuck")

    tab.click("Plants")
    expect tab.texts(css(".tile h3")) == ["Night shift", "Ridgeway Quarry"]
    expect tab.texts(css(".tile p"))
      == ["5 conveyors · 0 trainees · 0 locks", "5 conveyors · 2 trainees · 4 locks"]
    expect tab.texts(css(".tile .badge")) == ["1 at work", "2 refusals"]
  })
}

test "a closed plant keeps trainees out, and opens as it was left" with scenarios, test_tabs {
  play(() => {
    (quarry, ann, bo) = run_a_class()
    tab = quarry.watch()
    for label in ["More", "Close to trainees"] { tab.click(label) }
    expect ann.send(Server.work.my_jobs()).is_empty()
    expect bo.send(asking(quarry, :stacker_belt)) fails e and e.message.contains("has closed")

    for label in ["More", "Open to trainees"] { tab.click(label) }
    expect open_job(ann, quarry).is_visible("Cleared to work")
  })
}
