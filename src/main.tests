// Scenes run the real main on a simulated network, disk and clock.
import tasks
import test_tabs { open_tab, role }
import server/scenarios { kill, start, wait }
import ./account { joined, sign_in_by_form }  // `joined` is so that stet eval has it
import ./design
import ./exercise
import ./history
import ./people { id_of }
import ./plant { Reading, Stage }
import ./plants
import ./sample { QuarryPart }
import ./scenes {
  ann_at_work, asking, click_each, loaded_quarry, lock_off, logged, open_job, readings_on,
  test_and_ask, testing, traced_names,
}
import ./warnings
import ./work

// Starts the server and runs a scene.
pub fn play(scene: fn()) {
  settings: [Str] = [
    "ADMIN_EMAIL=admin@example.com",
    "ADMIN_PASSWORD=a-password",
    "SMTP={scenarios.mail_relay_address("smtp")}",
    "MAIL_FROM=app@example.com",
    "SITE_URL=https://app.example",
  ]

  scenarios.run(main, settings: settings, scene)
}

test "the example in README.md runs as shown" with scenarios, test_tabs {
  play(() => {
    tab = open_tab("/")
    sign_in_by_form(tab, "admin", "a-password")
    click_each(tab, ["Load the sample quarry", "Give a job"])
    tab.type("Conveyor", "Loadout belt")
    tab.type("Trainees", "Admin")
    click_each(tab, [role(:option, "Admin (admin@example.com)"), "Give the job", "Plants"])
    expect tab.is_visible("Your own jobs")

    click_each(tab, [role(:link, "Loadout belt"), "On Feeder 4", "Turn off", "Hang my lock"])
    expect tab.is_visible("Stopped Loadout belt")
    click_each(tab, ["Test for dead", "Ask for clearance"])
    expect readings_on(tab) == ["Latest test: Dead"] and tab.is_visible("Clearance refused")
    expect traced_names(tab) == ["Loadout belt", "Battery switch", "Battery bank"]

    click_each(tab, ["Off Battery switch", "Hang my lock", "Test for dead", "Ask for clearance"])
    expect tab.is_visible("Cleared to work")
    click_each(tab, ["I've finished the repair", "All clear"])
    expect tab.is_visible("Repair finished")
    click_each(tab, ["Remove my lock", "Off Feeder 4", "Remove my lock", "Turn on"])
    expect tab.is_visible("Job complete") and tab.is_visible("Running Loadout belt")
  })
}

// ## Several crews at once

test "a lock and a turn that race never leave a locked switch on" with scenarios {
  play(() => {
    quarry = loaded_quarry()
    (ann, bo) = (quarry.trainee("ann", :screen_belt), quarry.trainee("bo", :stacker_belt))
    id = QuarryPart.changeover.id()
    simulate(only: [], () => {
      replies = tasks.map_index(2, i => {
        if i == 0 {
          ann.post_call(Server.work.hang_lock(quarry.id, id))
        } else {
          bo.post_call(Server.work.turn(quarry.id, id, true))
        }
      })

      (is_locked, is_turned) = (replies[0].status() == 200, replies[1].status() == 200)
      circuit = ann.send(Server.work.my_job(quarry.id)).floor.circuit
      expect is_locked != is_turned
      expect circuit.is_locked(id) == is_locked and circuit.off.has(id) == is_locked
    })
  })
}

test "four trainees who lock one switch at once all keep their locks" with scenarios {
  play(() => {
    quarry = loaded_quarry()
    crew = ["ann", "bo", "cy", "di"].map(name => quarry.trainee(name, :crusher_belt))
    simulate(only: [], () => {
      answers = tasks.map_index(crew.size, i => {
        lock_off(crew[i], quarry, [:crusher_isolator])
        test_and_ask(crew[i], quarry, :crusher_belt)
      })

      expect answers == [true, true, true, true]
      expect quarry.instructor.send(Server.plants.one(quarry.id)).floor.circuit.locks.size == 4
    })
  })
}

test "a request that races with a new feed doesn't leave her cleared" with scenarios {
  play(() => {
    quarry = loaded_quarry()
    ann = quarry.trainee("ann", :crusher_belt)
    lock_off(ann, quarry, [:feeder_1])
    expect ann.send(testing(quarry, :crusher_belt)) is :dead
    rewiring = Server.design.join(quarry.id, QuarryPart.bus_a.id(), QuarryPart.crusher_belt.id())
    simulate(only: [], () => {
      replies = tasks.map_index(2, i => {
        if i == 0 {
          ann.post_call(asking(quarry, :crusher_belt))
        } else {
          quarry.instructor.post_call(rewiring)
        }
      })

      stage = ann.send(Server.work.my_job(quarry.id)).job.stage
      expect stage == if replies[0].contains("true") { :withdrawn } else { :refused }
    })
  })
}

test "a test that races with a new feed doesn't leave her with a Dead" with scenarios {
  play(() => {
    quarry = loaded_quarry()
    ann = quarry.trainee("ann", :crusher_belt)
    lock_off(ann, quarry, [:feeder_1])
    rewiring = Server.design.join(quarry.id, QuarryPart.bus_a.id(), QuarryPart.crusher_belt.id())
    simulate(only: [], () => {
      replies = tasks.map_index(2, i => {
        if i == 0 {
          ann.post_call(testing(quarry, :crusher_belt))
        } else {
          quarry.instructor.post_call(rewiring)
        }
      })

      reading = ann.send(Server.work.my_job(quarry.id)).job.reading
      expect reading == if replies[0].contains("dead") { none } else { some(Reading.live) }
    })
  })
}

test "a request that races with closing is turned away, or she's warned" with scenarios {
  play(() => {
    quarry = loaded_quarry()
    ann = quarry.trainee("ann", :crusher_belt)
    lock_off(ann, quarry, [:feeder_1])
    expect ann.send(testing(quarry, :crusher_belt)) is :dead
    simulate(only: [], () => {
      replies = tasks.map_index(2, i => {
        if i == 0 {
          ann.post_call(asking(quarry, :crusher_belt))
        } else {
          quarry.instructor.post_call(Server.plants.set_closed(quarry.id, true))
        }
      })

      closed = quarry.instructor.send(Server.plants.one(quarry.id))
      expect (closed.crew[0].job.stage, closed.warned.size)
        == if replies[0].status() == 200 { (Stage.shut_out, 1) } else { (Stage.isolating, 0) }
    })
  })
}

test "two answers to one warning at once are logged once" with scenarios {
  play(() => {
    (quarry, ann) = ann_at_work()
    quarry.join(:battery, :crusher_belt)
    earlier = logged(quarry)
    simulate(only: [], () => {
      _ = tasks.map_index(2, _ => ann.send(Server.warnings.answer(quarry.id, 1)))
      expect logged(quarry) == ["ann: Stopped work on Crusher belt"] + earlier
    })
  })
}

// ## When things go wrong

test "a request is recorded once, whatever the network does" with scenarios, test_tabs {
  play(() => {
    quarry = loaded_quarry()
    tab = open_job(quarry.trainee("ann", :crusher_belt), quarry)
    tab.set_network(each(:lost_request(1), :lost_reply(1), :repeat(5s)), only: "requests/ask")
    tab.click("Ask for clearance")
    wait(45s)
    expect tab.is_visible("Clearance refused")
    expect quarry.instructor.send(Server.history.requests(quarry.id)).size == 1
  })
}

test "her lock and her clearance outlast a crash or a failing disk" with scenarios {
  set_time_limit(3m)
  play(() => {
    quarry = loaded_quarry()
    ann = quarry.trainee("ann", :crusher_belt)
    lock_off(ann, quarry, [:feeder_1])
    expect ann.send(testing(quarry, :crusher_belt)) is :dead
    same_call = ann.with_header("idempotency-key", "first-request")
    _ = simulate(() => same_call.post_call(asking(quarry, :crusher_belt)))
    expect same_call.send(asking(quarry, :crusher_belt))

    kill()
    start([])
    expect ann.send(Server.work.my_job(quarry.id)).job.stage is :cleared
    expect ann.send(Server.history.requests(quarry.id)).size == 1
    turning = Server.exercise.turn(quarry.id, QuarryPart.feeder_1.id(), true)
    expect quarry.instructor.send(turning) fails e and e.message.contains("anyone's lock")
  })
}

test "a withdrawal and its warning are saved together, through a crash or a failing disk"
    with scenarios {
  set_time_limit(3m)
  play(() => {
    (quarry, ann) = ann_at_work()
    _ = simulate(() => quarry.instructor.post_call(Server.plants.set_closed(quarry.id, true)))
    kill()
    start([])
    saved = quarry.instructor.send(Server.plants.one(quarry.id))
    expect (saved.crew[0].job.stage, ann.send(Server.warnings.mine())?.size)
      == if saved.is_closed { (Stage.shut_out, some(1)) } else { (Stage.cleared, some(0)) }
  })
}

test "a lock stays on when its owner's account is disabled, and days later" with scenarios {
  play(() => {
    quarry = loaded_quarry()
    lock_off(quarry.trainee("ann", :crusher_belt), quarry, [:feeder_1])
    quarry.instructor.send(Server.people.set_disabled(id_of(quarry.instructor, "ann"), true))
    wait(48h)
    turning = Server.exercise.turn(quarry.id, QuarryPart.feeder_1.id(), true)
    expect quarry.instructor.send(turning) fails e and e.message.contains("anyone's lock")
  })
}
