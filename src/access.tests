import calls { Edit, Seen }
import server/access_test { Customer }
import server/request_search
import server/scenarios { TestClient, anonymous }
import server/two_worlds
import ../share/layout { Part, Spot }
import ./account { joined, signed_in }
import ./design
import ./exercise
import ./main { play }
import ./people { id_of, invited }
import ./plants
import ./requests
import ./sample { QuarryPart }
import ./scenes {
  Quarry, ann_at_work, answer_warning, asking, get_cleared, handing_back, loaded_quarry, lock_off,
  test_and_ask,
}
import ./warnings
import ./work

// This fails if a trainee can see or change what's another's, or use what's only for instructors.
// It finds each export by itself.
test "each route keeps users apart" with scenarios {
  set_time_limit(5m)
  access_test.run(play, set_up_users, [
    :shared("/_calls/account/join"),
    :shared("/_calls/reset/*"),
  ])
}

test "no request breaks a rule" (seed: request_search.Seed) with scenarios {
  set_time_limit(5m)
  request_search.run(play, seed, set_up_users, requests: 300)
}

// Each of the next tests plays a scene twice, changing only a secret, and fails if any route then
// sends an outsider something different.
test "only instructors can tell what a trainee's email address is" with scenarios {
  set_time_limit(5m)
  two_worlds.run(play, worlds => {
    (admin, (bo, _)) = (signed_in("admin"), invited("bo"))
    _ = worlds.secretly_either(
      owner: admin,
      outsiders: [bo, anonymous()],
      () => admin.post_call(Server.people.invite("Ann", "ann@example.com", :trainee)),
      () => admin.post_call(Server.people.invite("Ann", "amy@example.com", :trainee)),
    )
  })
}

test "nor can a trainee tell the address of a colleague who shares her name" with scenarios {
  set_time_limit(5m)
  two_worlds.run(play, worlds => {
    quarry = loaded_quarry()
    (admin, bo) = (copy quarry.instructor, quarry.trainee("bo", :crusher_belt))
    _ = worlds.secretly_either(
      owner: admin,
      outsiders: [bo],
      () => admin.post_call(Server.people.invite("Bo", "ann@example.com", :trainee)),
      () => admin.post_call(Server.people.invite("Bo", "amy@example.com", :trainee)),
    )
    both = admin.send(Server.people.namesakes()).keys()
    expect both.size == 2
    admin.send(Server.exercise.assign(quarry.id, both, QuarryPart.crusher_belt.id(), ""))
    work_and_hand_back(bo, quarry)
  })
}

test "a trainee can't tell that a switch is stuck without turning it" with scenarios {
  set_time_limit(5m)
  two_worlds.run(
    play,
    worlds => {
      quarry = loaded_quarry()
      ann = quarry.trainee("ann", :crusher_belt)
      sticking = Server.exercise.set_stuck(quarry.id, QuarryPart.feeder_1.id(), true)
      _ = worlds.secretly(
        owner: quarry.instructor,
        outsiders: [ann],
        () => quarry.instructor.post_call(sticking),
      )
      _ = ann.post_call(Server.work.hang_lock(quarry.id, QuarryPart.feeder_1.id()))
      _ = test_and_ask(ann, quarry, :crusher_belt)
      work_and_hand_back(ann, quarry)
    },
    except: ["POST /_calls/work/turn"],
  )
}

test "a trainee can't tell that a switch is welded, though she locks it and a colleague finds it"
    with scenarios {
  set_time_limit(5m)
  two_worlds.run(play, worlds => {
    quarry = loaded_quarry()
    (ann, bo) = (quarry.trainee("ann", :crusher_belt), quarry.trainee("bo", :crusher_belt))
    welding = Server.exercise.set_welded(quarry.id, QuarryPart.feeder_2.id(), true)
    _ = worlds.secretly(
      owner: quarry.instructor,
      outsiders: [ann],
      () => quarry.instructor.post_call(welding),
    )

    // For Bo it's on a path through Changeover. Ann locks that too, so for her it's a dead end.
    lock_off(bo, quarry, [:feeder_2])
    lock_off(ann, quarry, [:feeder_2, :changeover])
    expect not test_and_ask(bo, quarry, :crusher_belt)
      and not test_and_ask(ann, quarry, :crusher_belt)
    work_and_hand_back(ann, quarry)
  })
}

test "a trainee can't tell that another has been refused" with scenarios {
  set_time_limit(5m)
  two_worlds.run(play, worlds => {
    quarry = loaded_quarry()
    (ann, bo) = (quarry.trainee("ann", :crusher_belt), quarry.trainee("bo", :crusher_belt))
    _ = worlds.secretly(
      owner: ann,
      outsiders: [bo],
      () => ann.post_call(asking(quarry, :crusher_belt)),
    )
    _ = test_and_ask(bo, quarry, :crusher_belt)
    work_and_hand_back(bo, quarry)
  })
}

test "a trainee can't tell whether another has a warning" with scenarios {
  set_time_limit(5m)
  two_worlds.run(play, worlds => {
    (quarry, ann) = ann_at_work()
    bo = quarry.trainee("bo", :crusher_belt)
    quarry.join(:battery, :crusher_belt)
    _ = worlds.secretly(
      owner: ann,
      outsiders: [bo, anonymous()],
      () => ann.post_call(Server.warnings.answer(quarry.id, 1)),
    )
    _ = test_and_ask(bo, quarry, :crusher_belt)
    bo.send(Server.warnings.answer(quarry.id, 1))
  })
}

// `two_worlds` can't make up the arguments for these writes.
fn work_and_hand_back(trainee: TestClient, quarry: Quarry) {
  get_cleared(trainee, quarry, :crusher_belt, [:crusher_isolator])
  trainee.send(handing_back(quarry, :crusher_belt))
  trainee.send(Server.work.remove_lock(quarry.id, QuarryPart.crusher_isolator.id()))
}

// List what a lower role may use after `except`, so that a route that's added later is refused too.
const only_for_admins = """
  /_calls/people/* except /_calls/people/list /_calls/people/invite /_calls/people/withdraw
  /_calls/people/set_disabled /_calls/people/namesakes
  """

// This is called for each of two users, on one server. If the test can't make an export work, it
// prints a line to add here, and a release waits for that.
fn set_up_users(name: Str) -> Customer {
  (user, signed_out, admin) = (joined(name), joined("old-{name}"), signed_in("admin"))
  expect signed_out.post("/_calls/sign_out", "").status() == 204
  ((clerk, _), (leaver, leaver_id)) =
    (invited("clerk-{name}", :instructor), invited("left-{name}", :instructor))
  set_up_job(admin, user, name)
  Customer {
    people: [user],
    staff: [copy admin, copy clerk],  // They may see every user's data.
    staff_only: ["/_calls/design/*", "/_calls/exercise/*", "/_calls/people/*", "/_calls/plants/*"],
    refused: [(signed_out, "/_calls/account/me"), (clerk, only_for_admins)],
    leavers: [(leaver, admin.new_call(Server.people.set_disabled(leaver_id, true)))],
  }
}

// Gives a trainee a job in a plant of her own, and has her start on it.
fn set_up_job(instructor: TestClient, trainee: TestClient, name: Str) {
  quarry = Quarry { id: instructor.send(Server.plants.load_sample()), instructor }
  quarry.give_job(name, :crusher_belt, repair: "For {name}")
  lock_off(trainee, quarry, [:feeder_1, :feeder_2])
  trainee.send(Server.work.remove_lock(quarry.id, QuarryPart.feeder_2.id()))
  expect test_and_ask(trainee, quarry, :crusher_belt)
  trainee.send(handing_back(quarry, :crusher_belt))
  warn_twice(instructor, trainee, name)
  redraw(quarry)
}

// She answers one warning and is left with another. They're in a second plant, so that she can
// still ask in the first.
fn warn_twice(instructor: TestClient, trainee: TestClient, name: Str) {
  id = instructor.send(Server.plants.create("Plant of {name}"))
  belt = instructor.send(Server.design.add_part(id, :conveyor, Spot { column: 0, row: 0 }))
  feed = instructor.send(Server.design.add_part(id, :mains, Spot { column: 1, row: 0 }))
  instructor.send(Server.exercise.assign(id, [id_of(instructor, name)], belt, ""))
  for is_answered in [true, false] {
    instructor.send(Server.design.separate(id, feed, belt))
    _ = trainee.send(Server.requests.test_for_dead(id, Seen.of(belt)))
    expect trainee.send(Server.requests.ask(id, Seen.of(belt)))
    instructor.send(Server.design.join(id, feed, belt))
    if is_answered { answer_warning(trainee) }
  }
}

// Makes each kind of change to a drawing, so that the search has requests to vary.
fn redraw(quarry: Quarry) {
  Quarry { id, instructor } = quarry
  spare = Part { name: "Spare", kind: :backup, spot: Spot { column: 6, row: 0 } }
  part_id = instructor.send(Server.design.add_part(id, :backup, Spot { column: 0, row: 0 }))
  _ = instructor.send(Server.design.rename_part(id, part_id, Edit.of("Backup feed 1", spare.name)))
  instructor.send(Server.design.move_part(id, part_id, spare.spot))
  instructor.send(Server.design.join(id, part_id, QuarryPart.crusher_belt.id()))
  instructor.send(Server.design.remove_part(id, part_id, Seen.of(spare)))
}
