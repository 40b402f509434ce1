import calls { Seen }
import server/access_test { Customer }
import server/scenarios { TestClient, anonymous }
import server/two_worlds
import ./account { joined, signed_in }
import ./exercise { Quarry }
import ./main { play }
import ./people { id_of, invited }
import ./plants
import ./requests { asking }
import ./sample { QuarryPart }
import ./work { lock_off }

// This fails if a trainee can see or change what's another's, or use what's only for instructors.
// It finds each export by itself.
test "each route keeps users apart" with scenarios {
  set_time_limit(5m)
  access_test.run(play, set_up_users, [
    :shared("/_calls/account/join"),
    :shared("/_calls/reset/*"),
  ])
}

// The test above lets a `:shared` route send anything. This one plays a scene twice, changing only
// a secret, and fails if any route then sends an outsider something different. Copy it for each
// thing that your app hides, such as a private title or a bid.
test "only staff can tell what a member's email address is" with scenarios {
  set_time_limit(5m)
  two_worlds.run(play, worlds => {
    (admin, (bo, _)) = (signed_in("admin"), invited("bo"))
    _ = worlds.secretly_either(
      owner: admin,
      outsiders: [bo, anonymous()],
      () => admin.post_call(Server.people.invite("Ann", "ann@example.com", :trainee)),
      () => admin.post_call(Server.people.invite("Ann", "amy@example.com", :trainee)),
    )
  })
}

// List what a lower role may use after `except`, so that a route that's added later is refused too.
const only_for_admins = """
  /_calls/people/* except /_calls/people/list /_calls/people/invite /_calls/people/withdraw
  /_calls/people/set_disabled
  """

// This is called for each of two users, on one server. If the test can't make an export work, it
// prints a line to add here, and a release waits for that.
fn set_up_users(name: Str) -> Customer {
  (user, signed_out, admin) = (joined(name), joined("old-{name}"), signed_in("admin"))
  expect signed_out.post("/_calls/sign_out", "").status() == 204
  ((clerk, _), (leaver, leaver_id)) =
    (invited("clerk-{name}", :instructor), invited("left-{name}", :instructor))
  set_up_job(admin, user, name)
  Customer {
    people: [user],
    staff: [copy admin, copy clerk],  // They may see every user's data.
    staff_only: ["/_calls/design/*", "/_calls/exercise/*", "/_calls/people/*", "/_calls/plants/*"],
    refused: [(signed_out, "/_calls/account/me"), (clerk, only_for_admins)],
    leavers: [(leaver, admin.new_call(Server.people.set_disabled(leaver_id, true)))],
  }
}

// Gives a trainee a job in a plant of her own, and has her start on it.
fn set_up_job(instructor: TestClient, trainee: TestClient, name: Str) {
  quarry = Quarry { id: instructor.send(Server.plants.load_sample()), instructor }
  conveyor_id = QuarryPart.crusher_belt.id()
  instructor.send(
    Server.exercise.assign(quarry.id, [id_of(instructor, name)], conveyor_id, "For {name}")
  )
  lock_off(trainee, quarry, [:feeder_1, :feeder_2])
  trainee.send(Server.work.remove_lock(quarry.id, QuarryPart.feeder_2.id()))
  expect trainee.send(asking(quarry, :crusher_belt))
  trainee.send(Server.requests.hand_back(quarry.id, Seen.of(conveyor_id), false))
}
