import calls
import server/scenarios { wait }
import ./history
import ./main { play }
import ./sample { QuarryPart }
import ./scenes {
  asking, get_cleared, handing_back, loaded_quarry, lock_off, test_and_ask, testing,
}
import ./work

test "she gets 500 answers a day, and can still hand back the last" with scenarios {
  set_time_limit(5m)
  play(() => {
    quarry = loaded_quarry()
    (ann, bo) = (quarry.trainee("ann", :crusher_belt), quarry.trainee("bo", :crusher_belt))
    for _ in 0..499 { expect not ann.send(asking(quarry, :crusher_belt)) }
    get_cleared(ann, quarry, :crusher_belt, [:feeder_1])
    ann.send(handing_back(quarry, :crusher_belt))

    expect ann.send(asking(quarry, :crusher_belt)) fails e and e.message.contains("500 times")
    expect ann.send(Server.history.requests(quarry.id)).size == 500
    expect not test_and_ask(bo, quarry, :crusher_belt)
    wait(24h)
    expect test_and_ask(ann, quarry, :crusher_belt)
  })
}

test "she gets 5,000 turns, locks and tests a day, and can still take her locks off"
    with scenarios {
  set_time_limit(5m)
  play(() => {
    quarry = loaded_quarry()
    (ann, bo) = (quarry.trainee("ann", :crusher_belt), quarry.trainee("bo", :crusher_belt))
    (feeder, tie) = (QuarryPart.feeder_1.id(), QuarryPart.bus_tie.id())
    lock_off(ann, quarry, [:feeder_1])
    for i in 2..4_999 {
      expect ann.send(Server.work.turn(quarry.id, tie, i % 2 == 1)) is :moved
    }

    expect ann.send(testing(quarry, :crusher_belt)) is :dead
    expect ann.send(testing(quarry, :crusher_belt)) fails e and e.message.contains("5,000")
    expect ann.send(Server.work.turn(quarry.id, tie, true)) fails e and e.message.contains("5,000")
    expect ann.send(asking(quarry, :crusher_belt))
    ann.send(handing_back(quarry, :crusher_belt, is_repaired: true))
    ann.send(Server.work.remove_lock(quarry.id, feeder))
    expect ann.send(Server.work.hang_lock(quarry.id, feeder)) fails e
      and e.message.contains("5,000")
    lock_off(bo, quarry, [:bus_tie])
    wait(24h)
    ann.send(Server.work.hang_lock(quarry.id, feeder))
  })
}

test "a request from before there were tests isn't said to have skipped one" {
  (live_sources, reasons) = each((List<Int>(), List<Text>()), ([1], ["A path is live"]))
  is_granted = live_sources.is_empty()
  earlier = Request {
    at: Moment.epoch(),
    conveyor_id: 2,
    is_granted,
    live_sources,
    circuit: Circuit {},
    known_stuck: [],
  }

  expect earlier.reasons() == reasons
}
