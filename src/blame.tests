// Plays generated classes, and compares each piece of advice with the slow model. The scene keeps
// its own note of who turned what off, and of who is cleared.
import server/scenarios { TestClient }
import ../share/advice as blaming
import ../share/floor { Floor }
import ./exercise
import ./history
import ./main { play }
import ./people { id_of }
import ./plants
import ./sample { QuarryPart }
import ./scenes { Quarry, handing_back, loaded_quarry, lock_off, test_and_ask }
import ./work

// Each of these stops some conveyor other than Ann's.
table Switch | part: QuarryPart {
  main       | :main_breaker
  tie        | :bus_tie
  screens    | :feeder_2
}

const anns_belt = QuarryPart.crusher_belt.id()

type Who = ann | bo | instructor

type Step =
  | turns_off(Who, Switch)
  | turns_on(Who, Switch)
  | ann_turns_off(Switch)  // so that this is drawn more often
  | ann_locks_and_unlocks(Switch)
  | sticks(Switch)
  | bo_starts_or_stops
  | ann_gets_the_job_again

type Class {
  quarry: Quarry,
  ann: TestClient,
  ann_id: Text,
  bo: TestClient,
  anns_turns: List<Int> = [],
  is_bo_cleared: Bool = false,
}

// Ann is cleared. She shares Changeover with Bo, so his conveyor can be laid at her door.
fn Class.new() -> Class {
  quarry = loaded_quarry()
  ann = quarry.cleared_trainee("ann", :crusher_belt, [:crusher_isolator, :changeover])
  bo = quarry.trainee("bo", :stacker_belt)
  lock_off(bo, quarry, [:feeder_3, :changeover])
  Class { ann_id: id_of(quarry.instructor, "ann"), quarry, ann, bo }
}

fn Class.anns_floor(self) -> Floor { @ann.send(Server.work.my_job(@quarry.id)).floor }

fn Class.is_off(self, id: Int) -> Bool { @anns_floor().circuit.off.has(id) }

fn Class.turn(edit self, who: Who, id: Int, is_on: Bool) {
  was_off = @is_off(id)
  _ = match who {
    :ann => @ann.post_call(Server.work.turn(@quarry.id, id, is_on))
    :bo => @bo.post_call(Server.work.turn(@quarry.id, id, is_on))
    :instructor => @quarry.instructor.post_call(Server.exercise.turn(@quarry.id, id, is_on))
  }

  if @is_off(id) == was_off { return }
  @anns_turns.retain(other => other != id)
  if who is :ann and not is_on { @anns_turns.push(id) }
}

fn Class.take_step(edit self, step: Step) {
  match step {
    :turns_off(who, switch) => @turn(who, switch.part.id(), false)
    :turns_on(who, switch) => @turn(who, switch.part.id(), true)
    :ann_turns_off(switch) => @turn(:ann, switch.part.id(), false)
    :ann_locks_and_unlocks(switch) => {
      if not @is_off(switch.part.id()) { return }
      @ann.send(Server.work.hang_lock(@quarry.id, switch.part.id()))
      @ann.send(Server.work.remove_lock(@quarry.id, switch.part.id()))
    }
    :sticks(switch) => @quarry.stick(switch.part)
    :bo_starts_or_stops => {
      if @is_bo_cleared {
        @bo.send(handing_back(@quarry, :stacker_belt))
      } else {
        expect test_and_ask(@bo, @quarry, :stacker_belt)
      }

      @is_bo_cleared = not @is_bo_cleared
    }
    :ann_gets_the_job_again => @quarry.give_job("ann", :crusher_belt)
  }
}

// The conveyors that the model names for Ann, by the faults on this floor.
fn Class.expected(self, floor: Floor) -> List<Int> {
  at_work: List<Int> = if @is_bo_cleared { [QuarryPart.stacker_belt.id()] } else { [] }
  blaming.model_advice(floor, anns_belt, @ann_id, @anns_turns, at_work).1.sorted()
}

// And those that a screen names, if it's sent this floor.
fn Class.named(self, floor: Floor) -> List<Int> {
  blaming.stopped_needlessly(floor, anns_belt, @ann_id).sorted()
}

test "her card, the crew list and each replay name the model's conveyors, whoever did what" (
  steps: [Step; 10],
) with scenarios {
  set_time_limit(5m)
  play(() => {
    var class = Class(), replays = List<List<Int>>()
    (quarry, ann) = (copy class.quarry, copy class.ann)
    for step in steps {
      ann.send(handing_back(quarry, :crusher_belt))
      class.take_step(step)
      expect test_and_ask(ann, quarry, :crusher_belt)

      (hers, his) = (class.anns_floor(), quarry.instructor.send(Server.plants.one(quarry.id)).floor)
      expect class.named(hers) == class.expected(hers) and class.named(his) == class.expected(his)
      replays.push(class.expected(hers))
    }

    for i, expected in replays {
      replay = ann.send(Server.history.replay(quarry.id, class.ann_id, i + 2))
      expect class.named(replay.floor) == expected
    }
  })
}
