// Plays generated classes, and compares each piece of advice with the slow model. The scene keeps
// its own note of who turned what off, and of who is cleared.
import test_tabs { css }
import server/scenarios { TestClient }
import ../share/advice as model
import ./advice { advice_on, cleared, hand_back, line, nothing_needless, replay_address }
import ./exercise { Quarry, loaded_quarry }
import ./main { play }
import ./people { id_of }
import ./plants
import ./requests { test_and_ask }
import ./sample { QuarryPart }
import ./warnings { give_ann }
import ./work { lock_off, open_job }

// Each of these stops some conveyor other than Ann's.
table Switch | part: QuarryPart {
  main       | :main_breaker
  tie        | :bus_tie
  screens    | :feeder_2
}

type Who = ann | bo | instructor

type Step =
  | turns_off(Who, Switch)
  | turns_on(Who, Switch)
  | ann_turns_off(Switch)  // so that this is drawn more often
  | ann_locks_and_unlocks(Switch)
  | sticks(Switch)
  | bo_starts_or_stops
  | ann_gets_the_job_again

type Class {
  quarry: Quarry,
  ann: TestClient,
  bo: TestClient,
  anns_turns: List<Int> = [],
  is_bo_cleared: Bool = false,
}

// Ann is cleared. She shares Changeover with Bo, so his conveyor can be laid at her door.
fn Class.new() -> Class {
  quarry = loaded_quarry()
  ann = cleared(quarry, "ann", :crusher_belt, [:crusher_isolator, :changeover])
  bo = quarry.trainee("bo", :stacker_belt)
  lock_off(bo, quarry, [:feeder_3, :changeover])
  Class { quarry, ann, bo }
}

fn Class.off(self) -> Set<Int> { @ann.send(Server.work.my_job(@quarry.id)).floor.circuit.off }

fn Class.turn(edit self, who: Who, id: Int, is_on: Bool) {
  was_off = @off().has(id)
  _ = match who {
    :ann => @ann.post_call(Server.work.turn(@quarry.id, id, is_on))
    :bo => @bo.post_call(Server.work.turn(@quarry.id, id, is_on))
    :instructor => @quarry.instructor.post_call(Server.exercise.turn(@quarry.id, id, is_on))
  }

  if @off().has(id) == was_off { return }
  @anns_turns.retain(other => other != id)
  if who is :ann and not is_on { @anns_turns.push(id) }
}

fn Class.take_step(edit self, step: Step) {
  match step {
    :turns_off(who, switch) => @turn(who, switch.part.id(), false)
    :turns_on(who, switch) => @turn(who, switch.part.id(), true)
    :ann_turns_off(switch) => @turn(:ann, switch.part.id(), false)
    :ann_locks_and_unlocks(switch) => {
      if not @off().has(switch.part.id()) { return }
      @ann.send(Server.work.hang_lock(@quarry.id, switch.part.id()))
      @ann.send(Server.work.remove_lock(@quarry.id, switch.part.id()))
    }
    :sticks(switch) => {
      @quarry.instructor.send(Server.exercise.set_stuck(@quarry.id, switch.part.id(), true))
    }
    :bo_starts_or_stops => {
      if @is_bo_cleared {
        hand_back(@bo, @quarry, :stacker_belt)
      } else {
        expect test_and_ask(@bo, @quarry, :stacker_belt)
      }

      @is_bo_cleared = not @is_bo_cleared
    }
    :ann_gets_the_job_again => give_ann(@quarry, :crusher_belt)
  }
}

// The conveyors that the model names for Ann, by the faults that she or the instructor knows of.
fn Class.expected(self, is_instructors: Bool) -> Text {
  mine = @ann.send(Server.work.my_job(@quarry.id))
  office = @quarry.instructor.send(Server.plants.one(@quarry.id))
  floor = if is_instructors { office.floor } else { mine.floor }
  at_work: List<Int> = if @is_bo_cleared { [QuarryPart.stacker_belt.id()] } else { [] }
  (_, stopped) =
    model.model_advice(floor, mine.job.conveyor_id, mine.trainee_id, @anns_turns, at_work)
  stopped.map(id => floor.circuit.layout.name_of(id)).sorted().join(", ")
}

test "her card, the crew list and each replay name the model's conveyors, whoever did what" (
  steps: [Step; 6],
) with scenarios, test_tabs {
  set_time_limit(5m)
  play(() => {
    var class = Class(), replays = List<Text>()
    (quarry, ann) = (copy class.quarry, copy class.ann)
    for step in steps {
      hand_back(ann, quarry, :crusher_belt)
      class.take_step(step)
      expect test_and_ask(ann, quarry, :crusher_belt)

      (hers, his) = (class.expected(false), class.expected(true))
      card = if hers.is_empty() { Text(nothing_needless) } else { line(hers, "Crusher isolator") }
      crew_row: List<Text> = if his.is_empty() { [] } else { ["Stopped needlessly: {his}."] }
      (tab, office) = (open_job(ann, quarry), quarry.watch())
      expect advice_on(tab) == [card]
      expect office.texts(css("h2 + .crew-row .advice")) == crew_row
      for shown in [tab, office] { shown.close() }
      replays.push(card)
    }

    for i, card in replays {
      expect advice_on(ann.open_tab(replay_address(quarry, "ann", i + 2))) == [card]
    }
  })
}
