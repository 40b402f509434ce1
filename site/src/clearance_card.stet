// Where a trainee stands with her job, and what she should do next.
import calls { Seen }
import icons { Icon }
import widgets/dialog
import widgets/toasts
import ../../src/requests
import ../../src/work { JobView }
import ./advice_line { AdviceLine }
import ./badges { LatestTest, Reasons }
import ./confirmation { Certainty }

// `reasons` are why her latest request was refused.
pub view ClearanceCard(mine: JobView, certainty: Certainty, reasons: List<Text>, on.refused_again) {
  live circuit = mine.floor.circuit
  live locked = @circuit.locked_off_by(mine.trainee_id).map(id => @circuit.layout.name_of(id))

  <section class="card permit stage-{mine.job.stage.name} {certainty.name}" aria-label="Clearance">
    <div class="standing" role="status">
      <Standing
        mine={mine}
        certainty={certainty}
        reasons={reasons}
        has_locks={not @locked.is_empty()}
      />
    </div>
    if mine.job.stage is not :repaired {
      <Actions mine={mine} on.refused_again={await on.refused_again()}/>
    }
    if not @locked.is_empty() {
      <p class="own-locks"><strong>"Your locks: "</strong>{@locked.join(", ")}</p>
    }
  </section>
}

view Actions(mine: JobView, on.refused_again) {
  // All of her buttons share this, so that a new conveyor stops only one press.
  live decision = calls.deciding_on(mine.job.conveyor_id)

  <div class="row actions">
    <Tester mine={mine} conveyor={@decision.seen}/>
    if mine.job.stage is :cleared {
      <button
        class="primary"
        on.click={
          question = "Are your tools out, the guards on and everyone clear?"
          if await dialog.confirm(
            question,
            detail: "This ends your clearance.",
            accept: "All clear",
          ) {
            await Server.requests.hand_back(mine.plant_id, @decision.seen, true)
          }
        }
      >
        "I've finished the repair"
      </button>
      <button on.click={await Server.requests.hand_back(mine.plant_id, @decision.seen, false)}>
        "Hand back unfinished"
      </button>
    } else {
      <button
        class="primary"
        on.click={
          was_refused = mine.job.stage is :refused
          is_granted = await Server.requests.ask(mine.plant_id, @decision.seen)
          if was_refused and not is_granted { await on.refused_again() }
        }
      >
        "Ask for clearance"
      </button>
    }
  </div>
}

view Tester(mine: JobView, conveyor: Seen<Int>) {
  <div class="row tester">
    <div role="status"><LatestTest reading={mine.job.reading}/></div>
    <button
      on.click={
        earlier = mine.job.reading
        reading = await Server.requests.test_for_dead(mine.plant_id, conveyor)

        // Nothing else on the screen would change.
        if earlier == reading { toasts.show("It still reads \"{reading.label}\".") }
      }
    >
      "Test for dead"
    </button>
  </div>
}

view Standing(mine: JobView, certainty: Certainty, reasons: List<Text>, has_locks: Bool) {
  match mine.job.stage {
    :isolating => {
      <h2><Icon name={icons.shield}/>"Not cleared yet"</h2>
      <p>
        "Every path from a source to your conveyor needs one of your own locks on it. Then test for dead."
      </p>
    }
    :refused => {
      <h2><Icon name={icons.shield_x}/>"Clearance refused"</h2>
      <Reasons reasons={reasons}/>
      <WhatIsLeft mine={mine}/>
    }
    :withdrawn => {
      <h2><Icon name={icons.octagon_alert}/>"Stop work"</h2>
      <p>"The plant has been rewired, so your clearance is withdrawn."</p>
      <WhatIsLeft mine={mine}/>
    }
    :shut_out => {
      <h2><Icon name={icons.octagon_alert}/>"Stop work"</h2>
      <p>"The plant was closed, so your clearance is withdrawn."</p>
      <WhatIsLeft mine={mine}/>
    }
    :cleared if certainty is :checking => {
      <h2><Icon name={icons.shield}/>"Checking your clearance"</h2>
      <p>"This page is asking the server whether it still stands."</p>
    }
    :cleared if certainty is :unconfirmed => {
      <h2><Icon name={icons.shield_alert}/>"Clearance can't be confirmed"</h2>
      <p>
        "This page is out of touch with the server. Keep clear of your conveyor until it has caught up."
      </p>
    }
    :cleared => {
      <h2><Icon name={icons.shield_check}/>"Cleared to work"</h2>
      <p>"No source can reach your conveyor. Your locks stay on until you're done."</p>
      <AdviceLine
        floor={mine.floor}
        conveyor_id={mine.job.conveyor_id}
        trainee_id={mine.trainee_id}
      />
    }
    :repaired if has_locks => {
      <h2><Icon name={icons.wrench}/>"Repair finished"</h2>
      <p>"Now remove your locks, so that the power can be restored."</p>
    }
    :repaired => {
      <h2><Icon name={icons.circle_check}/>"Job complete"</h2>
      <p>
        "All your locks are off. Turn back on what you turned off, unless another crew has locked it."
      </p>
    }
  }
}

view WhatIsLeft(mine: JobView) {
  <p>
    if mine.floor.known_circuit().is_isolated(mine.job.conveyor_id, mine.trainee_id) {
      match mine.job.reading {
        none => "No path looks live now. Test for dead, and ask again before you start."
        some(:dead) => "No path looks live now. Ask again before you start."
        some(
          :live
        ) => "No path looks live now, but your test found power. Find out why, and test again."
      }
    } else if mine.floor.can_be_isolated(mine.job.conveyor_id) {
      "The paths traced in red are still live. Lock them off, test, and ask again."
    } else {
      "This conveyor can't be isolated, since a live path has no switch that you can lock off. "
      "Tell your instructor."
    }
  </p>
}
