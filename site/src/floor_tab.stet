// The plant as it stands, with its crew. An instructor picks a trainee to see her live paths.
import calls
import ../../src/exercise { CrewMember }
import ../../src/plants { PlantView }
import ./advice_line { NeedlessStops }
import ./badges { LatestTest, StageBadge }
import ./board { Board }
import ./diagram { Focus }
import ./live_routes { LiveRoutes }
import ./switch_card { SwitchCard }

pub view FloorTab(plant: PlantView) {
  var picked: Int? = none
  var watched_id = ""
  live focus = plant.crew.first_where(member => member.id == @watched_id).map(member => {
    Focus { trainee_id: member.id, conveyor_id: member.job.conveyor_id, is_traced: true }
  })

  <div class="workspace">
    if @focus is some(focus) { <LiveRoutes floor={plant.floor} focus={focus}/> }
    <Board floor={plant.floor} focus={@focus} selected={@picked} on.pick={@picked = value}/>
    <aside class="stack">
      <SwitchCard floor={plant.floor} picked={edit @picked}>
        view controls(id) { <SwitchControls plant={plant} id={id}/> }
      </SwitchCard>
      <section class="card stack" aria-label="Crew">
        <h2>"Crew"</h2>
        if plant.crew.is_empty() { <p class="muted">"Nobody has a job here yet."</p> }
        for member in plant.crew {
          <CrewRow plant={plant} member={member} watched_id={edit @watched_id}/>
        }
      </section>
    </aside>
  </div>
}

view SwitchControls(plant: PlantView, id: Int) {
  live is_off = plant.floor.circuit.off.has(id)
  live is_stuck = plant.floor.stuck.has(id)
  live is_welded = plant.floor.welded.has(id)
  live is_fixed = @is_stuck or plant.floor.circuit.is_locked(id)

  <button disabled={@is_fixed} on.click={await Server.exercise.turn(plant.id, id, @is_off)}>
    if @is_off { "Turn on" } else { "Turn off" }
  </button>
  <button
    disabled={@is_welded}
    on.click={await Server.exercise.set_stuck(plant.id, id, not @is_stuck)}
  >
    if @is_stuck { "Free it" } else { "Mark as stuck" }
  </button>
  <button
    disabled={@is_fixed and not @is_welded}
    on.click={await Server.exercise.set_welded(plant.id, id, not @is_welded)}
  >
    if @is_welded { "Free it" } else { "Mark as welded" }
  </button>
  <small class="muted">
    "Trainees learn that a switch is stuck when one of them tries it. "
    "Each finds a weld for herself, when her lock on it doesn't get her cleared."
  </small>
}

view CrewRow(plant: PlantView, member: CrewMember, edit watched_id: Text) {
  live decision = calls.deciding_on(member.job)
  live is_watched = @watched_id == member.id
  live conveyor = plant.floor.circuit.layout.name_of(member.job.conveyor_id)

  <div class="crew-row">
    <strong>{member.name}</strong>
    <StageBadge stage={member.job.stage}/>
    <small class="muted">"{@conveyor} · {member.lock_count.with_noun("lock", "locks")}"</small>
    <div class="row">
      if member.lock_count == 0 and member.job.stage is not :cleared {
        <button
          class="link"
          aria-label="Take back {member.name}'s job"
          on.click={await Server.exercise.take_back(plant.id, member.id, @decision.seen)}
        >
          "Take back"
        </button>
      }
      <button
        class="link"
        aria-label="Trace {member.name}'s live paths"
        aria-pressed={@is_watched}
        on.click={@watched_id = if @is_watched { "" } else { member.id }}
      >
        if @is_watched { "Hide trace" } else { "Trace" }
      </button>
    </div>
    if member.job.stage is not :repaired { <LatestTest reading={member.job.reading}/> }
    if member.job.stage is :cleared {
      <NeedlessStops
        floor={plant.floor}
        conveyor_id={member.job.conveyor_id}
        trainee_id={member.id}
      />
    }
    if not member.can_be_isolated {
      <small class="danger">
        "This can't be isolated, since a feed has no switch that cuts it off."
      </small>
    }
  </div>
}
