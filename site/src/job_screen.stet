// Where a trainee isolates her conveyor.
import icons { Icon }
import widgets/toasts
import ../../share/refusal
import ../../src/history
import ../../src/work { Colleague, JobView }
import ./badges { OwnBadge }
import ./board { Board }
import ./clearance_card { ClearanceCard }
import ./confirmation { confirmation }
import ./diagram { Focus }
import ./live_routes { LiveRoutes }
import ./request_table { RequestTable }
import ./shell { Shell }
import ./switch_card { SwitchCard }

view JobScreen(plant_id: Text) at "/jobs/{plant_id}" in Shell {
  live mine = await Server.work.my_job(plant_id)
  live conveyor = @mine.floor.circuit.layout.name_of(@mine.job.conveyor_id)
  live readable = await Server.history.requests(plant_id)
  live own_requests = @readable.filter(row => row.trainee_id == @mine.trainee_id)
  live reasons = @own_requests.last()?.reasons else []
  live clearance = confirmation(plant_id, @mine.job)
  var picked: Int? = none

  // She works it out for herself first, and is shown the live paths once she has got it wrong.
  live focus = Focus {
    trainee_id: @mine.trainee_id,
    conveyor_id: @mine.job.conveyor_id,
    is_traced: @mine.job.stage is :refused | :withdrawn | :shut_out,
  }

  fn pick(id: Int) {
    @picked = id
    if @mine.floor.circuit.layout.has_kind(id, :switch) { await switch_card.bring_into_view() }
  }

  // Little else on the screen would change for a second refusal.
  fn say_refused_again() {
    is_live = @reasons.has(refusal.path_is_live)
    why = if is_live { "A path is still live." } else { "Test for dead first." }
    toasts.show("Refused again. {why}", kind: :error)
  }

  <title>"{@conveyor} at {@mine.plant_name}"</title>
  <header>
    <hgroup>
      <h1>{@conveyor}</h1>
      <p>
        {@mine.plant_name}
        if not @mine.job.repair.is_blank() { " · {@mine.job.repair}" }
      </p>
    </hgroup>
    <OwnBadge stage={@mine.job.stage} certainty={@clearance.certainty}/>
  </header>
  <div class="workspace">
    // This comes first, so that it's in view however tall the plant is.
    <ClearanceCard
      mine={@mine}
      certainty={@clearance.certainty}
      reasons={@reasons}
      on.refused_again={say_refused_again()}
    />
    <Board floor={@mine.floor} focus={@focus} selected={@picked} on.pick={await pick(value)}/>
    <aside class="stack">
      <SwitchCard floor={@mine.floor} picked={edit @picked}>
        view controls(id) { <SwitchControls mine={@mine} id={id}/> }
      </SwitchCard>
      if @focus.is_traced {
        <LiveRoutes floor={@mine.floor} focus={@focus} is_hedged={true}/>
      }
      if not @mine.colleagues.is_empty() { <Colleagues colleagues={@mine.colleagues}/> }
    </aside>
  </div>
  if not @own_requests.is_empty() {
    <section>
      <h2>"Your requests"</h2>
      <RequestTable plant_id={plant_id} rows={@own_requests} is_own={true}/>
    </section>
  }
}

// Off and on are two buttons, so that another crew's change can't flip one under her finger.
view SwitchControls(mine: JobView, id: Int) {
  live is_off = mine.floor.circuit.off.has(id)
  live is_fixed = mine.floor.stuck.has(id) or mine.floor.circuit.is_locked(id)

  fn turn(is_on: Bool) {
    name = mine.floor.circuit.layout.name_of(id)
    if await Server.work.turn(mine.plant_id, id, is_on) is :stuck {
      toasts.show("{name} won't move. It's now tagged as stuck.", kind: :warning)
    }
  }

  <button disabled={@is_fixed or @is_off} on.click={await turn(false)}>"Turn off"</button>
  <button disabled={@is_fixed or not @is_off} on.click={await turn(true)}>"Turn on"</button>
  if mine.floor.circuit.has_lock(id, mine.trainee_id) {
    <button
      class="lock"
      disabled={mine.job.stage is :cleared}
      on.click={await Server.work.remove_lock(mine.plant_id, id)}
    >
      <Icon name={icons.lock_open}/>
      "Remove my lock"
    </button>
  } else {
    <button
      class="lock"
      disabled={not @is_off}
      on.click={await Server.work.hang_lock(mine.plant_id, id)}
    >
      <Icon name={icons.lock}/>
      "Hang my lock"
    </button>
  }
}

view Colleagues(colleagues: List<Colleague>) {
  <section class="card stack" aria-label="Others in this plant">
    <h2>"Others in this plant"</h2>
    for i, colleague in colleagues key i {
      <div class="crew-row">
        <span>
          <strong>{colleague.name}</strong><small class="muted">" · {colleague.conveyor}"</small>
        </span>
        if colleague.is_working { <span class="badge success">"At work"</span> }
      </div>
    }
  </section>
}
