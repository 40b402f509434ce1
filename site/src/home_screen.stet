// The first screen, where a trainee finds her jobs, and an instructor every plant.
import router
import ../../src/account
import ../../src/plants { PlantSummary }
import ../../src/work { JobSummary }
import ./badges { OwnBadge }
import ./confirmation { confirmation }
import ./diagram { Diagram }
import ./geometry
import ./shell { Shell }

view Home() at "/" in Shell {
  live me = await Server.account.me()
  live jobs = await Server.work.my_jobs()

  if @me.role is :trainee {
    <hgroup>
      <h1>"Your jobs"</h1>
      <p>"Cut every source of power with your own locks, and then ask for clearance."</p>
    </hgroup>
    if @jobs.is_empty() {
      <p class="empty">
        "You have no job yet. When your instructor gives you a conveyor, it will appear here."
      </p>
    }
  } else {
    <PlantList/>
    if not @jobs.is_empty() { <h2>"Your own jobs"</h2> }
  }
  <ul class="tiles">
    for summary in @jobs { <JobTile summary={summary}/> }
  </ul>
}

view JobTile(summary: JobSummary) {
  live clearance = confirmation(summary.plant_id, summary.job)

  <li class="card tile">
    <h3><a href="/jobs/{summary.plant_id}">{summary.conveyor}</a></h3>
    <p class="muted">
      {summary.plant_name}
      if not summary.job.repair.is_blank() { " · {summary.job.repair}" }
    </p>
    <div class="row">
      <OwnBadge stage={summary.job.stage} certainty={@clearance.certainty}/>
      if summary.lock_count > 0 {
        <small>"{summary.lock_count.with_noun("lock", "locks")} of yours"</small>
      }
    </div>
  </li>
}

view PlantList() {
  live listed = Server.plants.list()

  <header>
    <hgroup>
      <h1>"Practice plants"</h1>
      <p>"Draw a plant, give each trainee a conveyor, and watch them isolate it."</p>
    </hgroup>
    <button on.click={router.push("/plants/{await Server.plants.load_sample()}")}>
      "Load the sample quarry"
    </button>
  </header>
  <form
    class="row short-form"
    on.submit={
      id = await Server.plants.create(form)
      router.push("/plants/{id}/design")
    }
  >
    <div>
      <input
        name="name"
        aria-label="Name of a new plant"
        placeholder="Name of a new plant"
        required
      />
    </div>
    <button class="primary">"Add plant"</button>
  </form>

  all = @listed else return

  if all.is_empty() { <p class="empty">"There are no plants yet."</p> }
  <ul class="tiles">
    for plant in all { <PlantTile plant={plant}/> }
  </ul>
}

view PlantTile(plant: PlantSummary) {
  live circuit = plant.floor.circuit

  <li class="card tile">
    <div class="thumbnail" inert>
      <Diagram floor={plant.floor} frame={geometry.frame_around(@circuit.layout)}/>
    </div>
    <h3><a href="/plants/{plant.id}">{plant.name}</a></h3>
    <p class="muted">
      "{@circuit.layout.ids_of(:conveyor).size.with_noun("conveyor", "conveyors")} · "
      "{plant.crew_count.with_noun("trainee", "trainees")} · "
      {@circuit.locks.size.with_noun("lock", "locks")}
    </p>
    <div class="row">
      if plant.is_closed { <span class="badge">"Closed"</span> }
      if plant.working_count > 0 {
        <span class="badge success">"{plant.working_count} at work"</span>
      }
      if plant.refusal_count > 0 {
        <span class="badge danger">{plant.refusal_count.with_noun("refusal", "refusals")}</span>
      }
    </div>
  </li>
}
