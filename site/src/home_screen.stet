// The first screen, where an instructor finds every plant.
import router
import ../../src/account
import ../../src/plants { PlantSummary }
import ./shell { Shell }

view Home() at "/" in Shell {
  live me = await Server.account.me()

  if @me.role is not :trainee { <PlantList/> }
}

view PlantList() {
  live listed = Server.plants.list()

  <header>
    <hgroup>
      <h1>"Practice plants"</h1>
      <p>"Draw a plant, give each trainee a conveyor, and watch them isolate it."</p>
    </hgroup>
    <button on.click={router.push("/plants/{await Server.plants.load_sample()}")}>
      "Load the sample quarry"
    </button>
  </header>
  <form
    class="row"
    on.submit={
      id = await Server.plants.create(form)
      router.push("/plants/{id}/design")
    }
  >
    <div>
      <input
        name="name"
        aria-label="Name of a new plant"
        placeholder="Name of a new plant"
        required
      />
    </div>
    <button class="primary">"Add plant"</button>
  </form>

  all = @listed else return

  if all.is_empty() { <p class="empty">"There are no plants yet."</p> }
  <ul class="tiles">
    for plant in all { <PlantTile plant={plant}/> }
  </ul>
}

view PlantTile(plant: PlantSummary) {
  <li class="card tile"><h3><a href="/plants/{plant.id}">{plant.name}</a></h3></li>
}
