// One plant, as an instructor sees it.
import icons { Icon }
import ../../src/plants
import ./assign_form { AssignForm }
import ./floor_tab { FloorTab }
import ./shell { Shell }

view PlantScreen(id: Text) at "/plants/{id}" in Shell {
  live plant = await Server.plants.one(id)
  live has_conveyor = not @plant.floor.circuit.layout.ids_of(:conveyor).is_empty()
  var is_assigning = false

  <title>{@plant.name}</title>
  <header>
    <h1>{@plant.name}</h1>
    <a class="button ghost" href="/plants/{id}/design">
      <Icon name={icons.pencil_ruler}/>"Edit the drawing"
    </a>
    <button class="primary" disabled={not @has_conveyor} on.click={@is_assigning = true}>
      "Give a job"
    </button>
  </header>
  if not @has_conveyor {
    <p class="alert">"Draw a conveyor, and then you can give out jobs."</p>
  }
  <FloorTab plant={@plant}/>
  if @is_assigning {
    <AssignForm plant={@plant} on.close={@is_assigning = false}/>
  }
}
