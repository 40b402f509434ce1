// One plant, as an instructor sees it.
import ../../src/plants
import ./board { Board }
import ./shell { Shell }

view PlantScreen(id: Text) at "/plants/{id}" in Shell {
  live plant = await Server.plants.one(id)

  <title>{@plant.name}</title>
  <header><h1>{@plant.name}</h1></header>
  <Board floor={@plant.floor}/>
}
