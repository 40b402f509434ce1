// Renaming, copying and closing a plant.
import editing { Draft }
import icons { Icon }
import router
import widgets/dialog { Dialog }
import widgets/menus { Menu, MenuItem }
import ../../src/plants { PlantView }
import ./shell { Field }

pub view PlantMenu(plant: PlantView) {
  var is_renaming = false

  // These are actions so that they outlast the menu, which closes at once.
  action open_a_copy() {
    skip if running

    copy_id = await Server.plants.make_copy(plant.id)
    router.push("/plants/{copy_id}")
  }

  action close_plant() {
    skip if running

    at_work = plant.crew.filter(member => member.job.stage is :cleared)
    names = at_work.map(member => member.name).join(", ")
    is_sure = at_work.is_empty()
      or await dialog.confirm(
        "Close {plant.name} and stop their work?",
        detail: "Cleared to work now: {names}. Closing withdraws every clearance. Their locks stay.",
        accept: "Close the plant",
        is_destructive: true,
      )

    if is_sure {
      await Server.plants.set_closed(plant.id, true, at_work.map(member => member.id))
    }
  }

  <Menu class="ghost icon" aria-label="More">
    view label() { <Icon name={icons.ellipsis}/> }
    <MenuItem on.click={@is_renaming = true}>"Rename"</MenuItem>
    <MenuItem on.click={open_a_copy()}>"Copy for a new class"</MenuItem>
    if plant.is_closed {
      <MenuItem on.click={Server.plants.set_closed(plant.id, false)}>"Open to trainees"</MenuItem>
    } else {
      <MenuItem on.click={close_plant()}>"Close to trainees"</MenuItem>
    }
  </Menu>
  if @is_renaming {
    <RenameForm plant={plant} on.close={@is_renaming = false}/>
  }
}

view RenameForm(plant: PlantView, on.close) {
  var name = Draft.of(plant.name)

  <Dialog aria-label="Rename this plant" on.close={on.close()}>
    <form
      edits={edit @name}
      key={plant.id}
      on.submit={
        await Server.plants.rename(plant.id, form)
        on.close()
      }
    >
      <Field label="Name" value={edit @name} required/>
      <footer>
        <button type="button" on.click={on.close()}>"Cancel"</button>
        <button class="primary">"Save"</button>
      </footer>
    </form>
  </Dialog>
}
