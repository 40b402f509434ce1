// The dialog in which an instructor gives a conveyor to one trainee, or to a crew.
import text_search
import widgets/combobox { MultiSelect, Option }
import widgets/dialog { Dialog }
import ../../src/exercise
import ../../src/people
import ../../src/plants { PlantView }
import ./shell { Field }

pub view AssignForm(plant: PlantView, on.close) {
  live drawing = plant.floor.circuit.layout

  <Dialog aria-label="Give a job" class="assign" on.close={on.close()}>
    <form
      on.submit={
        await Server.exercise.assign(plant.id, form)
        on.close()
      }
    >
      <h2>"Give a job"</h2>
      <label>
        "Conveyor"
        <select name="conveyor_id">
          for id in @drawing.ids_of(:conveyor) {
            <option value="{id}">{@drawing.name_of(id)}</option>
          }
        </select>
      </label>
      <TraineePicker/>
      <Field label="What needs repairing" name="repair" placeholder="Replace the torn belt"/>
      <footer>
        <button type="button" on.click={on.close()}>"Cancel"</button>
        <button class="primary">"Give the job"</button>
      </footer>
    </form>
  </Dialog>
}

view TraineePicker() {
  var chosen: List<Option> = []
  var search = ""
  live everyone = Server.people.list()
  live options = @everyone.map(
    all => all
      .filter(person => not person.is_disabled)
      .map(person => Option { value: person.id, label: "{person.name} ({person.email})" })
      .filter(option => text_search.contains(option.label, @search))
  )

  <div>
    <label for="trainees">"Trainees"</label>
    <MultiSelect
      id="trainees"
      name="trainee_ids"
      chosen={@chosen}
      options={@options}
      on.search={@search = value}
      on.change={@chosen = value}
    />
    <small class="muted">"Each needs their own locks. This replaces any job they have here."</small>
  </div>
}
