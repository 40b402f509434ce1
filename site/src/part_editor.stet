// The panel for the part that's selected in a drawing.
import calls
import editing { Draft }
import text_search
import widgets/combobox { MultiSelect, Option }
import widgets/dialog
import ../../share/layout { Layout, Part }
import ../../src/design

pub view PartEditor(plant_id: Text, id: Int, part: Part, drawing: Layout) {
  live decision = calls.deciding_on(part)
  var name = Draft.of(part.name)

  <section class="card stack" aria-label="Selected part">
    <h2>{part.kind.label}</h2>
    <form
      edits={edit @name}
      key={id}
      on.submit={await Server.design.rename_part(plant_id, id, form)}
    >
      <div>
        <label for="part-name">"Name"</label>
        <div class="input">
          <input id="part-name" value={edit @name} required/>
          <button class="small">"Rename"</button>
        </div>
      </div>
    </form>
    <JoinedParts plant_id={plant_id} id={id} drawing={drawing}/>
    <button
      class="ghost danger"
      on.click={
        if await dialog.confirm(
          "Remove {part.name} and its cables?",
          accept: "Remove",
          is_destructive: true,
        ) {
          await Server.design.remove_part(plant_id, id, @decision.seen)
        }
      }
    >
      "Remove this part"
    </button>
  </section>
}

view JoinedParts(plant_id: Text, id: Int, drawing: Layout) {
  var search = ""
  var was_clicked = false
  live others = drawing.parts.keys().filter(other => other != id)
  live joined = @others.filter(other => drawing.cables.any(cable => cable.joins(id, other)))
  live found = @others.filter(other => text_search.contains(drawing.name_of(other), @search))

  // A click or a tap on a chip's × is plainly meant. A key may only have been for the search, where
  // one Backspace too many drops a chip.
  fn is_removal_meant(other: Int) -> Bool {
    @was_clicked = false
    await next_draw()  // A click has then bubbled up from the chip.
    @was_clicked
      or await dialog.confirm(
        "Remove the cable between {drawing.name_of(id)} and {drawing.name_of(other)}?",
        accept: "Remove",
        is_destructive: true,
      )
  }

  // The page sends its saves in order, so a question needn't wait for one.
  action rewire(was: List<Int>, chosen: List<Option>) {
    overlap if running

    now = chosen.filter_map(option => option.value.to_int())
    for other in now.filter(it => not was.has(it)) { await Server.design.join(plant_id, id, other) }
    for other in was.filter(it => not now.has(it)) {
      if await is_removal_meant(other) { await Server.design.separate(plant_id, id, other) }
    }
  }

  <div role="presentation" on.click={@was_clicked = event.click_count > 0}>
    <label for="joined">"Cables to"</label>
    <MultiSelect
      id="joined"
      chosen={as_options(drawing, @joined)}
      options={as_options(drawing, @found)}
      on.search={@search = value}
      on.change={rewire(@joined, value)}
    />
  </div>
}

fn as_options(drawing: Layout, ids: [Int]) -> List<Option> {
  ids.map(id => Option { value: "{id}", label: drawing.name_of(id) })
}
