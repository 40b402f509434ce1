// Where an instructor draws a plant: pick a tool, and then click on the grid.
import icons { Icon }
import ../../share/layout { Kind, Spot }
import ../../src/design
import ../../src/plants
import ./diagram { Cell, Diagram, KindIcon }
import ./geometry
import ./shell { Shell }
import ./part_editor { PartEditor }

type Tool = select | cable | place(Kind)

// The canvas scrolls before a cell gets narrower than 6rem, however wide the gaps have grown.
const rem_per_unit = 0.0375

view DesignScreen(id: Text) at "/plants/{id}/design" in Shell {
  live plant = await Server.plants.one(id)
  live drawing = @plant.floor.circuit.layout
  live frame = geometry.frame_to_draw_in(@drawing)
  var tool = Tool.select
  var picked: Int? = none

  // Another instructor may have removed the part that was picked.
  live selected: Int? = if @picked is some(part_id) and @drawing.parts.has(part_id) {
    part_id
  } else {
    none
  }

  // A click never waits for an earlier save, since the tool may have changed by then. The page
  // sends its saves in order.
  fn pick_part(part_id: Int) {
    if @tool is :cable and @selected is some(first) {
      select(none)
      if first != part_id { Server.design.join(id, first, part_id) }
    } else {
      select(part_id)
    }
  }

  fn pick_spot(spot: Spot) {
    if @tool is :place(kind) {
      add_and_select(kind, spot)
    } else if @selected is some(part_id) {
      Server.design.move_part(id, part_id, spot)
    }
  }

  // If this is stopped, the part is still added, but doesn't take over the selection.
  action add_and_select(kind: Kind, spot: Spot) {
    restart if running

    @picked = await Server.design.add_part(id, kind, spot)
  }

  fn select(part_id: Int?) {
    add_and_select.stop()
    @picked = part_id
  }

  <title>"Drawing {@plant.name}"</title>
  <header>
    <hgroup>
      <h1>"Drawing {@plant.name}"</h1>
      <p>
        "Each change is saved at once. A cable that makes a conveyor live withdraws any clearance on it."
      </p>
    </hgroup>
    <a class="button primary" href="/plants/{id}">"Done"</a>
  </header>
  <Toolbar
    tool={@tool}
    on.choose={
      @tool = value
      select(none)
    }
  />
  <div class="workspace">
    <div class="board">
      <div class="canvas" style.min-width="{@frame.bounds().width * rem_per_unit}rem">
        <Diagram
          floor={@plant.floor}
          frame={@frame}
          selected={@selected}
          is_movable={@tool is :select}
          on.pick={pick_part(value)}
        >
          if @tool is :place(_) or (@tool is :select and @selected is not none) {
            for spot in geometry.free_spots(@drawing, @frame) key (spot.column, spot.row) {
              <Cell spot={spot} frame={@frame}>
                <FreeSpot
                  spot={spot}
                  verb={if @tool is :select { "Move" } else { "Add" }}
                  on.pick={pick_spot(spot)}
                />
              </Cell>
            }
          }
        </Diagram>
      </div>
    </div>
    <aside class="stack">
      <p class="alert" role="status">{hint(@tool, @selected is not none)}</p>
      if @tool is not :cable
          and @selected is some(part_id)
          and @drawing.parts.get(part_id) is some(part) {
        <PartEditor key={part_id} plant_id={id} id={part_id} part={part} drawing={@drawing}/>
      }
    </aside>
  </div>
}

table hint(tool: Tool, has_selection: Bool) -> Str {
  :select   | false => "Pick a kind of part above to add one, or click a part to change it."
  :select   | true  => "To move this part, drag it or click a free spot."
  :cable    | false => "Click the part where the cable starts."
  :cable    | true  => "Now click the part where it ends."
  :place(_) | _     => "Click a free spot to put one there."
}

view Toolbar(tool: Tool, on.choose: Tool) {
  <div class="row tools" role="group" aria-label="Tools">
    <button class="ghost" aria-pressed={tool is :select} on.click={on.choose(:select)}>
      <Icon name={icons.mouse_pointer}/>
      "Select"
    </button>
    for kind in Kind.all key kind {
      <button class="ghost" aria-pressed={tool == :place(kind)} on.click={on.choose(:place(kind))}>
        <KindIcon kind={kind}/>
        {kind.label}
      </button>
    }
    <button class="ghost" aria-pressed={tool is :cable} on.click={on.choose(:cable)}>
      <Icon name={icons.cable}/>
      "Cable"
    </button>
  </div>
}

view FreeSpot(spot: Spot, verb: Str, on.pick) {
  <button
    class="plain free-spot"
    aria-label="Column {spot.column + 1}, row {spot.row + 1}"
    on.click={on.pick()}
    on.dragover.prevent={}
    on.drop.prevent={on.pick()}
  >
    "{verb} here"
  </button>
}
