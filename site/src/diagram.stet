// The plant's diagram. Cables are drawn in an SVG, and each part is a button on top of it.
import icons { Icon }
import ../../share/floor { Floor }
import ../../share/layout { Kind, Layout, Part, Spot }
import ../../share/tracing { Trace }
import ./geometry { Frame, card_height, card_width }
import ./lanes { Course }

// Whose job the diagram is about. Her conveyor and her locks stand out.
pub data Focus { trainee_id: Text, conveyor_id: Int, is_traced: Bool }

pub view Diagram(
  floor: Floor,
  frame: Frame,
  focus: Focus? = none,
  selected: Int? = none,
  is_movable: Bool = false,
  on.pick: Int,
  children: view(),
) {
  live powered = tracing.powered_parts(floor.known_circuit())
  live traced = if focus is some(job) and job.is_traced {
    tracing.trace_live(floor.known_circuit(), job.conveyor_id, job.trainee_id)
  } else {
    Trace {}
  }

  <div class="diagram" class.has-trace={not @traced.parts.is_empty()}>
    <Cables drawing={floor.circuit.layout} frame={frame} powered={@powered} traced={@traced}/>
    for id, part in floor.circuit.layout.parts key id {
      <Cell spot={part.spot} frame={frame}>
        <button
          class="plain part kind-{part.kind.name}"
          class.powered={@powered.has(id)}
          class.traced={@traced.parts.has(id)}
          class.target={focus?.conveyor_id == id}
          class.off={floor.circuit.off.has(id)}
          aria-pressed={selected == id}
          draggable={is_movable}
          on.click={on.pick(id)}
          on.dragstart={on.pick(id)}
        >
          <PartFace part={part} is_off={floor.circuit.off.has(id)} is_powered={@powered.has(id)}/>
        </button>
        <Tags floor={floor} id={id} focus={focus}/>
      </Cell>
    }
    children()
  </div>
}

// A box the size of a card, at a spot in the frame.
pub view Cell(spot: Spot, frame: Frame, children: view()) {
  live bounds = frame.bounds()
  live center = frame.center(spot)

  <div
    class="cell"
    style.left="{100.0 * (@center.x - @bounds.x) / @bounds.width}%"
    style.top="{100.0 * (@center.y - @bounds.y) / @bounds.height}%"
    style.width="{100.0 * card_width / @bounds.width}%"
    style.height="{100.0 * card_height / @bounds.height}%"
    style.font-size="{100.0 * text_size / @bounds.width}cqw"
  >
    children()
  </div>
}

const text_size = 14.5

view Cables(drawing: Layout, frame: Frame, powered: List<Int>, traced: Trace) {
  live bounds = frame.bounds()
  live courses = lanes.courses(drawing)
  live routes = @courses.map(course => frame.route(course))
  live stretches = @routes.flat_map(points => geometry.stretches(points))
  live outlines = @routes.map(points => geometry.svg_path(points, @stretches))

  <svg class="cables" viewBox="{@bounds.x} {@bounds.y} {@bounds.width} {@bounds.height}">
    for i, Course { cable, .. } in @courses key (cable.from, cable.to) {
      <path
        class="cable"
        class.powered={powered.has(cable.from) or powered.has(cable.to)}
        class.traced={traced.cables.has(cable)}
        d={@outlines[i]}
        role="img"
        aria-label="Cable from {drawing.name_of(cable.from)} to {drawing.name_of(cable.to)}"
      />
      if traced.cables.has(cable) { <path class="stripe" d={@outlines[i]}/> }
    }
  </svg>
}

view PartFace(part: Part, is_off: Bool, is_powered: Bool) {
  <span class="symbol">
    <KindIcon kind={part.kind} is_off={is_off}/>
    <span class="state">{state_word(part.kind, is_off, is_powered)}</span>
  </span>
  <span class="name" class.long={part.name.char_count() > 16}>{part.name}</span>
}

table state_word(kind: Kind, is_off: Bool, is_powered: Bool) -> Str {
  :mains    | _     | _     => "Mains"
  :backup   | _     | _     => "Backup"
  :switch   | true  | _     => "Off"
  :switch   | false | _     => "On"
  :panel    | _     | true  => "Power"
  :panel    | _     | false => "No power"
  :conveyor | _     | true  => "Running"
  :conveyor | _     | false => "Stopped"
}

pub view KindIcon(kind: Kind, is_off: Bool = false) {
  match kind {
    :mains => <Icon name={icons.utility_pole}/>
    :backup => <Icon name={icons.battery_charging}/>
    :switch => <Icon name={if is_off { icons.toggle_left } else { icons.toggle_right }}/>
    :panel => <Icon name={icons.network}/>
    :conveyor => <BeltIcon/>
  }
}

view BeltIcon() {
  <svg class="belt" viewBox="0 0 24 24" width="16" height="16" aria-hidden="true">
    <rect x="8" y="3" width="8" height="6" rx="1"/>
    <rect x="1" y="12" width="22" height="9" rx="4.5"/>
    <path d="M6 16.5h.01M12 16.5h.01M18 16.5h.01"/>
  </svg>
}

// What hangs on a part's card.
view Tags(floor: Floor, id: Int, focus: Focus?) {
  live locks = floor.circuit.locks.filter(lock => lock.switch_id == id)
  live others = @locks.filter(lock => lock.owner_id != focus?.trainee_id)

  <span class="tags">
    if focus?.conveyor_id == id {
      <span class="tag job"><Icon name={icons.wrench}/>"To repair"</span>
    }
    if @locks.first_where(lock => lock.owner_id == focus?.trainee_id) is some(own) {
      <span class="tag own">
        <Icon name={icons.lock}/><span>{floor.first_name(own.owner_id)}</span>
      </span>
    }
    if @others.first() is some(first) {
      <span class="tag other">
        <Icon name={icons.lock}/>
        <span>
          if @others.size == 1 {
            {floor.first_name(first.owner_id)}
          } else {
            "{@others.size} locks"
          }
        </span>
      </span>
    }
  </span>
  if floor.stuck.has(id) {
    <span class="tag stuck"><Icon name={icons.triangle_alert}/>"Stuck"</span>
  }
  if floor.welded.has(id) {
    <span class="tag welded"><Icon name={icons.zap}/>"Welded"</span>
  }
}
