// The card beside the diagram, for the switch that has been picked.
import icons { Icon }
import widgets/relative_time { RelativeTime }
import ../../share/floor { Floor }

// `controls` draws the buttons for a switch, given its id.
pub view SwitchCard(floor: Floor, edit picked: Int?, controls: view(Int)) {
  live drawing = floor.circuit.layout
  live chosen: Int? = if @picked is some(id) and @drawing.has_kind(id, :switch) { id } else { none }

  <section class="card stack switch-card" aria-label="Switch controls">
    // This picks a switch without the diagram, which is small on a phone.
    <select aria-label="Switch" value="{@chosen else 0}" on.change={@picked = value.to_int()}>
      <option value="0">"Pick a switch…"</option>
      for id in @drawing.ids_of(:switch) {
        <option value="{id}">{@drawing.name_of(id)}</option>
      }
    </select>
    if @chosen is some(id) {
      <SwitchState floor={floor} id={id}/>
      <div class="row" id="switch-buttons">controls(id)</div>
    } else {
      <p class="muted">"Or click one on the diagram."</p>
    }
  </section>
}

// On a narrow screen style.css puts the card below the diagram. Its buttons come last, so scrolling
// to them shows as much of it as fits.
pub fn bring_into_view() {
  if Window.matches_media("(min-width: 60rem)") { return }
  await next_draw()
  Window.scroll_into_view("switch-buttons")
}

view SwitchState(floor: Floor, id: Int) {
  live locks = floor.circuit.locks.filter(lock => lock.switch_id == id)

  <p role="status">
    if floor.welded.has(id) {
      "It's welded, so it passes power even when it's locked off."
    } else {
      {summary(floor.circuit.off.has(id), floor.stuck.has(id), not @locks.is_empty())}
    }
  </p>
  for lock in @locks key lock.owner_id {
    <div class="row lock-line">
      <Icon name={icons.lock}/>
      <strong>{floor.name_of(lock.owner_id)}</strong>
      <small class="muted end"><RelativeTime at={lock.since} is_past={true}/></small>
    </div>
  }
}

table summary(is_off: Bool, is_stuck: Bool, is_locked: Bool) -> Str {
  _     | _     | true => "It's locked off, and stays off until every lock is gone."
  true  | true  | _    => "It's stuck off. It can still be locked."
  true  | false | _    => "It's off, but anyone could turn it back on."
  false | true  | _    => "It's stuck on, so it can't be locked off. Cut the power at another switch."
  false | false | _    => "It's on."
}
