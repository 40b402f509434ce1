// The live paths in words, with why each switch along one doesn't protect the trainee.
import ../../share/floor { Floor }
import ../../share/tracing
import ./diagram { Focus }

// `is_hedged` is for a trainee who may act on this, and whose floor may be hiding a weld.
pub view LiveRoutes(floor: Floor, focus: Focus, is_hedged: Bool = false) {
  live drawing = floor.circuit.layout
  live routes = tracing.live_routes(floor.known_circuit(), focus.conveyor_id, focus.trainee_id)
  live conveyor = @drawing.name_of(focus.conveyor_id)

  <section class="card stack" aria-label="Live paths">
    if @routes.is_empty() and is_hedged {
      <h2 class="success">"No path to {@conveyor} looks live"</h2>
    } else if @routes.is_empty() {
      <h2 class="success">"No source can reach {@conveyor}"</h2>
    } else {
      <h2 class="danger">
        "{@routes.size.with_noun("source", "sources")} can still reach {@conveyor}"
      </h2>
    }
    for route in @routes key route[0] {
      <div class="route">
        <p>{tracing.describe(@drawing, route)}</p>
        for note in route.filter_map(id => caution(floor, id)) {
          <small class="muted">{note}</small>
        }
      </div>
    }
  </section>
}

fn caution(floor: Floor, id: Int) -> Text? {
  name = floor.circuit.layout.name_of(id)
  if floor.welded.has(id) {
    return "{name} is welded, so it passes power even when it's locked off."
  }

  if floor.circuit.is_locked(id) {
    return "{name} is locked only by someone else, who could unlock it at any time."
  }

  if floor.circuit.off.has(id) { return "{name} is off, but it isn't locked." }
  if floor.stuck.has(id) { return "{name} is stuck on." }
  none
}
