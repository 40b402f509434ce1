// Advice on a clearance, in words. It would give away the answer to anyone who isn't cleared.
import locale
import ../../share/advice
import ../../share/floor { Floor }

pub view AdviceLine(floor: Floor, conveyor_id: Int, trainee_id: Text) {
  live stopped = advice.stopped_needlessly(floor, conveyor_id, trainee_id)
  live nearest = advice.nearest_switches(floor, conveyor_id)

  <p class="advice">
    if @stopped.is_empty() {
      "Nothing is stopped needlessly."
    } else {
      "Stopped needlessly: {listed(floor, @stopped)}. "
      if @nearest.is_empty() {
        "No lock was needed."
      } else {
        "Locking off {listed(floor, @nearest)} would have done, barring a hidden fault."
      }
    }
  </p>
}

// The crew list has only the conveyors, and nothing if there are none.
pub view NeedlessStops(floor: Floor, conveyor_id: Int, trainee_id: Text) {
  live stopped = advice.stopped_needlessly(floor, conveyor_id, trainee_id)

  if not @stopped.is_empty() {
    <small class="advice">"Stopped needlessly: {listed(floor, @stopped)}."</small>
  }
}

fn listed(floor: Floor, ids: [Int]) -> Text {
  var names = ids.map(id => floor.circuit.layout.name_of(id))
  locale.sort_by(edit names, name => name)
  names.join(", ")
}
