// The diagram in a frame that zooms, with a key to its colors.
import extra/zoomable { Zoomable }
import ../../share/floor { Floor }
import ./diagram { Diagram, Focus }
import ./geometry

pub view Board(floor: Floor, focus: Focus? = none, selected: Int? = none, on.pick: Int) {
  <div class="board">
    <Zoomable label="Diagram of the plant" most={4.0}>
      <Diagram
        floor={floor}
        frame={geometry.frame_around(floor.circuit.layout)}
        focus={focus}
        selected={selected}
        on.pick={on.pick(value)}
      />
    </Zoomable>
    <div class="row legend">
      <span class="key key-power">"Has power now"</span>
      <span class="key key-dead">"No power now"</span>
      if focus is some(job) {
        if job.is_traced { <span class="key key-live">"Live path"</span> }
        <span class="key key-own">"Own lock"</span>
        <span class="key key-other">"Others' locks"</span>
      }
    </div>
  </div>
}
