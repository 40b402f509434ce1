// The warnings that she hasn't answered, at the top of every screen.
import icons { Icon }
import ../../src/warnings { OwnWarning }

pub view StopWork(unanswered: List<OwnWarning>) {
  <div class="stop-work">
    for own in unanswered { <Warning own={own}/> }
  </div>
}

view Warning(own: OwnWarning) {
  // Other warnings may fill the box, or she may have zoomed in on another part of the screen.
  task come_into_view {
    await next_draw()
    Window.scroll_to("warning-{own.plant_id}")
  }

  <div class="row" role="alert">
    <h2 id="warning-{own.plant_id}"><Icon name={icons.octagon_alert}/>"Stop work"</h2>
    <p>
      "Your clearance for {own.conveyor} at {own.plant} is withdrawn, "
      match own.reason {
        :rewired => "because the plant was rewired."
        :closed => "because the plant was closed."
      }
    </p>
    <button on.click={await Server.warnings.answer(own.plant_id, own.request_number)}>
      "I've stopped work"
    </button>
  </div>
}
