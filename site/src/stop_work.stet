// The warnings that she hasn't answered, at the top of every screen.
import icons { Icon }
import ../../src/warnings { OwnWarning }

pub view StopWork(unanswered: List<OwnWarning>) {
  <div class="stop-work">
    for own in unanswered {
      <div class="row" role="alert">
        <h2><Icon name={icons.octagon_alert}/>"Stop work"</h2>
        <p>
          "Your clearance for {own.conveyor} at {own.plant} is withdrawn, "
          match own.reason {
            :rewired => "because the plant was rewired."
            :closed => "because the plant was closed."
          }
        </p>
        <button on.click={await Server.warnings.answer(own.plant_id, own.request_number)}>
          "I've stopped work"
        </button>
      </div>
    }
  </div>
}
