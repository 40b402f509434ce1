import ../../src/plant { Reading, Stage }
import ./confirmation { Certainty }

pub view StageBadge(stage: Stage) {
  match stage {
    :isolating => <span class="badge">"Isolating"</span>
    :refused => <span class="badge danger">"Refused"</span>
    :cleared => <span class="badge success">"Cleared"</span>
    :withdrawn | :shut_out => <span class="badge warning">"Withdrawn"</span>
    :repaired => <span class="badge hue-1">"Repaired"</span>
  }
}

// For her own job, which she may act on.
pub view OwnBadge(stage: Stage, certainty: Certainty) {
  match certainty {
    :confirmed => <StageBadge stage={stage}/>
    :checking => <span class="badge">"Checking"</span>
    :unconfirmed => <span class="badge warning">"Clearance can't be confirmed"</span>
  }
}

pub view AnswerBadge(is_granted: Bool) {
  <StageBadge stage={if is_granted { :cleared } else { :refused }}/>
}

// "Dead" isn't green, since it isn't a clearance.
pub view LatestTest(reading: Reading?) {
  <div class="latest-test">
    if reading is some(latest) {
      "Latest test: "
      <b class.danger={latest is :live}>{latest.label}</b>
    } else {
      "Needs to test for dead"
    }
  </div>
}

// Why a request was refused.
pub view Reasons(reasons: List<Text>) {
  <span class="reasons">
    for reason in reasons {
      <strong>{reason}</strong>
      " "
    }
  </span>
}
