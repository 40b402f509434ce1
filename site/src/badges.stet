import ../../src/plant { Stage }

pub view StageBadge(stage: Stage) {
  match stage {
    :isolating => <span class="badge">"Isolating"</span>
    :refused => <span class="badge danger">"Refused"</span>
    :cleared => <span class="badge success">"Cleared"</span>
    :withdrawn | :shut_out => <span class="badge warning">"Withdrawn"</span>
    :repaired => <span class="badge hue-1">"Repaired"</span>
  }
}

pub view AnswerBadge(is_granted: Bool) {
  <StageBadge stage={if is_granted { :cleared } else { :refused }}/>
}
