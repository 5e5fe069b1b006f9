import ../../share/ballot { Stage }

pub view StageBadge(stage: Stage, is_runoff: Bool) {
  if is_runoff { <span class="badge primary runoff">"Runoff"</span> }
  match stage {
    :drafting => <span class="badge">"Waiting for the quote"</span>
    :quoted => <span class="badge primary">"Quote is in"</span>
    :voting => <span class="badge warning">"Voting is open"</span>
    :closed => <span class="badge success">"Voting has closed"</span>
  }
}
