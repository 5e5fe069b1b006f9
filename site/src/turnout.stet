// The overview while voting is open: an owner's own vote, and how many are in.
import icons { Icon }
import locale
import widgets/dialog
import widgets/toasts
import ../../src/ballots { Summary }
import ../../src/voting
import ./unsent_vote { TabLink }

pub view Turnout(ballot: Summary) {
  <h2>"Voting is open"</h2>
  if ballot.allowed.has(:vote) { <OwnVote ballot={ballot}/> }
  <div class="card stack">
    <h3 class="turnout">
      "{ballot.paper_count} of {ballot.owner_count.with_noun("owner", "owners")} voted so far"
    </h3>
    <div class="suns" aria-hidden="true">
      for i in 0..ballot.owner_count {
        <span class.lit={i < ballot.paper_count}><Icon name={icons.sun}/></span>
      }
    </div>
    <p class="muted">
      if ballot.vote_by is some(day) {
        "The chair has asked for votes by {locale.date(day, :long)}. "
      }
      "Nobody sees how the answers are going until voting closes."
    </p>
    if ballot.allowed.has(:close) { <ChairButtons ballot={ballot}/> }
  </div>
}

view OwnVote(ballot: Summary) {
  <div class="card stack" class.waiting={not ballot.has_voted}>
    if ballot.has_voted {
      <h3 class="status success">"You've voted"</h3>
      <p class="muted">"You can change your answers until the chair closes voting."</p>
      <TabLink class="button" href="/ballots/{ballot.id}/vote">"Review my vote"</TabLink>
    } else {
      <h3>"You haven't voted yet"</h3>
      if ballot.is_runoff {
        <p>"This is a runoff, to settle a tie. No vote carries over, so you must vote again."</p>
      } else {
        <p>"Answer all of the electrician's questions in one sitting. It takes a few minutes."</p>
      }
      <TabLink class="button primary" href="/ballots/{ballot.id}/vote">"Vote now"</TabLink>
    }
  </div>
}

view ChairButtons(ballot: Summary) {
  live missing = ballot.owner_count - ballot.paper_count

  fn close() {
    turnout: Text = if @missing == 0 {
      "Everyone has voted."
    } else {
      "{@missing.with_noun("owner hasn't", "owners haven't")} voted."
    }

    is_sure = await dialog.confirm(
      "Close voting?",
      detail: "{turnout} Everyone will see the result, and voting can't be reopened.",
      accept: "Close and count",
    )

    if is_sure { await Server.voting.close(ballot.id) }
  }

  fn remind() {
    count = await Server.voting.remind(ballot.id)
    toasts.show("Reminded {count.with_noun("owner", "owners")} by email.", kind: :success)
  }

  <div class="row">
    <button class.primary={@missing == 0} on.click={await close()}>"Close voting"</button>
    if @missing > 0 {
      <button class="ghost" on.click={await remind()}>"Remind the rest"</button>
    }
    <TabLink class="button ghost" href="/ballots/{ballot.id}/people">"See who has voted"</TabLink>
  </div>
}
