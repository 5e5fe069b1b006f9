// The first screen lists the ballots that someone has a place on, and lets a chair start one.
import icons { Icon }
import router
import widgets/dialog
import ../../share/ballot { Part, ballot_title }
import ../../src/ballots { Summary }
import ./layout { Field, Shell }
import ./stage_badge { StageBadge }

view HomeScreen() at "/" in Shell {
  live summaries = await Server.ballots.list()
  live may_start = await Server.ballots.may_start()
  var is_starting = false

  <title>"Your buildings"</title>
  <header>
    <h1>"Your buildings"</h1>
    if @may_start {
      <button class="primary" on.click={@is_starting = true}>
        <Icon name={icons.plus}/>
        "Start a vote"
      </button>
    }
  </header>
  if @summaries.is_empty() {
    <div class="empty">
      <Icon name={icons.building_2}/>
      <h2>"No buildings yet"</h2>
      <p>
        if @may_start { "If you chair your building's committee, start a vote. " }
        "If you're an owner or an electrician, the building appears here once its chair adds the email address that you signed in with."
      </p>
    </div>
  }
  <ul class="buildings">
    for summary in @summaries { <BuildingCard summary={summary}/> }
  </ul>
  if @is_starting { <StartDialog on.close={@is_starting = false}/> }
}

view BuildingCard(summary: Summary) {
  <li class="card">
    <div class="row">
      <StageBadge stage={summary.stage} is_runoff={summary.is_runoff}/>
      <small class="muted end">"You're {summary.my_parts.map(describe).join(" and ")}"</small>
    </div>
    <h2>
      <a href="/ballots/{summary.id}">{ballot_title(summary.building.name, summary.round)}</a>
    </h2>
    <p class="muted">{summary.building.address}</p>
    <p class="next-step">{next_step(summary)}<Icon name={icons.arrow_right}/></p>
  </li>
}

table describe(part: Part) -> Text {
  :chair       => "the chair"
  :owner       => "an owner"
  :electrician => "the electrician"
}

fn next_step(summary: Summary) -> Text {
  if summary.allowed.has(:vote) and not summary.has_voted { return "Vote now" }
  if summary.allowed.has(:write_quote) { return "Write the quote" }
  match summary.stage {
    :drafting => if summary.allowed.has(:arrange) {
      "Get ready to vote"
    } else {
      "See where it's up to"
    }
    :quoted => if summary.allowed.has(:open) {
      "Read the quote and open voting"
    } else {
      "Read the quote"
    }
    :voting => "{summary.paper_count} of {summary.owner_count} voted"
    :closed => "See the result"
  }
}

view StartDialog(on.close) {
  <dialog.Dialog aria-label="Start a vote" on.close={on.close()}>
    <form
      on.submit={
        id = await Server.ballots.start(form)
        router.push("/ballots/{id}")
      }
    >
      <hgroup>
        <h2>"Start a vote"</h2>
        <p>"You'll be its chair. You choose the electrician and list the owners next."</p>
      </hgroup>
      <Field label="Building" name="name" placeholder="Banksia Court" required autofocus/>
      <Field label="Address" name="address" placeholder="14 Wattle Street, Brunswick VIC"/>
      <footer>
        <button type="button" on.click={on.close()}>"Cancel"</button>
        <button class="primary">"Start"</button>
      </footer>
    </form>
  </dialog.Dialog>
}
