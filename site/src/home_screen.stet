// The first screen lists the ballots that someone has a place on, and lets them start one.
import icons { Icon }
import router
import widgets/dialog
import ../../src/ballots { Summary }
import ./layout { Field, Shell }

view HomeScreen() at "/" in Shell {
  live summaries = await Server.ballots.list()
  var is_starting = false

  <title>"Your buildings"</title>
  <header>
    <h1>"Your buildings"</h1>
    <button class="primary" on.click={@is_starting = true}>
      <Icon name={icons.plus}/>
      "Start a vote"
    </button>
  </header>
  if @summaries.is_empty() {
    <div class="empty">
      <Icon name={icons.building_2}/>
      <h2>"No buildings yet"</h2>
      <p>
        "If you chair your building's committee, start a vote. If you're an owner or an electrician, the building appears here once its chair adds the email address that you signed in with."
      </p>
    </div>
  }
  <ul class="buildings">
    for summary in @summaries { <BuildingCard summary={summary}/> }
  </ul>
  if @is_starting { <StartDialog on.close={@is_starting = false}/> }
}

view BuildingCard(summary: Summary) {
  <li class="card">
    <h2><a href="/ballots/{summary.id}">{summary.building.name}</a></h2>
    <p class="muted">{summary.building.address}</p>
  </li>
}

view StartDialog(on.close) {
  <dialog.Dialog aria-label="Start a vote" on.close={on.close()}>
    <form
      on.submit={
        id = await Server.ballots.start(form)
        router.push("/ballots/{id}")
      }
    >
      <hgroup>
        <h2>"Start a vote"</h2>
        <p>"You'll be its chair. You choose the electrician and list the owners next."</p>
      </hgroup>
      <Field label="Building" name="name" placeholder="Banksia Court" required autofocus/>
      <Field label="Address" name="address" placeholder="14 Wattle Street, Brunswick VIC"/>
      <footer>
        <button type="button" on.click={on.close()}>"Cancel"</button>
        <button class="primary">"Start"</button>
      </footer>
    </form>
  </dialog.Dialog>
}
