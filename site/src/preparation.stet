// What has to happen before voting opens, with a button beside whatever is up to this person.
import calls
import icons { Icon }
import ../../src/ballots { Summary }
import ../../src/voting { Proposal }
import ./opening_dialogs { OpenVotingDialog }

pub view Preparation(ballot: Summary, proposal: Proposal?) {
  live is_arranging = ballot.allowed.has(:arrange)

  <h2>"Getting ready to vote"</h2>
  <ol class="card checklist">
    <Task title="Choose an electrician" is_done={ballot.electrician is not none}>
      if ballot.electrician is some(electrician) {
        <p>"{electrician.name} has been asked to quote."</p>
      } else {
        <p>"They write the questions, and put a price on each answer."</p>
        if @is_arranging {
          <a class="button" href="/ballots/{ballot.id}/people">"Ask an electrician"</a>
        }
      }
    </Task>
    <Task title="List the owners" is_done={ballot.owner_count > 0}>
      <p>"{ballot.owner_count.with_noun("owner is", "owners are")} listed."</p>
      if @is_arranging {
        <a class="button" href="/ballots/{ballot.id}/people">"Add owners"</a>
      }
    </Task>
    <Task title="Get the quote" is_done={ballot.stage is :quoted}>
      if ballot.stage is :quoted {
        <p>"It's in, and ready to read."</p>
        <a class="button" href="/ballots/{ballot.id}/quote">"Read the quote"</a>
      } else if ballot.allowed.has(:write_quote) {
        <p>"Write your questions and prices, and send them to {ballot.chair.name}."</p>
        <a class="button primary" href="/ballots/{ballot.id}/quote">"Write the quote"</a>
      } else {
        <p>"It appears here once the electrician sends it."</p>
      }
    </Task>
    <Task title="Open voting" is_done={false}>
      <p>"The chair opens voting, which locks the prices and the list of owners."</p>
      if proposal is some(shown) { <OpenButton id={ballot.id} proposal={shown}/> }
    </Task>
  </ol>
}

view Task(title: Str, is_done: Bool, children: view()) {
  <li class.done={is_done}>
    <span class="tick">
      if is_done {
        <Icon name={icons.check}/> <span class="sr-only">"Done:"</span>
      }
    </span>
    <h3>{title}</h3>
    children()
  </li>
}

view OpenButton(id: Text, proposal: Proposal) {
  // This is outside the dialog, so that it also notices a change that comes before that's opened.
  live decision = calls.deciding_on(proposal)
  var is_asking = false

  <button class="primary" disabled={proposal.owners.is_empty()} on.click={@is_asking = true}>
    "Open voting"
  </button>
  if @is_asking {
    <OpenVotingDialog
      id={id}
      proposal={proposal}
      decision={@decision}
      on.close={@is_asking = false}
    />
  }
}
