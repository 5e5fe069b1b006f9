// What has to happen before voting opens, with a button beside whatever is up to this person.
import calls
import icons { Icon }
import widgets/dialog
import ../../share/agenda { Agenda }
import ../../share/money { price_range }
import ../../src/ballots { Summary }
import ../../src/voting { Proposal }
import ./layout { Field }
import ./quote_tree { QuoteTree }

pub view Preparation(ballot: Summary, proposal: Proposal?) {
  live is_arranging = ballot.allowed.has(:arrange)

  <h2>"Getting ready to vote"</h2>
  <ol class="card checklist">
    <Task title="Choose an electrician" is_done={ballot.electrician is not none}>
      if ballot.electrician is some(electrician) {
        <p>"{electrician.name} has been asked to quote."</p>
      } else {
        <p>"They write the questions, and put a price on each answer."</p>
        if @is_arranging {
          <a class="button" href="/ballots/{ballot.id}/people">"Ask an electrician"</a>
        }
      }
    </Task>
    <Task title="List the owners" is_done={ballot.owner_count > 0}>
      <p>"{ballot.owner_count.with_noun("owner is", "owners are")} listed."</p>
      if @is_arranging {
        <a class="button" href="/ballots/{ballot.id}/people">"Add owners"</a>
      }
    </Task>
    <Task title="Get the quote" is_done={ballot.stage is :quoted}>
      if ballot.stage is :quoted {
        <p>"It's in, and ready to read."</p>
        <a class="button" href="/ballots/{ballot.id}/quote">"Read the quote"</a>
      } else if ballot.allowed.has(:write_quote) {
        <p>"Write your questions and prices, and send them to {ballot.chair.name}."</p>
        <a class="button primary" href="/ballots/{ballot.id}/quote">"Write the quote"</a>
      } else {
        <p>"It appears here once the electrician sends it."</p>
      }
    </Task>
    <Task title="Open voting" is_done={false}>
      <p>"The chair opens voting, which locks the prices and the list of owners."</p>
      if proposal is some(shown) { <OpenButton id={ballot.id} proposal={shown}/> }
    </Task>
  </ol>
}

view Task(title: Str, is_done: Bool, children: view()) {
  <li class.done={is_done}>
    <span class="tick">
      if is_done {
        <Icon name={icons.check}/> <span class="sr-only">"Done:"</span>
      }
    </span>
    <h3>{title}</h3>
    children()
  </li>
}

view OpenButton(id: Text, proposal: Proposal) {
  live decision = calls.deciding_on(proposal)
  var is_asking = false

  <button class="primary" disabled={proposal.owners.is_empty()} on.click={@is_asking = true}>
    "Open voting"
  </button>
  if @is_asking {
    <dialog.Dialog class="open-dialog" aria-label="Open voting?" on.close={@is_asking = false}>
      <form on.submit={await Server.voting.open(id, @decision.seen, form)}>
        <h2 tabindex="-1" autofocus>"Open voting?"</h2>
        <p>
          "{proposal.owners.size.with_noun("owner", "owners")} will be emailed, and will vote on {proposal.quote.questions.size.with_noun("question", "questions")}, with totals of {price_range(proposal.quote.possible_totals())}."
        </p>
        <ProposalDetails proposal={proposal}/>
        <p class="alert warning">
          "From then on, nobody can change a price, or add, remove or correct an owner."
        </p>
        <Field label="Ask them to vote by (optional)" name="vote_by" type="date"/>
        <small class="muted">"Voting stays open until you close it, even after that date."</small>
        <footer>
          <button type="button" on.click={@is_asking = false}>"Not yet"</button>
          <button class="primary">"Lock it and open"</button>
        </footer>
      </form>
    </dialog.Dialog>
  }
}

// The electrician can take the quote back and change it after the chair has read it on its own tab.
view ProposalDetails(proposal: Proposal) {
  if proposal.electrician is some(electrician) {
    <p>
      "This is the latest quote from {electrician.name} ({electrician.email}). Check its prices."
    </p>
  }
  <QuoteTree agenda={Agenda { quote: proposal.quote }}/>
  <h3>"Who may vote"</h3>
  <ul class="locked-owners">
    for owner in proposal.owners key owner.email {
      <li>"{owner.name}, {owner.lot}, {owner.email}"</li>
    }
  </ul>
}
