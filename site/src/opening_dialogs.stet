// The two dialogs that open voting. Each shows the chair all that it will lock, and asks them to
// confirm. Apart from their words, they're meant to differ in two ways:
// - An ordinary round's quote and owners may have changed since the chair read them. So its dialog
//   begins with those, and sends back what it showed.
// - A runoff's are a closed ballot's, which can't change. So its dialog begins with the warning and
//   the date, and keeps its buttons in view while the rest scrolls.
import calls
import locale
import router
import widgets/dialog
import ../../share/agenda { Agenda }
import ../../share/ballot { Owner }
import ../../share/money { dollars, price_range }
import ../../src/ballots
import ../../src/roll { ListedOwner }
import ../../src/voting { Proposal }
import ./layout { Field }
import ./quote_tree { QuoteTree }

pub view OpenVotingDialog(
  id: Text,
  proposal: Proposal,
  decision: calls.deciding_on<Proposal>,
  on.close,
) {
  live agenda = Agenda { quote: proposal.quote }

  <dialog.Dialog class="opening-dialog" aria-label="Open voting?" on.close={on.close()}>
    <form on.submit={await Server.voting.open(id, decision.seen, form)}>
      <h2 tabindex="-1" autofocus>"Open voting?"</h2>
      <p>
        "{proposal.owners.size.with_noun("owner", "owners")} will be emailed, and will vote on {proposal.quote.questions.size.with_noun("question", "questions")}, with totals of {price_range(proposal.quote.possible_totals())}."
      </p>
      if proposal.electrician is some(electrician) {
        <p>
          "This is the latest quote from {electrician.name} ({electrician.email}). Check its prices."
        </p>
      }
      <WhatIsLocked agenda={@agenda} owners={proposal.owners}/>
      <p class="alert warning">
        "From then on, nobody can change a price, or add, remove or correct an owner."
      </p>
      <VoteByField/>
      <footer>
        <button type="button" on.click={on.close()}>"Not yet"</button>
        <button class="primary">"Lock it and open"</button>
      </footer>
    </form>
  </dialog.Dialog>
}

// `id` and `owners` are the tied result's, and `agenda` is what its runoff would have.
pub view RunoffDialog(id: Text, agenda: Agenda, owners: List<ListedOwner>, on.close) {
  live settled = agenda.settled_steps().map(it => "“{it.name()}” at {dollars(it.answer.price)}")
  live asked = agenda.asked()

  <dialog.Dialog
    class="opening-dialog runoff-dialog"
    aria-label="Hold a runoff?"
    on.close={on.close()}
  >
    <form
      on.submit={
        // allow(unchecked-edit): the date is for a new ballot, and replaces nothing.
        next_id = await Server.ballots.hold_runoff(id, form)
        router.push("/ballots/{next_id}")
      }
    >
      <div class="scrolling">
        <h2 tabindex="-1" autofocus>"Hold a runoff?"</h2>
        <p>
          "{owners.size.with_noun("owner", "owners")} will be emailed, and will vote again on {@asked.size.with_noun("question", "questions")}, with totals of {price_range(agenda.possible_totals())}. No vote carries over."
        </p>
        <p class="alert warning">
          "It opens at once, with the same people and prices. It can't be changed or deleted, and this result can have no other next round."
        </p>
        <VoteByField/>
        <dl class="terms">
          <dt>"Settled"</dt>
          <dd>
            if @settled.is_empty() { "Nothing" } else { {locale.list(@settled)} }
          </dd>
          if @asked.first() is some(tied) {
            <dt>"Asked"</dt>
            <dd>
              "“{tied.wording.text}”, between {locale.list(agenda.answers_to(tied).map(it => "“{it.label}”"))}"
              if @asked.size > 1 { ", and every question below those" }
            </dd>
          }
        </dl>
        <WhatIsLocked agenda={agenda} owners={owners.map(with_address)}/>
      </div>
      <footer>
        <button type="button" on.click={on.close()}>"Not yet"</button>
        <button class="primary">"Open the runoff"</button>
      </footer>
    </form>
  </dialog.Dialog>
}

fn with_address(listed: ListedOwner) -> Owner {
  email = listed.email else panic("the chair is sent every owner's address")
  Owner { lot: listed.lot, name: listed.name, email }
}

// ## What both dialogs have

view WhatIsLocked(agenda: Agenda, owners: List<Owner>) {
  <QuoteTree agenda={agenda}/>
  <h3>"Who may vote"</h3>
  <ul class="locked-owners">
    for owner in owners key owner.email {
      <li>"{owner.name}, {owner.lot}, {owner.email}"</li>
    }
  </ul>
}

view VoteByField() {
  <Field label="Ask them to vote by (optional)" name="vote_by" type="date"/>
  <small class="muted">"Voting stays open until you close it, even after that date."</small>
}
