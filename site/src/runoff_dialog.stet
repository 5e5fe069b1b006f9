// Shows the chair all that a runoff will lock, as opening any vote does, and asks them to confirm.
import locale
import router
import widgets/dialog
import ../../share/agenda { Agenda }
import ../../share/money { dollars, price_range }
import ../../src/ballots { Summary }
import ../../src/roll
import ./layout { Field }
import ./quote_tree { QuoteTree }

// `ballot` is the tied result, and `agenda` is what its runoff would have.
pub view RunoffDialog(ballot: Summary, agenda: Agenda, on.close) {
  live listed = Server.roll.owners(ballot.id)
  live owners = (@listed else none) else []  // There are none until they've loaded.
  live settled = agenda.settled_steps().map(it => "“{it.name()}” at {dollars(it.answer.price)}")
  live asked = agenda.asked()

  <dialog.Dialog class="runoff-dialog" aria-label="Hold a runoff?" on.close={on.close()}>
    <form
      on.submit={
        // allow(unchecked-edit): the date is for a new ballot, and replaces nothing.
        next_id = await Server.ballots.hold_runoff(ballot.id, form)
        router.push("/ballots/{next_id}")
      }
    >
      <div class="scrolling">
        <h2 tabindex="-1" autofocus>"Hold a runoff?"</h2>
        <p>
          "{ballot.owner_count.with_noun("owner", "owners")} will be emailed, and will vote again on {@asked.size.with_noun("question", "questions")}, with totals of {price_range(agenda.possible_totals())}. No vote carries over."
        </p>
        <p class="alert warning">
          "It opens at once, with the same people and prices. It can't be changed or deleted, and this result can have no other next round."
        </p>
        <Field label="Ask them to vote by (optional)" name="vote_by" type="date"/>
        <small class="muted">"Voting stays open until you close it, even after that date."</small>
        <dl class="terms">
          <dt>"Settled"</dt>
          <dd>
            if @settled.is_empty() { "Nothing" } else { {locale.list(@settled)} }
          </dd>
          if @asked.first() is some(tied) {
            <dt>"Asked"</dt>
            <dd>
              "“{tied.wording.text}”, between {locale.list(agenda.answers_to(tied).map(it => "“{it.label}”"))}"
              if @asked.size > 1 { ", and every question below those" }
            </dd>
          }
        </dl>
        <QuoteTree agenda={agenda}/>
        <h3>"Who may vote"</h3>
        <ul class="locked-owners">
          for owner in @owners key owner.number {
            <li>"{owner.name}, {owner.lot}, {owner.email else ""}"</li>
          }
        </ul>
      </div>
      <footer>
        <button type="button" on.click={on.close()}>"Not yet"</button>
        <button class="primary" disabled={@owners.is_empty()}>"Open the runoff"</button>
      </footer>
    </form>
  </dialog.Dialog>
}
