// The quote's tree, with the winning path and a bar for each answer's votes.
import ../../share/quote { Choice }
import ../../share/tally { Tally }
import ./quote_tree { QuoteTree }

pub view EveryQuestion(tally: Tally) {
  <section class="stack every-question">
    <hgroup>
      <h2>"How every question went"</h2>
      <p>"The gold line is the winning path. Prices on the other branches aren't in the total."</p>
    </hgroup>
    <QuoteTree agenda={tally.agenda} path={tally.outcome.steps.map(step => step.choice())}>
      view question_extra(question) {
        if tally.outcome.tie?.id == question.id { <span class="badge tied">"Tied"</span> }
      }
      view answer_extra(choice) { <Votes tally={tally} choice={choice}/> }
    </QuoteTree>
  </section>
}

view Votes(tally: Tally, choice: Choice) {
  live votes = tally.votes(choice)

  <div class="votes">
    <span class="bar"><span style.width="{100 * @votes / max(tally.paper_count, 1)}%"></span></span>
    <span class="vote-count">{@votes.with_noun("vote", "votes")}</span>
  </div>
}
