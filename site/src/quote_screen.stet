// The quote, which the electrician edits and everyone else reads.
import icons { Icon }
import ../../src/ballots
import ../../src/quotes
import ./ballot_frame { BallotFrame }
import ./quote_tree { QuoteTree, price_range }

view QuoteScreen(id: Text) at "/ballots/{id}/quote" in BallotFrame {
  live visible = await Server.quotes.get(id)

  if @visible is some(quote) {
    <hgroup>
      <h2>{quote.questions.size.with_noun("question", "questions")}</h2>
      <p>"Possible totals: {price_range(quote)}, including GST."</p>
    </hgroup>
    <QuoteTree quote={quote}/>
  } else {
    <div class="empty">
      <Icon name={icons.hard_hat}/>
      <h2>"The quote isn't ready yet"</h2>
      <p>"Its questions and prices appear here once the electrician sends them."</p>
    </div>
  }
}
