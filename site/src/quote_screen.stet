// The quote, which the electrician edits and everyone else reads.
import icons { Icon }
import ../../share/quote { Quote }
import ../../src/ballots { Summary }
import ../../src/quotes
import ./ballot_frame { BallotFrame }
import ./quote_editor { QuoteEditor, SendButton }
import ./quote_tree { QuoteTree, price_range }

view QuoteScreen(id: Text) at "/ballots/{id}/quote" in BallotFrame {
  live ballot = await Server.ballots.summary(id)
  live visible = await Server.quotes.get(id)

  if @visible is some(quote) {
    if not quote.is_empty() { <QuoteHeading ballot={@ballot} quote={quote}/> }
    if @ballot.allowed.has(:write_quote) {
      <QuoteEditor id={id} quote={quote}/>
    } else {
      <QuoteTree quote={quote}/>
    }
  } else {
    <div class="empty">
      <Icon name={icons.hard_hat}/>
      <h2>"The quote isn't ready yet"</h2>
      <p>"Its questions and prices appear here once the electrician sends them."</p>
    </div>
  }
}

view QuoteHeading(ballot: Summary, quote: Quote) {
  <div class="row">
    <hgroup>
      <h2>{quote.questions.size.with_noun("question", "questions")}</h2>
      <p>"Possible totals: {price_range(quote.possible_totals())}, including GST."</p>
    </hgroup>
    <div class="row end">
      match ballot.stage {
        :drafting => <span class="badge">"Draft: only you can see it"</span>
        :quoted => <span class="badge">"With the chair"</span>
        :voting | :closed => <span class="badge"><Icon name={icons.lock}/>"Prices are locked"</span>
      }
      if ballot.allowed.has(:write_quote) {
        <SendButton id={ballot.id} quote={quote} chair={ballot.chair.name}/>
      }
      if ballot.allowed.has(:take_back_quote) {
        <button on.click={await Server.quotes.take_back(ballot.id)}>"Take it back to edit"</button>
      }
    </div>
  </div>
}
