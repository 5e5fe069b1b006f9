// The quote, which the electrician edits and everyone else reads.
import icons { Icon }
import ../../share/agenda { Agenda }
import ../../share/money { price_range }
import ../../src/ballots { Summary }
import ../../src/quotes
import ../../src/voting
import ./ballot_frame { BallotFrame }
import ./quote_editor { QuoteEditor, SendButton }
import ./quote_tree { QuoteTree }

view QuoteScreen(id: Text) at "/ballots/{id}/quote" in BallotFrame {
  live ballot = await Server.ballots.summary(id)
  live visible = await Server.quotes.get(id)
  live runoff = await Server.voting.runoff(id)

  if @visible is some(quote) {
    agenda = Agenda { quote, runoff: @runoff }
    if not quote.is_empty() { <QuoteHeading ballot={@ballot} agenda={agenda}/> }
    if @ballot.allowed.has(:write_quote) {
      <QuoteEditor id={id} quote={quote}/>
    } else {
      <QuoteTree agenda={agenda}/>
    }
  } else {
    <div class="empty">
      <Icon name={icons.hard_hat}/>
      <h2>"The quote isn't ready yet"</h2>
      <p>"Its questions and prices appear here once the electrician sends them."</p>
    </div>
  }
}

view QuoteHeading(ballot: Summary, agenda: Agenda) {
  quote = agenda.quote

  <div class="row">
    <hgroup>
      <h2>
        {quote.questions.size.with_noun("question", "questions")}
        if ballot.is_runoff { ", of which this runoff asks {agenda.asked().size}" }
      </h2>
      <p>"Possible totals: {price_range(agenda.possible_totals())}, including GST."</p>
    </hgroup>
    <div class="row end">
      match ballot.stage {
        :drafting => <span class="badge">"Draft: only you can see it"</span>
        :quoted => <span class="badge">"With the chair"</span>
        :voting | :closed => <span class="badge"><Icon name={icons.lock}/>"Prices are locked"</span>
      }
      if ballot.allowed.has(:write_quote) {
        <SendButton id={ballot.id} quote={quote} chair={ballot.chair.name}/>
      }
      if ballot.allowed.has(:take_back_quote) {
        <button on.click={await Server.quotes.take_back(ballot.id)}>"Take it back to edit"</button>
      }
    </div>
  </div>
}
