// The top of a result: what won, its total, and any tie that it stopped at.
import locale
import ../../share/money { dollars, even_share, price_range }
import ../../share/quote { Question }
import ../../share/tally { Tally }
import ../../src/ballots { Summary }
import ./result_words { ResultWords }

pub view Verdict(ballot: Summary, tally: Tally, words: ResultWords) {
  live total = tally.outcome.total

  <div class="verdict">
    <div>
      <p class="kicker">{words.status}</p>
      <h2>
        for i, part in words.heading key i {
          if i > 0 { " → " }
          <span>{part}</span>
        }
      </h2>
      <p>
        "{tally.paper_count} of {ballot.owner_count.with_noun("owner", "owners")} voted."
        if ballot.closed_at is some(closed) { " Closed on {locale.moment_date(closed, :long)}." }
      </p>
    </div>
    <div class="sum">
      <p class="kicker">{words.total_caption}</p>
      <strong>{dollars(@total)}</strong>
      if @total > 0 and ballot.owner_count > 1 {
        <p>"About {dollars(even_share(@total, ballot.owner_count))} per owner, if split evenly"</p>
      }
    </div>
  </div>
}

pub view TieNotice(tally: Tally, tied: Question) {
  live leaders = tally.tied_answers()

  first = @leaders.first() else return
  labels = locale.list(@leaders.map(answer => "“{answer.label}”"))

  <div class="alert warning tie-notice">
    <p>
      if tally.paper_count == 0 {
        "At “{tied.wording.text}”, {labels} are tied, since nobody voted. "
      } else {
        "At “{tied.wording.text}”, {labels} had {tally.votes(tied.choice(first)).with_noun("vote", "votes")} each. "
      }
      "Nothing from there on is in the job or its total."
    </p>
    <p class="unfinished">
      "This isn't a whole job yet. With one of the tied answers, the whole job would cost {price_range(tally.tied_totals())}."
    </p>
  </div>
}
