// The job that won and its total, who voted, and then how every question went.
import fields
import icons { Icon }
import locale
import router
import extra/data_table
import widgets/dialog
import ../../share/agenda { Agenda }
import ../../share/money { dollars, even_share, price_range }
import ../../share/quote { Choice, Question, Step }
import ../../share/runoff { runoff_of }
import ../../share/tally { Tally }
import ../../src/ballots { Summary }
import ../../src/roll { ListedOwner }
import ./opening_dialogs { RunoffDialog }
import ./quote_tree { QuoteTree }
import ./who_voted { WhoVoted }

pub view BallotResult(
  ballot: Summary,
  tally: Tally,
  owners: List<ListedOwner>?,
  next_round: Text?,
  may_start: Bool,
) {
  <Verdict ballot={ballot} tally={tally}/>
  if tally.outcome.tie is some(tied) { <TieNotice tally={tally} tied={tied}/> }
  <NextRound ballot={ballot} tally={tally} owners={owners} next_round={next_round} may_start={may_start}/>
  if not tally.outcome.steps.is_empty() { <JobSheet ballot={ballot} tally={tally}/> }
  if ballot.allowed.has(:see_roll) and owners is some(listed) { <WhoVoted owners={listed}/> }
  <section class="stack every-question">
    <hgroup>
      <h2>"How every question went"</h2>
      <p>"The gold line is the winning path. Prices on the other branches aren't in the total."</p>
    </hgroup>
    <QuoteTree
      agenda={tally.agenda}
      path={tally.outcome.steps.map(step => step.choice())}
    >
      view question_extra(question) {
        if tally.outcome.tie?.id == question.id { <span class="badge tied">"Tied"</span> }
      }
      view answer_extra(choice) { <Votes tally={tally} choice={choice}/> }
    </QuoteTree>
  </section>
}

view Verdict(ballot: Summary, tally: Tally) {
  live total = tally.outcome.total

  <div class="verdict">
    <div>
      <p class="kicker">
        if tally.paper_count == 0 {
          "Nobody voted"
        } else if tally.outcome.tie is none {
          "The owners have decided"
        } else {
          "The path stopped at a tie"
        }
      </p>
      <h2>
        for i, answer in tally.job() key i {
          if i > 0 { " → " }
          <span>{answer}</span>
        }
      </h2>
      <p>
        "{tally.paper_count} of {ballot.owner_count.with_noun("owner", "owners")} voted."
        if ballot.closed_at is some(closed) { " Closed on {locale.moment_date(closed, :long)}." }
      </p>
    </div>
    <div class="sum">
      <p class="kicker">
        if tally.outcome.tie is none {
          "Total, including GST"
        } else {
          "Agreed so far, including GST"
        }
      </p>
      <strong>{dollars(@total)}</strong>
      if @total > 0 and ballot.owner_count > 1 {
        <p>"About {dollars(even_share(@total, ballot.owner_count))} per owner, if split evenly"</p>
      }
    </div>
  </div>
}

view TieNotice(tally: Tally, tied: Question) {
  live leaders = tally.tied_answers()

  first = @leaders.first() else return
  labels = locale.list(@leaders.map(answer => "“{answer.label}”"))

  <div class="alert warning tie-notice">
    <p>
      if tally.paper_count == 0 {
        "At “{tied.wording.text}”, {labels} are tied, since nobody voted. "
      } else {
        "At “{tied.wording.text}”, {labels} had {tally.votes(tied.choice(first)).with_noun("vote", "votes")} each. "
      }
      "Nothing from there on is in the job or its total."
    </p>
    <p class="unfinished">
      "This isn't a whole job yet. With one of the tied answers, the whole job would cost {price_range(tally.tied_totals())}."
    </p>
  </div>
}

view NextRound(ballot: Summary, tally: Tally, owners: List<ListedOwner>?, next_round: Text?, may_start: Bool) {
  var runoff_offer: Agenda? = none

  action start_round() {
    skip if running

    is_sure = await dialog.confirm(
      "Start another round?",
      detail: "This result stays on record. The new round has the same people, and the electrician is asked to quote again.",
      accept: "Start it",
    )

    if not is_sure { return }
    next_id = await Server.ballots.run_again(ballot.id)
    router.push("/ballots/{next_id}")
  }

  // Another tab may start the round while the chair is being asked. The button stays until they've
  // answered, since its question would go with it.
  if next_round is some(next_id) and not start_round.running {
    <div class="row run-again">
      <p class="muted">"The chair has started another round."</p>
      <a class="button" href="/ballots/{next_id}">"Go to round {ballot.round + 1}"</a>
    </div>
  } else if may_start and ballot.allowed.has(:run_again) {
    <div class="row run-again">
      <p class="muted">
        if tally.outcome.tie is none {
          "Need to vote on new prices?"
        } else {
          "Need to settle a tie, or vote on new prices?"
        }
      </p>
      if runoff_of(tally, ballot.round) is some(runoff) {
        <button class="primary" on.click={@runoff_offer = Agenda { ..tally.agenda, runoff }}>
          "Hold a runoff"
        </button>
      }
      <button aria-busy={start_round.running} on.click={start_round()}>
        "Start another round"
      </button>
    </div>
  }
  if @runoff_offer is some(agenda) and owners is some(listed) {
    <RunoffDialog id={ballot.id} agenda={agenda} owners={listed} on.close={@runoff_offer = none}/>
  }
}

data Line { id: Int, answer: Text, detail: Text, question: Text, votes: Text, price: Text }

Line is fields.Fields

fn line_for(tally: Tally, step: Step) -> Line {
  choice = step.choice()
  votes: Text = if tally.agenda.standing(choice) is :settled(earlier) {
    earlier.votes_in_round()
  } else {
    "{tally.votes(choice)} of {tally.paper_count}"
  }

  Line {
    id: step.question.id,
    answer: step.answer.label,
    detail: step.answer.detail,
    question: step.question.wording.text,
    votes,
    price: dollars(step.answer.price),
  }
}

view JobSheet(ballot: Summary, tally: Tally) {
  live is_whole = tally.outcome.tie is none
  live title: Text = if @is_whole { "The job" } else { "Agreed so far" }
  live lines = tally.outcome.steps.map(step => line_for(tally, step))
  live columns = [
    data_table.column("answer", "Chosen", sortable: false),
    data_table.column("question", "Question", sortable: false),
    data_table.column(
      "votes",
      "Votes",
      sortable: false,
      width: if ballot.is_runoff { 190 } else { 110 },
      numeric: true,
    ),
    data_table.column("price", "Price", sortable: false, width: 130, numeric: true),
  ]
  live table = data_table.table(@lines, line => "{line.id}", @columns, is_paged: false)

  <section class="stack job-sheet">
    <div class="row">
      <hgroup>
        <h2>{@title}</h2>
        <p>
          "As quoted by {ballot.electrician?.name else "the electrician"}, at the prices that were locked when voting opened."
        </p>
      </hgroup>
      <button class="end print" on.click={Window.print()}>
        <Icon name={icons.printer}/>"Print"
      </button>
    </div>
    <data_table.Table table={@table} label={@title}>
      view cell(line, field) {
        if field == "answer" {
          <span class="chosen">
            <strong>{line.answer}</strong><small class="muted">{line.detail}</small>
          </span>
        } else {
          <span class="wrapping">{@table.cell_text(line, field)}</span>
        }
      }
    </data_table.Table>
    <p class="job-total">
      <span>
        if @is_whole { "Total" } else { "Agreed so far" }
      </span>
      <span>{dollars(tally.outcome.total)}</span>
    </p>
  </section>
}

view Votes(tally: Tally, choice: Choice) {
  live votes = tally.votes(choice)

  <div class="votes">
    <span class="bar"><span style.width="{100 * @votes / max(tally.paper_count, 1)}%"></span></span>
    <span class="vote-count">{@votes.with_noun("vote", "votes")}</span>
  </div>
}
