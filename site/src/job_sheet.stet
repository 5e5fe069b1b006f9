// The table of the winning answers and their prices, which the electrician works from.
import fields
import icons { Icon }
import extra/data_table
import ../../share/money { dollars }
import ../../share/quote { Step }
import ../../share/tally { Tally }
import ../../src/ballots { Summary }
import ./result_words { ResultWords }

data Line { id: Int, answer: Text, detail: Text, question: Text, votes: Text, price: Text }

Line is fields.Fields

fn line_for(tally: Tally, step: Step) -> Line {
  choice = step.choice()
  votes: Text = if tally.agenda.standing(choice) is :settled(earlier) {
    earlier.votes_in_round()
  } else {
    "{tally.votes(choice)} of {tally.paper_count}"
  }

  Line {
    id: step.question.id,
    answer: step.answer.label,
    detail: step.answer.detail,
    question: step.question.wording.text,
    votes,
    price: dollars(step.answer.price),
  }
}

pub view JobSheet(ballot: Summary, tally: Tally, words: ResultWords) {
  live lines = tally.outcome.steps.map(step => line_for(tally, step))
  live columns = [
    data_table.column("answer", "Chosen", sortable: false),
    data_table.column("question", "Question", sortable: false),
    data_table.column(
      "votes",
      "Votes",
      sortable: false,
      width: if ballot.is_runoff { 190 } else { 110 },
      numeric: true,
    ),
    data_table.column("price", "Price", sortable: false, width: 130, numeric: true),
  ]
  live table = data_table.table(@lines, line => "{line.id}", @columns, is_paged: false)

  <section class="stack job-sheet">
    <div class="row">
      <hgroup>
        <h2>{words.sheet_title}</h2>
        <p>
          "As quoted by {ballot.electrician?.name else "the electrician"}, at the prices that were locked when voting opened."
        </p>
      </hgroup>
      <button class="end print" on.click={Window.print()}>
        <Icon name={icons.printer}/>"Print"
      </button>
    </div>
    <data_table.Table table={@table} label={words.sheet_title}>
      view cell(line, field) {
        if field == "answer" {
          <span class="chosen">
            <strong>{line.answer}</strong><small class="muted">{line.detail}</small>
          </span>
        } else {
          <span class="wrapping">{@table.cell_text(line, field)}</span>
        }
      }
    </data_table.Table>
    <p class="job-total">
      <span>{words.sheet_total_label}</span>
      <span>{dollars(tally.outcome.total)}</span>
    </p>
  </section>
}
