// What a tied result leaves for a runoff to decide.
import ./agenda { Runoff, Settled }
import ./quote { Choice, Quote }
import ./tally { Tally }

// Returns none unless the result stopped at a tie. `round` is the number of the result's own round.
pub fn runoff_of(tally: Tally, round: Int) -> Runoff? {
  question = try tally.outcome.tie
  earlier = tally.agenda.settled()
  decided = tally.outcome.steps[earlier.size..].map(step => {
    choice = step.choice()
    Settled { choice, round, votes: tally.votes(choice), paper_count: tally.paper_count }
  })

  tied = tally.tied_answers().map(answer => question.choice(answer))
  Runoff { settled: earlier + decided, offered: with_all_below(tally.agenda.quote, tied) }
}

// A question is listed after the one that it follows, so one pass finds them all.
fn with_all_below(quote: Quote, tied: [Choice]) -> List<Choice> {
  var offered: List<Choice> = tied
  for question in quote.questions {
    if question.follows is some(choice) and offered.has(choice) {
      offered += question.wording.answers.map(answer => question.choice(answer))
    }
  }

  offered
}
