// What a tied result leaves for a runoff to decide.
import ./agenda { Runoff, Settled, is_on_offer }
import ./outcome { Paper }
import ./quote { Answer, Choice, Question, Quote, price_of }
import ./tally { Count, Tally, is_count_of, is_unbeaten, shares_first_place }

// Returns none unless the result stopped at a tie. `round` is the number of the result's own round.
pub fn runoff_of(tally: Tally, round: Int) -> Runoff? {
  claim if result is some(runoff) {
    is_runoff_of(runoff, tally, round)
  } else {
    tally.outcome.tie is none
  }

  question = try tally.outcome.tie
  earlier = tally.agenda.settled()
  decided = tally.outcome.steps[earlier.size..].map(step => {
    choice = step.choice()
    Settled { choice, round, votes: tally.votes(choice), paper_count: tally.paper_count }
  })

  offered = with_all_below(tally.agenda.quote, question, tally.tied_answers())
  Runoff { settled: earlier + decided, offered }
}

// A question is listed after the one that it follows, so one pass finds them all.
fn with_all_below(quote: Quote, tie: Question, tied: [Answer]) -> List<Choice> {
  require quote.questions.has(tie)

  claim has_just_those_below(result, quote.questions, tie, tied)

  var offered = tied.map(answer => tie.choice(answer))
  for at, question in quote.questions {
    invariant has_just_those_below(offered, quote.questions[..at], tie, tied)

    // Nothing above the tie is offered.
    invariant every it in offered {
      if it.question == tie.id {
        any answer in tied { answer.id == it.answer }
      } else {
        quote.questions[..at].has(tie)
          and any done in quote.questions[..at] { done.id == it.question }
      }
    }

    if question.follows is some(choice) and offered.has(choice) {
      offered += question.wording.answers.map(answer => question.choice(answer))
    }
  }

  offered
}

// Whatever the papers in either round, a runoff takes up where its result stopped.
pub proof fn carries_on(
  earlier: Tally,
  earlier_papers: [Paper],
  round: Int,
  later: Tally,
  papers: [Paper],
) {
  require is_count_of(earlier, earlier_papers), is_count_of(later, papers)
  require later.agenda.quote == earlier.agenda.quote
  require later.agenda.runoff is some(runoff) and is_runoff_of(runoff, earlier, round)

  spec (agreed, path) = (earlier.outcome.steps, later.outcome.steps)

  // Nothing that was agreed is reopened, and nothing that lost comes back.
  claim path.size >= agreed.size and path[..agreed.size] == agreed
  claim if path.get(agreed.size) is some(next) {
    next.question == earlier.outcome.tie
      and is_on_offer(earlier.agenda, next.question, next.answer)
      and is_unbeaten(earlier.agenda, next.question, next.answer, earlier_papers)
  }

  // What was agreed is charged once, at the price that it was agreed at.
  claim later.outcome.total == earlier.outcome.total + price_of(path[agreed.size..])

  if earlier.outcome.tie is some(tie) and path.get(agreed.size) is some(next) {
    prove next.question == tie
    prove is_on_offer(later.agenda, tie, next.answer)
    prove any it in tie.wording.answers {
      it.id == next.answer.id and shares_first_place(earlier, tie, it)
    }

    prove shares_first_place(earlier, tie, next.answer)
  }
}

// ## What the claims mean

pub spec fn is_runoff_of(runoff: Runoff, tally: Tally, round: Int) -> Bool {
  tie = tally.outcome.tie else return false
  tied = tie.wording.answers.filter(answer => shares_first_place(tally, tie, answer))
  settles_the_path(runoff.settled, tally, round)
    and has_just_those_below(runoff.offered, tally.agenda.quote.questions, tie, tied)
}

// A step that was already settled keeps its record, and the rest get this round's.
spec fn settles_the_path(settled: [Settled], tally: Tally, round: Int) -> Bool {
  (steps, earlier) = (tally.outcome.steps, tally.agenda.settled())
  settled.size == steps.size and every i, record in settled {
    if i < earlier.size {
      record == earlier[i]
    } else {
      record.choice == steps[i].choice()
        and record.round == round
        and record.paper_count == tally.paper_count
        and tally.counts.has(Count { choice: record.choice, votes: record.votes })
    }
  }
}

// The question that tied offers the tied answers. Any other offers all of its answers if it follows
// one that's offered, and otherwise none.
spec fn has_just_those_below(
  offered: [Choice],
  questions: [Question],
  tie: Question,
  tied: [Answer],
) -> Bool {
  every question in questions {
    every answer in question.wording.answers {
      offered.has(Choice { question: question.id, answer: answer.id })
        == if question.id == tie.id {
          any it in tied { it.id == answer.id }
        } else {
          question.follows is some(choice) and offered.has(choice)
        }
    }
  }
}
