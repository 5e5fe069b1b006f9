// What everyone is shown once voting has closed. It has the counts, and none of the papers.
import ./agenda { Agenda, is_on_offer }
import ./money { Dollars }
import ./outcome { Outcome, Paper, is_outcome_of, support, trace, votes_for }
import ./quote { Answer, Choice, Question }

pub data Count { choice: Choice, votes: Int }

// Only the answers that were on offer have a count.
pub data Tally { agenda: Agenda, paper_count: Int, counts: List<Count>, outcome: Outcome }

pub fn Tally.new(agenda: Agenda, papers: [Paper]) -> Tally {
  claim result.agenda == agenda and is_count_of(result, papers)

  choices = agenda.choices()
  Tally {
    agenda,
    paper_count: papers.size,
    counts: choices.map(choice => Count { choice, votes: votes_for(papers, choice) }),
    outcome: trace(agenda, papers),
  }
}

pub fn Tally.votes(self, choice: Choice) -> Int {
  require @counts.any(it => it.choice == choice)
  claim never panics

  @counts.first_where(it => it.choice == choice)?.votes else panic("every offer is counted")
}

// The answers that share first place at the question where the path stopped.
pub fn Tally.tied_answers(self) -> List<Answer> {
  claim if @outcome.tie is some(tied) {
    every answer: Answer { result.has(answer) == shares_first_place(self, tied, answer) }
  }

  question = @outcome.tie else return []
  answers = @agenda.answers_to(question)
  most = answers.map(answer => @votes(question.choice(answer))).max()
  prove every answer in answers {
    @votes(question.choice(answer)) == counted(self, question, answer)
  }

  answers.filter(answer => @votes(question.choice(answer)) == most)
}

// The totals of the whole jobs that go through the tied answers.
pub fn Tally.tied_totals(self) -> List<Dollars> {
  question = @outcome.tie else return []
  @agenda.quote.totals_among(question, @tied_answers())
}

// ## What's proved about a Tally

// The turnout, every count and the outcome all come from these papers.
pub spec fn is_count_of(tally: Tally, papers: [Paper]) -> Bool {
  tally.paper_count == papers.size
    and is_outcome_of(tally.outcome, tally.agenda, papers)
    and every count in tally.counts {
      count.votes == papers.count(paper => paper.get(count.choice.question) == count.choice.answer)
    }
    and every question in tally.agenda.quote.questions {
      every answer in question.wording.answers {
        is_on_offer(tally.agenda, question, answer) == any count in tally.counts {
          count.choice == Choice { question: question.id, answer: answer.id }
        }
      }
    }
}

// The page reads each count with `votes`.
pub proof fn shows_each_count(tally: Tally, papers: [Paper], question: Question, answer: Answer) {
  require is_count_of(tally, papers)
  require tally.agenda.quote.questions.has(question) and is_on_offer(tally.agenda, question, answer)

  claim tally.votes(question.choice(answer)) == support(papers, question, answer)
}

// A tie names just the answers on offer that no other beat.
pub proof fn names_the_tied_answers(tally: Tally, papers: [Paper]) {
  require is_count_of(tally, papers)

  claim if tally.tied_answers() returns named {
    if tally.outcome.tie is some(tied) {
      named
        == tally.agenda.answers_to(tied).filter(it => is_unbeaten(tally.agenda, tied, it, papers))
    } else {
      named.is_empty()
    }
  }

  if tally.outcome.tie is some(tied) {
    answers = tally.agenda.answers_to(tied)
    prove every answer in answers {
      tally.votes(tied.choice(answer)) == support(papers, tied, answer)
    } by {
      shows_each_count(tally, papers, tied, answer)
    }

    most = answers.map(answer => tally.votes(tied.choice(answer))).max()
    filter_same(
      answers,
      it => tally.votes(tied.choice(it)) == most,
      it => is_unbeaten(tally.agenda, tied, it, papers),
    )
  }
}

// This goes by a tally's counts, and `is_unbeaten` by the papers.
pub spec fn shares_first_place(tally: Tally, question: Question, answer: Answer) -> Bool {
  is_on_offer(tally.agenda, question, answer) and every other in question.wording.answers {
    if is_on_offer(tally.agenda, question, other) {
      counted(tally, question, other) <= counted(tally, question, answer)
    }
  }
}

spec fn counted(tally: Tally, question: Question, answer: Answer) -> Int {
  tally.counts.first_where(it => it.choice == question.choice(answer))?.votes else 0
}

pub spec fn is_unbeaten(
  agenda: Agenda,
  question: Question,
  answer: Answer,
  papers: [Paper],
) -> Bool {
  every other in question.wording.answers {
    if is_on_offer(agenda, question, other) {
      support(papers, question, other) <= support(papers, question, answer)
    }
  }
}
