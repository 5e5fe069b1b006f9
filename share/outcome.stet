// Following the most supported answers through a quote, to a single job.
import ./agenda { Agenda, is_asked, is_on_offer }
import ./money { Dollars }
import ./quote { Answer, Choice, Question, Quote, Step, comes_after, is_route }

// One owner's answers. Each key is a question's id, and its value is the id of their answer.
pub type Paper = Map<Int, Int>

// Whether the paper gives an offered answer to every question that's asked, and has nothing else.
pub fn is_complete(paper: Paper, agenda: Agenda) -> Bool {
  claim result == answers_it_all(paper, agenda)

  asked = agenda.quote.questions.filter(question => agenda.asks(question))

  // No two questions share an id, so counting the keys shows that the paper has nothing else.
  prove asked.all_distinct(it => it.id)
  proof has_just_these_keys(paper, asked)
  paper.size == asked.size and asked.all(question => {
    agenda.answers_to(question).any(answer => paper.get(question.id) == answer.id)
  })
}

pub fn is_answered(paper: Paper, question: Question) -> Bool {
  question.wording.answers.any(answer => paper.get(question.id) == answer.id)
}

pub fn votes_for(papers: [Paper], choice: Choice) -> Int {
  papers.count(paper => paper.get(choice.question) == choice.answer)
}

// Returns the answer on offer that has more votes than any other, or none if first place is tied.
fn winner(agenda: Agenda, question: Question, papers: [Paper]) -> Answer? {
  claim if result is some(answer) {
    wins(agenda, question, answer, papers)
  } else {
    is_tied(agenda, question, papers)
  }

  answers = agenda.answers_to(question)
  answers.first_where(answer => {
    votes = votes_for(papers, question.choice(answer))
    if votes == 0 { return false }
    answers.all(other => other.id == answer.id or votes_for(papers, question.choice(other)) < votes)
  })
}

// `tie` is the question that the path stopped at, if it didn't reach the end of a branch.
pub data Outcome { steps: List<Step>, tie: Question?, total: Dollars }

pub fn trace(agenda: Agenda, papers: [Paper]) -> Outcome {
  claim is_outcome_of(result, agenda, papers)

  // Nothing that no owner voted for is added to what an earlier round settled.
  claim every i, step in result.steps {
    i < agenda.settled().size or support(papers, step.question, step.answer) > 0
  }

  claim terminates

  quote = agenda.quote
  var steps = agenda.settled_steps()
  var next = quote.after(steps.last()?.choice())
  while next is some(question) and winner(agenda, question, papers) is some(answer) {
    decreases questions_from(quote, next)

    steps.push(Step { question, answer })
    proof comes_later(quote, question, quote.after(question.choice(answer)))
    next = quote.after(question.choice(answer))
  }

  total = steps.sum(step => step.answer.price)
  Outcome { steps, tie: next, total }
}

// The totals that owners vote by are the ones that the result would have.
pub proof fn costs_what_was_shown(outcome: Outcome, agenda: Agenda, papers: [Paper]) {
  require is_outcome_of(outcome, agenda, papers)

  spec quote = agenda.quote

  // A job that ends at an answer costs what was shown beside that answer.
  claim if outcome.steps.last() is some(last) and quote.cost_before(last.question) returns cost {
    outcome.total == cost + last.answer.price
  }

  // So the range of prices on a quote covers any job that doesn't stop at a tie.
  claim if outcome.tie is none and not quote.is_empty() and quote.possible_totals() returns totals {
    totals.has(outcome.total)
  }

  prove is_route(quote, outcome.steps)
}

// ## What the claims mean
// These are written from the brief, and share no helper with the code above.

pub spec fn answers_it_all(paper: Paper, agenda: Agenda) -> Bool {
  has_no_gap = every question in agenda.quote.questions {
    not is_asked(agenda, question) or any answer in question.wording.answers {
      is_on_offer(agenda, question, answer) and paper.get(question.id) == answer.id
    }
  }

  has_no_gap and every id, _ in paper {
    any question in agenda.quote.questions { question.id == id and is_asked(agenda, question) }
  }
}

// The path begins at the first question, takes any settled steps, and then takes the most supported
// answer at each question. It goes on until there are no more questions, or else it stops at a tie.
// Only its own prices are totalled.
pub spec fn is_outcome_of(outcome: Outcome, agenda: Agenda, papers: [Paper]) -> Bool {
  Outcome { steps, tie, total } = outcome
  quote = agenda.quote
  stops_rightly = if tie is some(tied) {
    quote.questions.has(tied) and comes_after(tied, steps) and is_tied(agenda, tied, papers)
  } else {
    every question in quote.questions { not comes_after(question, steps) }
  }

  is_winning_path(agenda, papers, steps)
    and stops_rightly
    and total == steps.sum(step => step.answer.price)
}

// Every paper counts, and only what it says at this question matters. So an owner who opposed an
// earlier step has as much say here as anyone.
pub spec fn support(papers: [Paper], question: Question, answer: Answer) -> Int {
  papers.count(paper => paper.get(question.id) == answer.id)
}

spec fn wins(agenda: Agenda, question: Question, answer: Answer, papers: [Paper]) -> Bool {
  votes = support(papers, question, answer)
  is_on_offer(agenda, question, answer) and votes > 0 and every other in question.wording.answers {
    if is_on_offer(agenda, question, other) and other.id != answer.id {
      support(papers, question, other) < votes
    }
  }
}

spec fn is_tied(agenda: Agenda, question: Question, papers: [Paper]) -> Bool {
  every answer in question.wording.answers { not wins(agenda, question, answer, papers) }
}

spec fn questions_from(quote: Quote, next: Question?) -> Int {
  question = next else return 0
  quote.questions.size - (quote.questions.find(question) else 0)
}

spec fn is_winning_path(agenda: Agenda, papers: [Paper], steps: [Step]) -> Bool {
  settled = agenda.settled()
  is_route(agenda.quote, steps) and steps.size >= settled.size and every i in 0..steps.size {
    if i < settled.size {
      steps[i].choice() == settled[i].choice
    } else {
      wins(agenda, steps[i].question, steps[i].answer, papers)
    }
  }
}

// A question is listed after the one that it follows, so a path can't go round in a loop.
proof fn comes_later(quote: Quote, question: Question, next: Question?) {
  require quote.questions.has(question)
  require if next is some(later) {
    quote.questions.has(later) and later.follows?.question == question.id
  }

  claim 0 <= questions_from(quote, next) < questions_from(quote, question)
}

proof fn has_just_these_keys(paper: Paper, questions: [Question]) {
  require questions.all_distinct(it => it.id)

  claim if every question in questions { paper.has(question.id) } {
    (paper.size == questions.size) == every id, _ in paper {
      any question in questions { question.id == id }
    }
  }

  if every question in questions { paper.has(question.id) } {
    pigeonhole(questions, it => it.id, paper.keys())
    if every id, _ in paper {
      any question in questions { question.id == id }
    } {
      pigeonhole(paper.keys(), id => id, questions.map(it => it.id))
    }
  }
}
