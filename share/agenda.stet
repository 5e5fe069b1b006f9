// What a ballot asks its owners: all of its quote, or in a runoff, the part that a tie left open.
import ./money { Dollars }
import ./quote { Answer, Choice, Question, Quote, Step, is_route }

// A step that an earlier round decided, with that round's number, votes and turnout.
pub data Settled { choice: Choice, round: Int, votes: Int, paper_count: Int }

pub fn Settled.votes_in_round(self) -> Text { "{@votes} of {@paper_count} in round {@round}" }

// `settled` is the path up to the tie, in order. `offered` has the tied answers and all below them.
// Any other answer is out.
pub data Runoff { settled: List<Settled>, offered: List<Choice> }

pub data Agenda { quote: Quote, runoff: Runoff? = none }

pub fn Agenda.settled(self) -> List<Settled> { @runoff?.settled else [] }

// Whether this answer can be voted for.
pub fn Agenda.offers(self, choice: Choice) -> Bool { @runoff?.offered.has(choice) else true }

// In an ordinary round, every answer is on offer.
pub type Standing = on_offer | settled(Settled) | out

pub fn Agenda.standing(self, choice: Choice) -> Standing {
  if @runoff?.settled.first_where(it => it.choice == choice) is some(earlier) {
    return :settled(earlier)
  }

  if @offers(choice) { :on_offer } else { :out }
}

pub fn Agenda.answers_to(self, question: Question) -> List<Answer> {
  claim every answer: Answer { result.has(answer) == is_on_offer(self, question, answer) }

  question.wording.answers.filter(answer => @offers(question.choice(answer)))
}

pub fn Agenda.choices(self) -> List<Choice> {
  claim every question in @quote.questions {
    every answer in question.wording.answers {
      result.has(question.choice(answer)) == is_on_offer(self, question, answer)
    }
  }

  all = @quote.questions.flat_map(
    question => question.wording.answers.map(it => question.choice(it))
  )
  all.filter(choice => @offers(choice))
}

pub fn Agenda.asks(self, question: Question) -> Bool {
  question.wording.answers.any(answer => @offers(question.choice(answer)))
}

// In the order that someone would read them.
pub fn Agenda.asked(self) -> List<Question> { @quote.branch(none).filter(it => @asks(it)) }

// The totals of the whole jobs that can still win.
pub fn Agenda.possible_totals(self) -> List<Dollars> {
  if @runoff is none { return @quote.possible_totals() }
  first = @asked().first() else panic("a runoff asks the question that tied")
  @quote.totals_among(first, @answers_to(first))
}

pub fn Agenda.settled_steps(self) -> List<Step> {
  claim is_route(@quote, result) and result.size == @settled().size
  claim every i, earlier in @settled() { result[i].choice() == earlier.choice }
  claim terminates

  var steps = List<Step>()
  for earlier in @settled() {
    step = @quote.step_of(earlier.choice) else panic("the settled steps are in the quote")
    if step.question.follows != steps.last()?.choice() { panic("the settled steps are a path") }
    steps.push(step)
  }

  steps
}

// ## What the claims mean

pub spec fn is_on_offer(agenda: Agenda, question: Question, answer: Answer) -> Bool {
  question.wording.answers.has(answer)
    and if agenda.runoff is some(runoff) {
      runoff.offered.has(Choice { question: question.id, answer: answer.id })
    }
}

pub spec fn is_asked(agenda: Agenda, question: Question) -> Bool {
  any answer in question.wording.answers { is_on_offer(agenda, question, answer) }
}
