// A quote is a tree of questions. Each answer adds a price, and may lead to one more question.
import unicode
import ./money { Dollars, Price }

// Owners answer every question in one sitting, so a quote can't go on for ever.
pub const max_questions = 40
pub const max_answers = 8

pub type QuestionText = Text
  where not it.is_blank() and it.char_count() <= 160, "Enter a question of up to 160 characters."

pub type Label = Text
  where not it.is_blank() and it.char_count() <= 80, "Enter an answer of up to 80 characters."

pub type Note = Text where it.char_count() <= 400, "Keep this to 400 characters."

// An answer's id only tells it from the others to the same question.
pub data Answer { key id: Int, label: Label, detail: Note = "", price: Price }

pub type Answers = List<Answer>
  where 2 <= it.size <= max_answers and has_distinct_ids(it), "Give from 2 to 8 different answers."

fn has_distinct_ids(answers: [Answer]) -> Bool {
  claim result == answers.all_distinct(answer => answer.id)

  answers.all(answer => answers.count(other => other.id == answer.id) == 1)
}

// What the electrician writes for one question.
pub data Wording { text: QuestionText, note: Note = "", answers: Answers }

// One answer to one question, by their ids.
pub data Choice { question: Int, answer: Int }

// `follows` is the answer that leads here, and is none for the first question.
pub data Question { key id: Int, follows: Choice?, wording: Wording }

pub fn Question.choice(self, answer: Answer) -> Choice {
  Choice { question: @id, answer: answer.id }
}

pub fn Question.answer(self, id: Int) -> Answer? {
  @wording.answers.first_where(answer => answer.id == id)
}

// A question on a path through the tree, and the answer that the path takes.
pub data Step { question: Question, answer: Answer }

pub fn Step.choice(self) -> Choice { @question.choice(@answer) }

// What to call the answer away from its question, where "Yes" or "No" alone would mean nothing.
pub fn Step.name(self) -> Text {
  word = unicode.trim(@answer.label)
  if word.lower_ascii() is "yes" | "no" { "{@question.wording.text} {word}" } else { @answer.label }
}

// An id is never used twice, so a screen that's out of date can't change the wrong question.
pub data Quote { questions: List<Question> = [], next_id: Int = 1 }
  where questions.size <= max_questions and is_tree(questions)

// Each question hangs from an answer to an earlier one, and no answer leads to two. So there are no
// loops, and every question can be reached from the first.
fn is_tree(questions: [Question]) -> Bool {
  claim result == every i in 0..questions.size { has_a_place(questions, i) }

  for position, question in questions {
    earlier = questions[..position]
    if earlier.any(other => other.id == question.id or other.follows == question.follows) {
      return false
    }

    if question.follows is some(choice) and not offers(earlier, choice) { return false }
  }

  true
}

// Whether the answer exists, and not whether it can be voted for, as in `Agenda.offers`. The name
// stays because it's in the record of a saved quote's type, in saved/.
fn offers(questions: [Question], choice: Choice) -> Bool {
  questions.any(it => it.id == choice.question and it.answer(choice.answer) is not none)
}

pub fn Quote.is_empty(self) -> Bool { @questions.is_empty() }

pub fn Quote.question(self, id: Int) -> Question? { @questions.first_where(it => it.id == id) }

// Returns none if the quote has no such answer.
pub fn Quote.step_of(self, choice: Choice) -> Step? {
  question = try @question(choice.question)
  Step { question, answer: try question.answer(choice.answer) }
}

// Returns the question that an answer leads to, or for none, the first question.
pub fn Quote.after(self, choice: Choice?) -> Question? {
  @questions.first_where(it => it.follows == choice)
}

// Returns the question that follows `choice` and all that hang from it, in the order that someone
// would read them: each question, and then each of its branches in turn.
pub fn Quote.branch(self, choice: Choice?) -> List<Question> {
  top = @after(choice) else return []

  // allow(may-not-terminate): a quote is a tree of at most 40 questions.
  [top] + top.wording.answers.flat_map(answer => @branch(top.choice(answer)))
}

// Returns the answers that have to win for `question` to be reached, from the first on.
pub fn Quote.route_to(self, question: Question) -> List<Step> {
  claim is_route(self, result) and comes_after(question, result)

  choice = question.follows else return []
  last = @step_of(choice) else panic("a question follows an answer to an earlier one")

  // allow(may-not-terminate): each question comes later in the list than the one that it follows.
  @route_to(last.question) + [last]
}

// What the job has cost by the time that `question` is reached.
pub fn Quote.cost_before(self, question: Question) -> Dollars {
  claim is_cost_before(self, question, result)
  claim every steps: List<Step> {
    if is_route(self, steps) and comes_after(question, steps) { result == price_of(steps) }
  }

  route = @route_to(question)
  prove every steps: List<Step> {
    if is_route(self, steps) and comes_after(question, steps) { steps == route }
  } by {
    has_one_route(self, question, steps, route)
  }

  route.sum(step => step.answer.price)
}

// The total for each answer that ends the job.
pub fn Quote.possible_totals(self) -> List<Dollars> {
  claim every steps: List<Step> {
    if is_whole_job(self, steps) { result.has(price_of(steps)) }
  }

  claim every total in result {
    any question in @questions {
      any answer in question.wording.answers {
        is_ending(self, question, answer) and is_cost_before(self, question, total - answer.price)
      }
    }
  }

  @questions.flat_map(question => {
    endings = question.wording.answers.filter(answer => @after(question.choice(answer)) is none)
    endings.map(answer => @cost_before(question) + answer.price)
  })
}

// The totals of the whole jobs that go through an answer. `so_far` includes that answer's price.
pub fn Quote.totals_through(self, choice: Choice, so_far: Dollars) -> List<Dollars> {
  // No such job is left out.
  claim every job: List<Step> {
    if is_whole_job(self, job) and passes(job, choice, so_far) { result.has(price_of(job)) }
  }

  // Nobody is shown a figure that no such job costs.
  claim if is_cost_so_far(self, choice, so_far) {
    every total in result { is_total_through(self, choice, total) }
  }

  next = @after(choice) else return [so_far]
  prove every answer in next.wording.answers {
    every route: Route {
      if is_route(self, route.steps) and arrives_at(route.steps, choice, so_far) {
        is_cost_so_far(self, next.choice(answer), so_far + answer.price)
      }
    }
  } by {
    longer = Route { steps: route.steps + [Step { question: next, answer }] }
    reaches(self, longer, next.choice(answer), so_far + answer.price)
  }

  proof comes_by_way_of(self, next, choice)
  proof goes_on_to(self, next, choice, so_far)

  // allow(may-not-terminate): a quote is a tree of at most 40 questions.
  next.wording.answers.flat_map(it => @totals_through(next.choice(it), so_far + it.price))
}

// The totals of the whole jobs that go through any of these answers to a question.
pub fn Quote.totals_among(self, question: Question, answers: [Answer]) -> List<Dollars> {
  require @questions.has(question) and answers.all(it => question.wording.answers.has(it))

  claim every job: List<Step> {
    takes_one = any step in job { step.question == question and answers.has(step.answer) }
    if is_whole_job(self, job) and takes_one { result.has(price_of(job)) }
  }

  claim every total in result {
    any answer in answers { is_total_through(self, question.choice(answer), total) }
  }

  cost = @cost_before(question)
  prove every answer in answers {
    every steps: List<Step> {
      if is_route(self, steps) and comes_after(question, steps) {
        is_cost_so_far(self, question.choice(answer), cost + answer.price)
      }
    }
  } by {
    route = Route { steps: steps + [Step { question, answer }] }
    reaches(self, route, question.choice(answer), cost + answer.price)
  }

  answers.flat_map(answer => @totals_through(question.choice(answer), cost + answer.price))
}

// ## What the claims mean

// Question `i` has an id and a place of its own, which is first or after an earlier one's answer.
pub spec fn has_a_place(questions: [Question], i: Int) -> Bool {
  require 0 <= i < questions.size

  question = questions[i]
  is_apart = every j in 0..i {
    questions[j].id != question.id and questions[j].follows != question.follows
  }

  choice = question.follows else return is_apart
  is_apart and any j in 0..i {
    questions[j].id == choice.question
      and any answer in questions[j].wording.answers { answer.id == choice.answer }
  }
}

pub spec fn comes_after(question: Question, steps: [Step]) -> Bool {
  if steps.last() is some(last) {
    question.follows == Choice { question: last.question.id, answer: last.answer.id }
  } else {
    question.follows is none
  }
}

// The steps begin at the first question, and each takes an answer that leads to the next.
pub spec fn is_route(quote: Quote, steps: [Step]) -> Bool {
  every i in 0..steps.size {
    quote.questions.has(steps[i].question)
      and steps[i].question.wording.answers.has(steps[i].answer)
      and comes_after(steps[i].question, steps[..i])
  }
}

pub spec fn is_whole_job(quote: Quote, steps: [Step]) -> Bool {
  steps.size > 0
    and is_route(quote, steps)
    and every question in quote.questions { not comes_after(question, steps) }
}

spec fn is_ending(quote: Quote, question: Question, answer: Answer) -> Bool {
  every next in quote.questions {
    next.follows != Choice { question: question.id, answer: answer.id }
  }
}

spec fn is_cost_before(quote: Quote, question: Question, cost: Dollars) -> Bool {
  any steps: List<Step> {
    is_route(quote, steps) and comes_after(question, steps) and cost == price_of(steps)
  }
}

spec fn arrives_at(steps: [Step], choice: Choice, cost: Dollars) -> Bool {
  steps.last()?.choice() == choice and price_of(steps) == cost
}

spec fn passes(job: [Step], choice: Choice, cost: Dollars) -> Bool {
  any size in 1..=job.size { arrives_at(job[..size], choice, cost) }
}

// Unlike a List, this has no limit on its size, so a proof can always add a step to it.
spec data Route { steps: [Step] }

spec fn is_cost_so_far(quote: Quote, choice: Choice, cost: Dollars) -> Bool {
  any route: Route {
    is_route(quote, route.steps) and arrives_at(route.steps, choice, cost)
  }
}

spec fn is_total_through(quote: Quote, choice: Choice, total: Dollars) -> Bool {
  any job: Route {
    is_whole_job(quote, job.steps)
      and price_of(job.steps) == total
      and any step in job.steps { step.choice() == choice }
  }
}

pub spec fn price_of(steps: [Step]) -> Dollars { steps.sum(step => step.answer.price) }

proof fn has_one_route(quote: Quote, question: Question, a: [Step], b: [Step]) {
  require is_route(quote, a), is_route(quote, b), comes_after(question, a), comes_after(question, b)

  claim a == b

  if a.last() is some(last_a) and b.last() is some(last_b) {
    prove last_a.question == last_b.question
    prove last_a.answer == last_b.answer
    has_one_route(quote, last_a.question, a[..a.size - 1], b[..b.size - 1])
  }
}

proof fn reaches(quote: Quote, route: Route, choice: Choice, cost: Dollars) {
  require is_route(quote, route.steps), arrives_at(route.steps, choice, cost)

  claim is_cost_so_far(quote, choice, cost)
}

// A job that answers a question goes through the answer that leads to it.
proof fn comes_by_way_of(quote: Quote, question: Question, choice: Choice) {
  require quote.questions.has(question), question.follows == choice

  claim every answer in question.wording.answers {
    every total: Dollars {
      if is_total_through(quote, question.choice(answer), total) {
        is_total_through(quote, choice, total)
      }
    }
  }
}

// A whole job that goes through an answer also answers the question that follows it.
proof fn goes_on_to(quote: Quote, question: Question, choice: Choice, cost: Dollars) {
  require quote.questions.has(question), question.follows == choice

  claim every job: List<Step> {
    if is_whole_job(quote, job) and passes(job, choice, cost) {
      any answer in question.wording.answers {
        passes(job, question.choice(answer), cost + answer.price)
      }
    }
  }

  prove every job: List<Step> {
    every size in 1..=job.size {
      if is_whole_job(quote, job) and arrives_at(job[..size], choice, cost) {
        size < job.size
          and job[size].question == question
          and arrives_at(job[..size + 1], job[size].choice(), cost + job[size].answer.price)
      }
    }
  }
}
