// What everyone is shown once voting has closed. It has the counts, and none of the papers.
import ./outcome { Outcome, Paper, trace, votes_for }
import ./quote { Answer, Choice, Quote }

pub data Count { choice: Choice, votes: Int }

pub data Tally { quote: Quote, paper_count: Int, counts: List<Count>, outcome: Outcome }

pub fn Tally.new(quote: Quote, papers: [Paper]) -> Tally {
  choices =
    quote.questions.flat_map(question => question.wording.answers.map(it => question.choice(it)))
  Tally {
    quote,
    paper_count: papers.size,
    counts: choices.map(choice => Count { choice, votes: votes_for(papers, choice) }),
    outcome: trace(quote, papers),
  }
}

pub fn Tally.votes(self, choice: Choice) -> Int {
  @counts.first_where(it => it.choice == choice)?.votes else panic("every answer is counted")
}

// The answers that share first place at the question where the path stopped.
pub fn Tally.tied_answers(self) -> List<Answer> {
  question = @outcome.tie else return []
  answers = question.wording.answers
  most = answers.map(answer => @votes(question.choice(answer))).max()
  answers.filter(answer => @votes(question.choice(answer)) == most)
}

// The winning answers, in one line.
pub fn Tally.job(self) -> Text {
  if @outcome.steps.is_empty() { return "Nothing was decided" }
  @outcome.steps.map(step => step.answer.label).join(" → ")
}
