// In print, no lines join a tree's questions. So they're numbered, and refer to each other by that.
import ../../share/quote { Question, Quote }

pub type QuestionNumbers { reading_order: List<Int> }

pub fn QuestionNumbers.new(quote: Quote) -> QuestionNumbers {
  QuestionNumbers { reading_order: quote.branch(none).map(it => it.id) }
}

pub fn QuestionNumbers.number(self, question: Question) -> Int {
  1 + (@reading_order.find(question.id) else panic("every question is in the tree"))
}

// This goes above a question.
pub fn QuestionNumbers.place_of(self, quote: Quote, question: Question) -> Text {
  own: Text = "Question {@number(question)}"
  step = quote.route_to(question).last() else return own
  "{own}, after “{step.name()}” at question {@number(step.question)}"
}

// This goes below the answer that `next` follows.
pub fn QuestionNumbers.way_to(self, next: Question) -> Text { "Leads to question {@number(next)}" }
