import ./usual_quote { usual_quote }

// A question with two answers, whose ids are 1 and 2.
pub fn yes_or_no(text: Str, price: Price = 100) -> Wording {
  Wording {
    text,
    answers: [Answer { id: 1, label: "Yes", price }, Answer { id: 2, label: "No", price: 0 }],
  }
}

pub fn answer_to(question: Int, answer: Int) -> Choice { Choice { question, answer } }

fn asked(id: Int, follows: Choice?) -> Question {
  Question { id, follows, wording: yes_or_no("Question {id}?") }
}

test "only a tree is a quote" {
  first = asked(1, none)
  expect is_tree([]) and is_tree([first, asked(2, answer_to(1, 1)), asked(3, answer_to(1, 2))])
  expect not is_tree([first, asked(2, none)])
  expect not is_tree([first, asked(1, answer_to(1, 1))])
  expect not is_tree([first, asked(2, answer_to(1, 3))])
  expect not is_tree([first, asked(2, answer_to(2, 1))])
  expect not is_tree([first, asked(2, answer_to(1, 1)), asked(3, answer_to(1, 1))])
  expect not is_tree([first, asked(2, answer_to(3, 1)), asked(3, answer_to(2, 1))])
}

test "a question has at least two answers, which can be told apart" {
  yes = Answer { id: 1, label: "Yes", price: 0 }
  expect Answers.of([yes]) is none and Answers.of([yes, yes]) is none
  expect Answers.of([yes, Answer { ..yes, id: 2 }]) is not none
}

test "questions are read a branch at a time, whatever order they were written in" {
  questions: List<Question> = [
    asked(1, none), asked(2, answer_to(1, 2)), asked(3, answer_to(1, 1)), asked(4, answer_to(3, 2)),
  ]
  tree = Quote { questions, next_id: 5 }
  expect tree.branch(none).map(it => it.id) == [1, 3, 4, 2]
  expect tree.branch(answer_to(1, 1)).map(it => it.id) == [3, 4]
  expect tree.branch(answer_to(3, 1)).is_empty()
}

test "each ending costs the answers that lead to it" {
  usual = usual_quote()
  expect usual.route_to(usual.questions[3]).map(it => it.answer.label)
    == ["Install panels", "13.2 kW"]
  expect usual.possible_totals() == [0, 17_100, 8_200, 29_100, 13_600]
}

// Adds a question with `prices.size` answers, after the free answer that `place` picks.
data Growth { place: u8, prices: Prices }
type Prices = List<u16> where 2 <= it.size <= 4
pub type Growths = List<Growth> where it.size <= 12

// Builds a tree of any shape. Its ids count down, so that nothing can depend on their order.
pub fn grown(growths: Growths) -> Quote {
  var questions = List<Question>(), free: List<Choice?> = [none]
  for i, growth in growths {
    answers = List.filled_by(growth.prices.size, n => {
      Answer { id: 9 - n, label: "Answer {n}", price: Dollars.units(growth.prices[n]) }
    })

    follows = free.remove(Int(growth.place) % free.size)
    questions.push(Question { id: 99 - i, follows, wording: Wording { text: "Which?", answers } })
    for answer in answers { free.push(answer_to(99 - i, answer.id)) }
  }

  Quote { questions, next_id: 100 }
}

test "an owner is shown every question once, after the one that leads to it" (growths: Growths) {
  quote = grown(growths)
  shown = quote.branch(none)
  expect shown.sorted_by(it => -it.id) == quote.questions
  expect is_tree(shown)
}
