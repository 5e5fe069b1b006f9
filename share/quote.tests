import ./samples { Growths, answer_to, grown, yes_or_no }
import ./usual_quote { usual_quote }

fn asked(id: Int, follows: Choice?) -> Question {
  Question { id, follows, wording: yes_or_no("Question {id}?") }
}

test "only a tree is a quote" {
  first = asked(1, none)
  expect is_tree([]) and is_tree([first, asked(2, answer_to(1, 1)), asked(3, answer_to(1, 2))])
  expect not is_tree([first, asked(2, none)])
  expect not is_tree([first, asked(1, answer_to(1, 1))])
  expect not is_tree([first, asked(2, answer_to(1, 3))])
  expect not is_tree([first, asked(2, answer_to(2, 1))])
  expect not is_tree([first, asked(2, answer_to(1, 1)), asked(3, answer_to(1, 1))])
  expect not is_tree([first, asked(2, answer_to(3, 1)), asked(3, answer_to(2, 1))])
}

test "a question has at least two answers, which can be told apart" {
  yes = Answer { id: 1, label: "Yes", price: 0 }
  expect Answers.of([yes]) is none and Answers.of([yes, yes]) is none
  expect Answers.of([yes, Answer { ..yes, id: 2 }]) is not none
}

test "questions are read a branch at a time, whatever order they were written in" {
  questions: List<Question> = [
    asked(1, none), asked(2, answer_to(1, 2)), asked(3, answer_to(1, 1)), asked(4, answer_to(3, 2)),
  ]
  tree = Quote { questions, next_id: 5 }
  expect tree.branch(none).map(it => it.id) == [1, 3, 4, 2]
  expect tree.branch(answer_to(1, 1)).map(it => it.id) == [3, 4]
  expect tree.branch(answer_to(3, 1)).is_empty()
}

test "each ending costs the answers that lead to it" {
  usual = usual_quote()
  expect usual.route_to(usual.questions[3]).map(it => it.answer.label)
    == ["Install panels", "13.2 kW"]
  expect usual.possible_totals() == [0, 17_100, 8_200, 29_100, 13_600]
}

test "an owner is shown every question once, after the one that leads to it" (growths: Growths) {
  quote = grown(growths)
  shown = quote.branch(none)
  expect shown.sorted_by(it => -it.id) == quote.questions
  expect is_tree(shown)
}
