import ./quote { Question, Wording }

test "only the answers that share first place are named in a tie" {
  answers = [1, 2, 3].map(id => Answer { id, label: "Size {id}", price: 100 })
  sizes = Question { id: 1, follows: none, wording: Wording { text: "Which?", answers } }
  papers = [1, 3, 2, 3, 1].map(answer => Map.of([answer], id => (1, id)))
  tally = Tally(Quote { questions: [sizes], next_id: 2 }, papers)
  expect tally.tied_answers().map(it => it.id) == [1, 3]
}
