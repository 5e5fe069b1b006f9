import ./usual_quote { usual_quote }

// Answers to the usual quote: panels or not, the small or the large size, and a battery or not for
// each size. The first answer is 1, and the second is 2.
pub fn paper_of(panels: Int, size: Int, small_battery: Int, large_battery: Int) -> Paper {
  Map.of([(1, panels), (2, size), (3, small_battery), (4, large_battery)], pair => pair)
}

fn job(outcome: Outcome) -> List<Text> { outcome.steps.map(step => step.answer.label) }

test "the total has only the prices on the winning path" {
  outcome = trace(usual_quote(), [paper_of(1, 2, 1, 2), paper_of(1, 2, 1, 2), paper_of(1, 1, 1, 1)])
  expect job(outcome) == ["Install panels", "13.2 kW", "No battery"]
  expect outcome.total == 13_600 and outcome.tie is none
}

test "owners who opposed the panels can decide their size" {
  keen = [paper_of(1, 2, 2, 2), paper_of(1, 2, 2, 2), paper_of(1, 1, 2, 2)]
  outcome = trace(usual_quote(), keen + [paper_of(2, 1, 2, 2), paper_of(2, 1, 2, 2)])
  expect job(outcome) == ["Install panels", "6.6 kW", "No battery"] and outcome.total == 8_200
}

test "a tie stops the path, even if everyone agrees on what follows" {
  outcome = trace(usual_quote(), [paper_of(1, 1, 1, 1), paper_of(1, 2, 1, 1)])
  expect job(outcome) == ["Install panels"] and outcome.total == 2_400 and outcome.tie?.id == 2
}

test "a tie on a branch that isn't reached makes no difference" {
  outcome = trace(usual_quote(), [paper_of(2, 1, 1, 1), paper_of(2, 2, 2, 2)])
  expect job(outcome) == ["No panels"] and outcome.total == 0 and outcome.tie is none
}

test "with no votes, nothing is decided" {
  outcome = trace(usual_quote(), [])
  expect job(outcome).is_empty() and outcome.total == 0 and outcome.tie?.id == 1
}

test "an answer needs the most votes and not half of them, and only a tie for first place counts" {
  answers = [1, 2, 3].map(id => Answer { id, label: "Size {id}", price: 100 })
  sizes = Question { id: 1, follows: none, wording: quote.Wording { text: "Which?", answers } }
  papers = [1, 1, 2, 2, 3, 3, 3].map(answer => Map.of([answer], id => (1, id)))
  expect winner(sizes, papers)?.id == 3
  expect winner(sizes, papers[..5]) is none
}

test "a paper is complete with one offered answer to each question" {
  var paper = paper_of(2, 1, 1, 1)
  expect is_complete(paper, usual_quote())
  expect not is_complete(paper_of(2, 1, 1, 3), usual_quote())
  paper[5] = 1
  expect not is_complete(paper, usual_quote())
  _ = paper.swap_remove(4)
  expect not is_complete(paper, usual_quote())
}

test "every total that a quote shows is the result of voting for it" (growths: quote.Growths) {
  tree = quote.grown(growths)
  var totals = List<Dollars>()
  for question in tree.questions {
    for answer in question.wording.answers {
      if tree.after(question.choice(answer)) is not none { continue }
      steps = tree.route_to(question) + [Step { question, answer }]
      outcome = trace(tree, [Map.of(steps, step => (step.question.id, step.answer.id))])
      expect outcome.steps == steps and outcome.total == tree.cost_before(question) + answer.price
      totals.push(outcome.total)
    }
  }

  expect tree.possible_totals() == totals
}
