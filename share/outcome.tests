import ./samples { Growths, grown, paper_of, paper_with, runoff_paper, size_runoff, usual }

fn job(outcome: Outcome) -> List<Text> { outcome.steps.map(step => step.answer.label) }

test "the total has only the prices on the winning path" {
  outcome = trace(usual(), [paper_of(1, 2, 1, 2), paper_of(1, 2, 1, 2), paper_of(1, 1, 1, 1)])
  expect job(outcome) == ["Install panels", "13.2 kW", "No battery"]
  expect outcome.total == 13_600 and outcome.tie is none
}

test "owners who opposed the panels can decide their size" {
  keen = [paper_of(1, 2, 2, 2), paper_of(1, 2, 2, 2), paper_of(1, 1, 2, 2)]
  outcome = trace(usual(), keen + [paper_of(2, 1, 2, 2), paper_of(2, 1, 2, 2)])
  expect job(outcome) == ["Install panels", "6.6 kW", "No battery"] and outcome.total == 8_200
}

test "a tie stops the path, even if everyone agrees on what follows" {
  outcome = trace(usual(), [paper_of(1, 1, 1, 1), paper_of(1, 2, 1, 1)])
  expect job(outcome) == ["Install panels"] and outcome.total == 2_400 and outcome.tie?.id == 2
}

test "a tie on a branch that isn't reached makes no difference" {
  outcome = trace(usual(), [paper_of(2, 1, 1, 1), paper_of(2, 2, 2, 2)])
  expect job(outcome) == ["No panels"] and outcome.total == 0 and outcome.tie is none
}

test "with no votes, nothing is decided" {
  outcome = trace(usual(), [])
  expect job(outcome).is_empty() and outcome.total == 0 and outcome.tie?.id == 1
}

test "an answer needs the most votes and not half of them, and only a tie for first place counts" {
  answers = [1, 2, 3].map(id => Answer { id, label: "Size {id}", price: 100 })
  sizes = Question { id: 1, follows: none, wording: quote.Wording { text: "Which?", answers } }
  papers = [1, 1, 2, 2, 3, 3, 3].map(answer => Map.of([answer], id => (1, id)))
  agenda = Agenda { quote: Quote { questions: [copy sizes], next_id: 2 } }
  expect winner(agenda, sizes, papers)?.id == 3
  expect winner(agenda, sizes, papers[..5]) is none
}

test "a paper is complete with one offered answer to each question" {
  var paper = paper_of(2, 1, 1, 1)
  expect is_complete(paper, usual())
  expect not is_complete(paper_of(2, 1, 1, 3), usual())
  paper[5] = 1
  expect not is_complete(paper, usual())
  _ = paper.swap_remove(4)
  expect not is_complete(paper, usual())
}

test "every total that a quote shows is the result of voting for it" (growths: Growths) {
  tree = grown(growths)
  var totals = List<Dollars>()
  for question in tree.questions {
    for answer in question.wording.answers {
      if tree.after(question.choice(answer)) is not none { continue }
      steps = tree.route_to(question) + [Step { question, answer }]
      outcome =
        trace(Agenda { quote: tree }, [Map.of(steps, step => (step.question.id, step.answer.id))])
      expect outcome.steps == steps and outcome.total == tree.cost_before(question) + answer.price
      totals.push(outcome.total)
    }
  }

  expect tree.possible_totals() == totals
}

// ## Runoffs

test "a runoff's path is what's settled, and then its own majorities" {
  outcome =
    trace(size_runoff(), [runoff_paper(1, 1, 1), runoff_paper(2, 1, 1), runoff_paper(2, 1, 2)])
  expect job(outcome) == ["Install panels", "13.2 kW", "20 kWh battery"]
  expect outcome.total == 29_100 and outcome.tie is none
}

test "what's settled stands if nobody votes, or whatever a paper says about it or what's out" {
  papers: List<Paper> = each([], [paper_with([(1, 2), (2, 3), (5, 1)])])
  outcome = trace(size_runoff(), papers)
  expect job(outcome) == ["Install panels"] and outcome.total == 2_400 and outcome.tie?.id == 2
}

test "a runoff's paper answers exactly what's asked" {
  expect is_complete(runoff_paper(1, 2, 1), size_runoff())
  for wrong in [
    runoff_paper(3, 2, 1),
    paper_of(1, 1, 2, 1),
    paper_with([(2, 1), (3, 2), (4, 1), (5, 1)]),
    paper_with([(2, 1), (3, 2), (5, 1)]),
    paper_with([(2, 1), (3, 2)]),
  ] {
    expect not is_complete(wrong, size_runoff())
  }
}
