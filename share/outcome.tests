import ./agenda { Runoff, Settled }
import ./quote { answer_to }
import ./usual_quote { usual_quote }

// Answers to the usual quote: panels or not, the small or the large size, and a battery or not for
// each size. The first answer is 1, and the second is 2.
pub fn paper_of(panels: Int, size: Int, small_battery: Int, large_battery: Int) -> Paper {
  Map.of([(1, panels), (2, size), (3, small_battery), (4, large_battery)], pair => pair)
}

pub fn usual() -> Agenda { Agenda { quote: usual_quote() } }

fn job(outcome: Outcome) -> List<Text> { outcome.steps.map(step => step.answer.label) }

test "the total has only the prices on the winning path" {
  outcome = trace(usual(), [paper_of(1, 2, 1, 2), paper_of(1, 2, 1, 2), paper_of(1, 1, 1, 1)])
  expect job(outcome) == ["Install panels", "13.2 kW", "No battery"]
  expect outcome.total == 13_600 and outcome.tie is none
}

test "owners who opposed the panels can decide their size" {
  keen = [paper_of(1, 2, 2, 2), paper_of(1, 2, 2, 2), paper_of(1, 1, 2, 2)]
  outcome = trace(usual(), keen + [paper_of(2, 1, 2, 2), paper_of(2, 1, 2, 2)])
  expect job(outcome) == ["Install panels", "6.6 kW", "No battery"] and outcome.total == 8_200
}

test "a tie stops the path, even if everyone agrees on what follows" {
  outcome = trace(usual(), [paper_of(1, 1, 1, 1), paper_of(1, 2, 1, 1)])
  expect job(outcome) == ["Install panels"] and outcome.total == 2_400 and outcome.tie?.id == 2
}

test "a tie on a branch that isn't reached makes no difference" {
  outcome = trace(usual(), [paper_of(2, 1, 1, 1), paper_of(2, 2, 2, 2)])
  expect job(outcome) == ["No panels"] and outcome.total == 0 and outcome.tie is none
}

test "with no votes, nothing is decided" {
  outcome = trace(usual(), [])
  expect job(outcome).is_empty() and outcome.total == 0 and outcome.tie?.id == 1
}

test "an answer needs the most votes and not half of them, and only a tie for first place counts" {
  answers = [1, 2, 3].map(id => Answer { id, label: "Size {id}", price: 100 })
  sizes = Question { id: 1, follows: none, wording: quote.Wording { text: "Which?", answers } }
  papers = [1, 1, 2, 2, 3, 3, 3].map(answer => Map.of([answer], id => (1, id)))
  agenda = Agenda { quote: Quote { questions: [copy sizes], next_id: 2 } }
  expect winner(agenda, sizes, papers)?.id == 3
  expect winner(agenda, sizes, papers[..5]) is none
}

test "a paper is complete with one offered answer to each question" {
  var paper = paper_of(2, 1, 1, 1)
  expect is_complete(paper, usual())
  expect not is_complete(paper_of(2, 1, 1, 3), usual())
  paper[5] = 1
  expect not is_complete(paper, usual())
  _ = paper.swap_remove(4)
  expect not is_complete(paper, usual())
}

test "every total that a quote shows is the result of voting for it" (growths: quote.Growths) {
  tree = quote.grown(growths)
  var totals = List<Dollars>()
  for question in tree.questions {
    for answer in question.wording.answers {
      if tree.after(question.choice(answer)) is not none { continue }
      steps = tree.route_to(question) + [Step { question, answer }]
      outcome =
        trace(Agenda { quote: tree }, [Map.of(steps, step => (step.question.id, step.answer.id))])
      expect outcome.steps == steps and outcome.total == tree.cost_before(question) + answer.price
      totals.push(outcome.total)
    }
  }

  expect tree.possible_totals() == totals
}

// ## Runoffs

// The usual quote with a third size, 3 kW, whose battery is question 5.
pub fn three_sizes() -> Quote {
  var questions = usual_quote().questions
  questions[1].wording.answers.push(Answer { id: 3, label: "3 kW", price: 3_100 })
  var wording = copy questions[2].wording
  wording.answers[0] = Answer { id: 1, label: "5 kWh battery", price: 4_700 }
  questions.push(Question { id: 5, follows: answer_to(2, 3), wording })
  Quote { questions, next_id: 6 }
}

// A paper with these answers, each after the id of its question.
pub fn paper_with(answers: [(Int, Int)]) -> Paper { Map.of(answers, pair => pair) }

// Answers to a runoff between 6.6 kW and 13.2 kW.
pub fn runoff_paper(size: Int, small_battery: Int, large_battery: Int) -> Paper {
  paper_with([(2, size), (3, small_battery), (4, large_battery)])
}

// Panels are settled, and 3 kW is out.
pub fn size_runoff() -> Agenda {
  panels = Settled { choice: answer_to(1, 1), round: 1, votes: 4, paper_count: 5 }
  offered = [2, 3, 4].flat_map(question => [answer_to(question, 1), answer_to(question, 2)])
  Agenda { quote: three_sizes(), runoff: Runoff { settled: [panels], offered } }
}

test "a runoff's path is what's settled, and then its own majorities" {
  outcome =
    trace(size_runoff(), [runoff_paper(1, 1, 1), runoff_paper(2, 1, 1), runoff_paper(2, 1, 2)])
  expect job(outcome) == ["Install panels", "13.2 kW", "20 kWh battery"]
  expect outcome.total == 29_100 and outcome.tie is none
}

test "what's settled stands if nobody votes, or whatever a paper says about it or what's out" {
  papers: List<Paper> = each([], [paper_with([(1, 2), (2, 3), (5, 1)])])
  outcome = trace(size_runoff(), papers)
  expect job(outcome) == ["Install panels"] and outcome.total == 2_400 and outcome.tie?.id == 2
}

test "a runoff's paper answers exactly what's asked" {
  expect is_complete(runoff_paper(1, 2, 1), size_runoff())
  for wrong in [
    runoff_paper(3, 2, 1),
    paper_of(1, 1, 2, 1),
    paper_with([(2, 1), (3, 2), (4, 1), (5, 1)]),
    paper_with([(2, 1), (3, 2), (5, 1)]),
    paper_with([(2, 1), (3, 2)]),
  ] {
    expect not is_complete(wrong, size_runoff())
  }
}
