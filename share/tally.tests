import ./quote { Quote, Wording }
import ./samples { size_runoff }

test "only the answers that share first place are named in a tie" {
  answers = [1, 2, 3].map(id => Answer { id, label: "Size {id}", price: 100 })
  sizes = Question { id: 1, follows: none, wording: Wording { text: "Which?", answers } }
  papers = [1, 3, 2, 3, 1].map(answer => Map.of([answer], id => (1, id)))
  tally = Tally(Agenda { quote: Quote { questions: [sizes], next_id: 2 } }, papers)
  expect tally.tied_answers().map(it => it.id) == [1, 3]
}

test "a tie's totals leave out the jobs of an answer that didn't share first place" {
  answers = [1, 2, 3].map(id => Answer { id, label: "Size {id}", price: Dollars.units(100 * id) })
  sizes = Question { id: 1, follows: none, wording: Wording { text: "Which?", answers } }
  papers = [2, 3].map(answer => Map.of([answer], id => (1, id)))
  expect Tally(Agenda { quote: Quote { questions: [sizes], next_id: 2 } }, papers).tied_totals()
    == [2, 3]
}

test "if nobody votes in a runoff, just the answers on offer are tied, or counted" {
  tally = Tally(size_runoff(), [])
  expect tally.tied_answers().map(it => it.label) == ["6.6 kW", "13.2 kW"]
  expect tally.tied_totals() == [17_100, 8_200, 29_100, 13_600]
  expect tally.counts.map(it => it.choice) == size_runoff().runoff?.offered
}
