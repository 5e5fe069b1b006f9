// The quotes, agendas and papers that tests share.
import ./agenda { Agenda, Runoff, Settled }
import ./money { Dollars, Price }
import ./outcome { Paper }
import ./quote { Answer, Choice, Question, Quote, Wording }
import ./usual_quote { usual_quote }

// ## Quotes

pub fn answer_to(question: Int, answer: Int) -> Choice { Choice { question, answer } }

// A question with two answers, whose ids are 1 and 2.
pub fn yes_or_no(text: Str, price: Price = 100) -> Wording {
  Wording {
    text,
    answers: [Answer { id: 1, label: "Yes", price }, Answer { id: 2, label: "No", price: 0 }],
  }
}

// The same, with `label` in place of "Yes".
pub fn label_or_no(label: Str) -> Wording {
  var wording = yes_or_no("Which?")
  wording.answers[0].label = label
  wording
}

// Each question follows the first answer to the one before. Their ids count up from 1.
pub fn chain_of(wordings: [Wording]) -> Quote {
  questions = List.filled_by(wordings.size, i => {
    follows: Choice? = if i == 0 { none } else { answer_to(i, wordings[i - 1].answers[0].id) }
    Question { id: i + 1, follows, wording: wordings[i] }
  })

  Quote { questions, next_id: wordings.size + 1 }
}

// Panels cost $2,400, whichever way their follow-up goes.
pub fn free_upgrade() -> Quote {
  chain_of([yes_or_no("Panels?", price: 2_400), yes_or_no("Black ones?", price: 0)])
}

// The usual quote with a third size, 3 kW, whose battery is question 5.
pub fn three_sizes() -> Quote {
  var questions = usual_quote().questions
  questions[1].wording.answers.push(Answer { id: 3, label: "3 kW", price: 3_100 })
  var wording = copy questions[2].wording
  wording.answers[0] = Answer { id: 1, label: "5 kWh battery", price: 4_700 }
  questions.push(Question { id: 5, follows: answer_to(2, 3), wording })
  Quote { questions, next_id: 6 }
}

// Adds a question with `prices.size` answers, after the free answer that `place` picks.
data Growth { place: u8, prices: Prices }
type Prices = List<u16> where 2 <= it.size <= 4
pub type Growths = List<Growth> where it.size <= 12

// Builds a tree of any shape. Its ids count down, so that nothing can depend on their order.
pub fn grown(growths: Growths) -> Quote {
  var questions = List<Question>(), free: List<Choice?> = [none]
  for i, growth in growths {
    answers = List.filled_by(growth.prices.size, n => {
      Answer { id: 9 - n, label: "Answer {n}", price: Dollars.units(growth.prices[n]) }
    })

    follows = free.remove(Int(growth.place) % free.size)
    questions.push(Question { id: 99 - i, follows, wording: Wording { text: "Which?", answers } })
    for answer in answers { free.push(answer_to(99 - i, answer.id)) }
  }

  Quote { questions, next_id: 100 }
}

// ## Agendas

pub fn usual() -> Agenda { Agenda { quote: usual_quote() } }

// Panels are settled, and 3 kW is out.
pub fn size_runoff() -> Agenda {
  panels = Settled { choice: answer_to(1, 1), round: 1, votes: 4, paper_count: 5 }
  offered = [2, 3, 4].flat_map(question => [answer_to(question, 1), answer_to(question, 2)])
  Agenda { quote: three_sizes(), runoff: Runoff { settled: [panels], offered } }
}

// ## Papers

// A paper with these answers, each after the id of its question.
pub fn paper_with(answers: [(Int, Int)]) -> Paper { Map.of(answers, pair => pair) }

// Answers to the usual quote: panels or not, the small or the large size, and a battery or not for
// each size. The first answer is 1, and the second is 2.
pub fn paper_of(panels: Int, size: Int, small_battery: Int, large_battery: Int) -> Paper {
  paper_with([(1, panels), (2, size), (3, small_battery), (4, large_battery)])
}

// Answers to a runoff between 6.6 kW and 13.2 kW.
pub fn runoff_paper(size: Int, small_battery: Int, large_battery: Int) -> Paper {
  paper_with([(2, size), (3, small_battery), (4, large_battery)])
}

// An answer about panels and one about size, with "No battery" at every size.
pub fn first_paper(panels: Int, size: Int) -> Paper {
  paper_with([(1, panels), (2, size), (3, 2), (4, 2), (5, 2)])
}

// Four of five owners want panels, and they split between 6.6 kW and 13.2 kW. One wants 3 kW.
pub fn split_on_size() -> List<Paper> {
  [first_paper(1, 1), first_paper(1, 1), first_paper(1, 2), first_paper(1, 2), first_paper(2, 3)]
}
