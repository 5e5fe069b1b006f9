// The questions that most roofs need, with example prices, for an electrician to start from.
import ./money { Price }
import ./quote { Answer, Choice, Question, Quote, Wording }

pub fn usual_quote() -> Quote {
  questions: List<Question> = [
    Question { id: 1, follows: none, wording: panels() },
    Question { id: 2, follows: Choice { question: 1, answer: 1 }, wording: size() },
    Question { id: 3, follows: Choice { question: 2, answer: 1 }, wording: battery(10, 8_900) },
    Question { id: 4, follows: Choice { question: 2, answer: 2 }, wording: battery(20, 15_500) },
  ]

  Quote { questions, next_id: 5 }
}

fn panels() -> Wording {
  Wording {
    text: "Should we install solar panels?",
    answers: [
      Answer {
        id: 1,
        label: "Install panels",
        detail: "Roof access, switchboard work and the grid application",
        price: 2_400,
      },
      Answer { id: 2, label: "No panels", price: 0 },
    ],
  }
}

fn size() -> Wording {
  Wording {
    text: "Which size of system?",
    note: "Prices are after the federal STC discount.",
    answers: [
      Answer { id: 1, label: "6.6 kW", detail: "15 panels, for the common areas", price: 5_800 },
      Answer { id: 2, label: "13.2 kW", detail: "30 panels, shared by every lot", price: 11_200 },
    ],
  }
}

fn battery(kilowatt_hours: Int, price: Price) -> Wording {
  Wording {
    text: "Should this system get a battery?",
    answers: [
      Answer {
        id: 1,
        label: "{kilowatt_hours} kWh battery",
        detail: "Saves the day's sun for the evening",
        price,
      },
      Answer { id: 2, label: "No battery", price: 0 },
    ],
  }
}
