// An answer that's just "Yes" or "No" has its question first, wherever it's named away from it.
import test_tabs { css }
import server/scenarios
import ../share/outcome { paper_with }
import ../share/quote { Question, Quote, answer_to, yes_or_no }
import ./banksia { voting_on }
import ./main { play }
import ./vote_screen { choose }

with scenarios, test_tabs

// The charger is asked about after panels, and then `no_battery`.
fn extras(no_battery: Str = "No") -> Quote {
  var battery = yes_or_no("Add a battery?", price: 9_000)
  battery.answers[1].label = no_battery
  questions: List<Question> = [
    Question { id: 1, follows: none, wording: yes_or_no("Install panels?", price: 1_000) },
    Question { id: 2, follows: answer_to(1, 1), wording: battery },
    Question {
      id: 3,
      follows: answer_to(2, 2),
      wording: yes_or_no("Add an EV charger?", price: 2_000),
    },
  ]

  Quote { questions, next_id: 4 }
}

test "a paper says what each Yes or No is to, apart from in its options" {
  set_time_limit(2m)
  play(() => {
    b = voting_on(extras())
    tab = b.ann.open_tab("/ballots/{b.id}/vote")
    expect tab.texts(css("#question-3 .condition b"))
      == ["Install panels? Yes", "Add a battery? No"]
    expect tab.texts(css(".option strong")) == ["Yes", "No", "Yes", "No", "Yes", "No"]

    for question in [1, 2] { choose(tab, question, 1) }
    expect tab.has_text(css("#question-3"), "You didn't pick “Add a battery? No”.")

    choose(tab, 2, 2)
    choose(tab, 3, 1)
    expect tab.texts(css(".your-way :is(dt, dd)")) == [
      "Install panels? Yes",
      "$1,000",
      "Add a battery? No",
      "$0",
      "Add an EV charger? Yes",
      "$2,000",
      "Total",
      "$3,000",
    ]
  })
}

test "so does the result's heading, and its table and its tree have just the answers" {
  set_time_limit(2m)
  (label, heading): (Text, Text) = each(
    ("No", "Install panels? Yes → Add a battery? No → Add an EV charger? Yes"),
    ("NO", "Install panels? Yes → Add a battery? NO → Add an EV charger? Yes"),
    ("No battery", "Install panels? Yes → No battery → Add an EV charger? Yes"),
  )

  play(() => {
    b = voting_on(extras(no_battery: label))
    _ = b.decide([copy b.ann], [paper_with([(1, 1), (2, 2), (3, 1)])])
    tab = b.ann.open_tab("/ballots/{b.id}")
    expect tab.texts(css(".verdict h2")) == [heading]
    expect tab.texts(css(".chosen strong")) == ["Yes", label, "Yes"]
    expect tab.texts(css(".answer strong")) == ["Yes", "Yes", label, "Yes", "No", "No"]
  })
}
