// An answer that's just "Yes" or "No" has its question first, wherever it's named away from it.
import test_tabs { css, role }
import unicode
import server/scenarios
import ../share/quote { Question, Quote }
import ../share/samples { answer_to, paper_with, yes_or_no }
import ./banksia { drafting, voting_on }
import ./main { play }
import ./quotes
import ./screens { choose }

with scenarios, test_tabs

// The charger is asked about after panels, and then `no_battery`.
fn charger_quote(no_battery: Str = "No") -> Quote {
  var battery = yes_or_no("Add a battery?", price: 9_000)
  battery.answers[1].label = no_battery
  questions: List<Question> = [
    Question { id: 1, follows: none, wording: yes_or_no("Install panels?", price: 1_000) },
    Question { id: 2, follows: answer_to(1, 1), wording: battery },
    Question {
      id: 3,
      follows: answer_to(2, 2),
      wording: yes_or_no("Add an EV charger?", price: 2_000),
    },
  ]

  Quote { questions, next_id: 4 }
}

test "a paper says what each Yes or No is to, apart from in its options" {
  set_time_limit(2m)
  play(() => {
    b = voting_on(charger_quote())
    tab = b.ann.open_tab("/ballots/{b.id}/vote")
    expect tab.texts(css("#question-3 .condition b"))
      == ["Install panels? Yes", "Add a battery? No"]
    expect tab.texts(css(".option strong")) == ["Yes", "No", "Yes", "No", "Yes", "No"]

    for question in [1, 2] { choose(tab, question, 1) }
    expect tab.has_text(css("#question-3"), "You didn't pick “Add a battery? No”.")

    choose(tab, 2, 2)
    choose(tab, 3, 1)
    expect tab.texts(css(".your-way :is(dt, dd)")) == [
      "Install panels? Yes",
      "$1,000",
      "Add a battery? No",
      "$0",
      "Add an EV charger? Yes",
      "$2,000",
      "Total",
      "$3,000",
    ]
  })
}

test "so does the result's heading, and its table and its tree have just the answers" {
  set_time_limit(2m)
  (label, heading): (Text, Text) = each(
    ("No", "Install panels? Yes → Add a battery? No → Add an EV charger? Yes"),
    ("NO", "Install panels? Yes → Add a battery? NO → Add an EV charger? Yes"),
    ("No battery", "Install panels? Yes → No battery → Add an EV charger? Yes"),
  )

  play(() => {
    b = voting_on(charger_quote(no_battery: label))
    _ = b.decide([copy b.ann], [paper_with([(1, 1), (2, 2), (3, 1)])])
    tab = b.ann.open_tab("/ballots/{b.id}")
    expect tab.texts(css(".verdict h2")) == [heading]
    expect tab.texts(css(".chosen strong")) == ["Yes", label, "Yes"]
    expect tab.texts(css(".answer strong")) == ["Yes", "Yes", label, "Yes", "No", "No"]
  })
}

test "from the editor to a runoff, just a Yes or No has its question put first" {
  set_time_limit(2m)
  (word, needs_question) = each(("Yes", true), ("nO", true), ("No battery", false), ("Nope", false))
  space = each("", " \u{a0}")
  label: Text = "{space}{word}{space}"
  name: Text = if needs_question { "Add a battery? {word}" } else { label }
  var quote = charger_quote(no_battery: label)
  quote.questions[1].wording.answers[0].label = "Two batteries"

  // A tab's text has one space for any run of them.
  shown = unicode.words(name).join(" ")
  quoted = unicode.words("“{name}”").join(" ")
  play(() => {
    b = drafting()
    b.write(Quote { ..quote, questions: quote.questions[..2] })
    editor = b.eli.open_tab("/ballots/{b.id}/quote")
    editor.click(css(".branch .branch li:last-child > .ending > button"))
    editor.click("Write a new question")
    expect editor.texts(css("dialog[open] h2")) == ["If {quoted} wins…"]
    editor.click("Cancel")

    b.eli.send(Server.quotes.add_question(b.id, answer_to(2, 2), quote.questions[2].wording))
    editor.reload()
    editor.click("Add a follow-up to Two batteries")
    copying = unicode.words("Copy: Add an EV charger? (after {name})").join(" ")
    expect editor.texts(role(:menuitem)) == ["Write a new question", copying]

    b.send_quote()
    b.cath.send(b.opening())
    paper = b.ann.open_tab("/ballots/{b.id}/vote")
    expect paper.texts(css("#question-3 .condition b")) == ["Install panels? Yes", shown]
    for question in [1, 2] { choose(paper, question, 1) }
    expect paper.texts(css(".reassurance"))
      == ["You didn't pick {quoted}. If it wins, your answer here counts as much as anyone's."]
    choose(paper, 2, 2)
    expect paper.texts(css(".your-way dt")) == ["Install panels? Yes", shown, "So far"]

    papers = [1, 2].map(charger => paper_with([(1, 1), (2, 2), (3, charger)]))
    _ = b.decide([copy b.ann, copy b.bo], papers)
    result = b.cath.open_tab("/ballots/{b.id}")
    expect result.texts(css(".verdict h2")) == ["Install panels? Yes → {shown}"]
    expect result.has_text(css(".tie-notice"), "At “Add an EV charger?”, “Yes” and “No” had 1 vote")
    result.click("Hold a runoff")
    expect result.texts(css(".terms dd")) == [
      "“Install panels? Yes” at $1,000 and {quoted} at $0",
      "“Add an EV charger?”, between “Yes” and “No”",
    ]
  })
}
