import settings
import test_tabs { BrowserTab, css }
import server/backend { fake_user }
import server/saved_state
import server/scenarios
import ../share/quote { Answer }
import ../share/samples { answer_to, paper_with, yes_or_no }
import ../share/tally { Tally }
import ./account { joined }
import ./banksia { account_of, drafting, email_of, quoted, saved_ballot }
import ./main { play }
import ./ballots
import ./chairs
import ./voting

with scenarios

test "a draft is the electrician's alone, until it's sent" {
  play(() => {
    b = drafting()
    expect b.send_quote() fails e and e.message == "Write at least one question first."
    b.eli.send(Server.quotes.start_from_usual(b.id))
    expect b.cath.send(Server.quotes.get(b.id)) is none
      and b.ann.send(Server.quotes.get(b.id)) is none
    b.send_quote()
    expect b.ann.send(Server.quotes.get(b.id)) == b.quote()
  })
}

test "a quote that has been sent has to be taken back to be changed" {
  play(() => {
    b = quoted()
    adding = Server.quotes.add_question(b.id, answer_to(3, 1), yes_or_no("Backup power?"))
    expect b.eli.send(adding) fails e
      and e.message == "The quote is with the chair. Take it back to change it."
    b.eli.send(Server.quotes.take_back(b.id))
    b.eli.send(adding)
    expect b.quote().questions.size == 5 and b.cath.send(Server.quotes.get(b.id)) is none
  })
}

test "a screen that's out of date can't remove or overwrite what it hasn't shown" {
  play(() => {
    b = drafting()
    b.eli.send(Server.quotes.start_from_usual(b.id))
    seen = b.quote()
    change = Edit.of(seen.questions[2].wording, yes_or_no("Battery?"))
    _ = b.eli.send(Server.quotes.edit_question(b.id, 3, change))

    late_change = Edit.of(seen.questions[2].wording, yes_or_no("Storage?"))
    expect b.eli.send(Server.quotes.edit_question(b.id, 3, late_change)) fails _
    removing = Server.quotes.remove_question(b.id, 2, Seen.of(seen.branch(answer_to(1, 1))))
    expect b.eli.send(removing) fails e and e.code == "changed_elsewhere"
    expect b.eli.send(Server.quotes.send(b.id, Seen.of(seen))) fails e
      and e.code == "changed_elsewhere"
    expect b.quote().questions[2].wording.text == "Battery?"
  })
}

fn two_sizes(first: Str, second: Str) -> Wording {
  answers: List<Answer> = [
    Answer { id: 1, label: first, price: 5_800 },
    Answer { id: 2, label: second, price: 6_000 },
  ]

  Wording { text: "Which size?", answers }
}

test "a question isn't added or edited to have two answers that differ only in spacing" {
  (first, second) = each(
    ("6.6 kW", "6.6kW"),
    ("No battery", "No battery\u{2800}"),
    ("No battery", "No battery\u{1}"),
  )

  play(() => {
    b = drafting()
    (twins, apart) = (two_sizes(first, second), two_sizes("6.6 kW", "66 kW"))
    refusal = "Two answers are called “{second}”. Rename one of them."
    expect b.eli.send(Server.quotes.add_question(b.id, none, twins)) fails e
      and e.message == refusal
    expect b.quote().is_empty()

    b.eli.send(Server.quotes.add_question(b.id, none, apart))
    expect b.eli.send(Server.quotes.edit_question(b.id, 1, Edit.of(apart, twins))) fails e
      and e.message == refusal
    expect b.quote().questions.map(it => it.wording) == [apart]
  })
}

// Makes a change as this person, and checks it as a save would.
fn change_as(edit db: State, name: Str, change: fn(edit State, edit Tx, User)) {
  before = copy db
  var tx = saved_state.fake_tx(name, Moment.epoch())
  change(edit db, edit tx, fake_user(name))
  saved_state.run_rules(before, db, edit tx)
  expect tx.broken_rule is none
}

// No export can save such a pair any more, so this begins with a State of its own.
test "a quote that was saved with such a pair is sent, voted on and run off, but isn't copied" {
  var db = State {}
  for name in ["cath", "eli", "ann", "bo"] { db.accounts.insert(name, account_of(name)) }

  sizes = Question { id: 1, follows: none, wording: two_sizes("6.6 kW", "6.6kW") }
  saved = Quote { questions: [sizes], next_id: 2 }
  db.ballots.insert("old", Ballot { ..saved_ballot(), quote: saved })
  db.ballots.insert("new", saved_ballot())

  change_as(
    edit db,
    "eli",
    (state, tx, eli) => send(eli, edit state, edit tx, "old", Seen.of(saved)),
  )
  change_as(edit db, "cath", (state, tx, cath) => {
    shown = voting.proposal(cath, state, "old") else panic("it has been sent")
    voting.open(cath, edit state, edit tx, "old", Seen.of(shown), none)
  })

  expect decide(edit db, "old", [1, 2]).outcome.tie?.id == 1
  var runoff = ""
  change_as(edit db, "cath", (state, tx, cath) => {
    with settings.Given = settings.give(chairs.from_settings()) {
      runoff = ballots.hold_runoff(cath, edit state, edit tx, "old", none)
    }
  })

  expect decide(edit db, runoff, [2, 2]).outcome.total == 6_000

  expect start_from_earlier(fake_user("eli"), edit db, "new", "old") fails calls.CallError(e)
    and e.message == "Two answers are called “6.6kW”. Rename one of them."
  expect get(fake_user("eli"), db, "new") == Quote {}
}

// Has Ann and Bo pick these answers to the only question, and Cath close voting.
fn decide(edit db: State, id: Text, answers: [Int]) -> Tally {
  for i, name in ["ann", "bo"] {
    change_as(edit db, name, (state, _, owner) => {
      voting.cast(owner, edit state, id, Seen.of(none), paper_with([(1, answers[i])]))
    })
  }

  change_as(edit db, "cath", (state, tx, cath) => voting.close(cath, edit state, edit tx, id))
  voting.tally(fake_user("cath"), db, id) else panic("it has closed")
}

test "a new electrician starts afresh, but correcting a name keeps the quote" {
  play(() => {
    b = quoted()
    for name in ["eli", "rival"] {
      expect b.cath.send(Server.quotes.get(b.id))?.questions.size == 4
      b.appoint("{name} Electrical", email_of(name))
    }

    expect joined("rival").send(Server.quotes.get(b.id)) == Quote {}
    expect b.cath.send(Server.ballots.summary(b.id)).stage is :drafting
  })
}

test "an owner reads each question, each added price and each possible total" with test_tabs {
  play(() => {
    b = quoted()
    tab = b.ann.open_tab("/ballots/{b.id}/quote")
    expect tab.is_visible("Possible totals: $0 to $29,100, including GST.")
    expect tab.texts(css(".answer strong")) == [
      "Install panels", "6.6 kW", "10 kWh battery", "No battery", "13.2 kW", "20 kWh battery",
      "No battery", "No panels",
    ]
    expect tab.texts(css(".added-price"))
      == ["+$2,400", "+$5,800", "+$8,900", "+$0", "+$11,200", "+$15,500", "+$0", "+$0"]
    expect tab.texts(css(".ending b")) == ["$17,100", "$8,200", "$29,100", "$13,600", "$0"]

    b.eli.send(Server.quotes.take_back(b.id))
    expect scenarios.becomes_true(5s, () => tab.is_visible("The quote isn't ready yet"))
  })
}

fn type_answer(tab: BrowserTab, number: Int, label: Str, price: Str) {
  tab.type("Answer {number}", label)
  tab.type("Price of answer {number}", price)
}

test "the electrician writes a quote from nothing, and sends it" with test_tabs {
  play(() => {
    b = drafting()
    tab = b.eli.open_tab("/ballots/{b.id}/quote")
    tab.click("Write my own")
    tab.type("Question", "Panels?")
    type_answer(tab, 1, "Yes", "-5")
    type_answer(tab, 2, "No", "0")
    tab.click("Save the question")
    expect tab.is_visible("Enter a price from $0 to $1,000,000.")
    tab.type("Price of answer 1", "1,250.50")
    tab.click("Save the question")

    tab.click("Add a follow-up to Yes")
    tab.click("Write a new question")
    tab.type("Question", "Size?")
    tab.click("Add an answer")
    for i, label in ["Small", "Medium", "Large"] { type_answer(tab, i + 1, label, "{i + 1}000") }
    tab.click("Save the question")
    expect tab.texts(css(".ending b")) == ["$2,250.50", "$3,250.50", "$4,250.50", "$0"]

    tab.click("Send to the chair")
    tab.click("Send")
    expect tab.is_visible("With the chair") and not tab.is_visible("Edit Panels?")
    expect b.cath.send(Server.quotes.get(b.id))?.questions.size == 2
    tab.click("Take it back to edit")
    expect tab.is_visible("Edit Panels?")
  })
}

test "the electrician removes, copies and reprices the usual questions" with test_tabs {
  play(() => {
    b = drafting()
    tab = b.eli.open_tab("/ballots/{b.id}/quote")
    tab.click("Start from the usual questions")
    tab.click("Remove Should this system get a battery? (after 6.6 kW)")
    tab.click("Remove")
    expect tab.texts(css(".ending b")) == ["$8,200", "$29,100", "$13,600", "$0"]

    tab.click("Add a follow-up to 6.6 kW")
    tab.click("Copy: Should this system get a battery? (after 13.2 kW)")
    tab.click("Edit Should this system get a battery? (after 6.6 kW)")
    tab.type("Price of answer 1", "7000")
    tab.click("Save the question")
    expect tab.texts(css(".ending b")) == ["$15,200", "$8,200", "$29,100", "$13,600", "$0"]

    tab.click("Remove Which size of system? (after Install panels)")
    expect tab.is_visible("That also removes 2 questions after it.")
    tab.click("Remove")
    expect tab.texts(css(".ending b")) == ["$2,400", "$0"]
    tab.click("Send to the chair")
    tab.click("Send")
    expect tab.is_visible("With the chair")
  })
}
