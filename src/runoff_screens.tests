// What the page shows of a runoff, against figures that were worked out by hand.
import test_tabs { BoundingBox, BrowserTab, css }
import server/scenarios { becomes_true, kill, start }
import ../share/quote { Answer, Wording }
import ../share/samples { chain_of, first_paper, label_or_no, paper_of, paper_with, runoff_paper }
import ../share/usual_quote { usual_quote }
import ./ballots
import ./banksia { Banksia, five_owners_voted, five_owners_voting, tied, voting_on }
import ./mailbox { mailed_after }
import ./main { play }
import ./screens { choose, unfinished }
import ./voting

with scenarios, test_tabs

test "a runoff is marked on its page and in the list, and nobody has voted in it" {
  set_time_limit(2m)
  play(() => {
    (b, _) = five_owners_voted()
    _ = b.hold_runoff()
    tab = b.ann.open_tab("/")
    expect tab.texts(css(".buildings li:has(.runoff) h2")) == ["Banksia Court, round 2"]
    tab.click("Banksia Court, round 2")
    expect tab.texts(css(".ballot-heading .badge")) == ["Runoff", "Voting is open"]
    expect tab.is_visible("0 of 5 owners voted so far")
    expect tab.has_text(css(".waiting"), "you must vote again")
    tab.click("See the result of round 1")
    expect tab.texts(css(".ballot-heading .badge")) == ["Voting has closed"]
  })
}

test "its paper shows what's settled, asks the rest, and has the settled prices in every total" {
  set_time_limit(2m)
  play(() => {
    (b, owners) = five_owners_voted()
    (second, gus) = (b.hold_runoff(), owners[4])
    tab = gus.open_tab("/ballots/{second.id}/vote")
    expect tab.count(css("input:checked")) == 0
      and tab.has_text(css(".your-way"), "0 of 3 answered")
    expect tab.texts(css(".settled-steps :is(h3, .muted, strong, .added-price)"))
      == ["Settled", "Should we install solar panels?", "Install panels", "+$2,400"]
    expect tab.texts(css(".option strong"))
      == ["6.6 kW", "13.2 kW", "10 kWh battery", "No battery", "20 kWh battery", "No battery"]
    expect tab.texts(css(".option-words > small")) == [
      "$8,200 so far", "Whole job: $8,200 to $17,100", "$13,600 so far",
      "Whole job: $13,600 to $29,100", "$17,100 in total", "$8,200 in total", "$29,100 in total",
      "$13,600 in total",
    ]
    expect tab.texts(css("legend b")) == ["6.6 kW", "13.2 kW"]
    expect tab.texts(css(".your-way :is(dt, dd)"))
      == ["Install panels", "$2,400", "So far", "$2,400"]

    for (question, answer) in [(2, 2), (3, 2), (4, 1)] { choose(tab, question, answer) }
    expect tab.texts(css(".your-way dd")) == ["$2,400", "$11,200", "$15,500", "$29,100"]
    tab.click("Send my vote")
    expect gus.send(Server.voting.my_paper(second.id)) == runoff_paper(2, 2, 1)

    _ = second.close()
    tab.visit("/ballots/{second.id}/vote")
    expect tab.count(css(".settled-steps")) == 1 and tab.count(css("fieldset:disabled")) == 3
    expect tab.texts(css(".your-way .sum dd")) == ["$29,100"]
  })
}

test "a runoff of the first question has nothing settled, and asks everything" {
  set_time_limit(2m)
  panels: List<Int> = each([], [1, 1, 2, 2])
  play(() => {
    (b, _) = five_owners_voted(panels.map(it => first_paper(it, 1)))
    tab = b.ann.open_tab("/ballots/{b.hold_runoff().id}/vote")
    expect tab.count(css(".settled-steps")) == 0 and tab.count(css("fieldset")) == 5
    expect tab.texts(css("#question-2 .option strong")) == ["6.6 kW", "13.2 kW", "3 kW"]
  })
}

fn check_marks(tab: BrowserTab, within: Str) {
  expect tab.texts(css("{within} .settled > .answer :is(strong, .mark)"))
    == ["Install panels", "Settled: 4 of 5 in round 1"]
  expect tab.texts(css("{within} .out > .answer strong"))
    == ["3 kW", "5 kWh battery", "No battery", "No panels"]
  expect tab.count(css("{within} .out > .answer .mark", text: "Out")) == 4
}

test "its Quote tab has the whole quote, and marks what's settled and what's out" {
  set_time_limit(2m)
  play(() => {
    (b, _) = five_owners_voted()
    tab = b.eli.open_tab("/ballots/{b.hold_runoff().id}/quote")
    expect tab.is_visible("5 questions, of which this runoff asks 3")
    expect tab.is_visible("Possible totals: $8,200 to $29,100, including GST.")
    expect tab.count(css(".question")) == 5 and tab.count(css(".answer")) == 11
    check_marks(tab, ".tree")
    tab.visit("/ballots/{b.id}/quote")
    expect tab.is_visible("5 questions") and tab.count(css(".mark")) == 0
  })
}

// ## The result

// The heading, the total and the share per owner.
fn verdict(tab: BrowserTab) -> List<Text> { tab.texts(css(".verdict :is(h2, strong, strong + p)")) }

fn votes_column(tab: BrowserTab) -> List<Text> { tab.texts(css("td:nth-child(3)")) }

test "its result has the whole path, and the round that decided each settled step" {
  set_time_limit(2m)
  play(() => {
    (b, owners) = five_owners_voted()
    second = b.hold_runoff()
    wishes = [(1, 1), (1, 1), (2, 1), (2, 2), (2, 2)]
    _ = second.decide(owners, wishes.map(((size, battery)) => runoff_paper(size, 2, battery)))
    for person in [copy b.ann, copy b.eli] {
      tab = person.open_tab("/ballots/{second.id}")
      expect verdict(tab) == [
        "Install panels → 13.2 kW → 20 kWh battery",
        "$29,100",
        "About $5,820 per owner, if split evenly",
      ]
      expect votes_column(tab) == ["4 of 5 in round 1", "3 of 5", "3 of 5"]
      expect tab.texts(css(".job-total span")) == ["Total", "$29,100"]
      expect tab.texts(css(".vote-count"))
        == ["2 votes", "0 votes", "5 votes", "3 votes", "3 votes", "2 votes"]
      check_marks(tab, ".every-question")
    }

    first = b.ann.open_tab("/ballots/{b.id}")
    expect first.texts(css(".verdict h2, .verdict strong")) == ["Install panels", "$2,400"]
    expect first.has_text(css(".tie-notice"), "“6.6 kW” and “13.2 kW” had 2 votes each.")
    expect first.texts(css(".unfinished")) == unfinished("$8,200 to $29,100")
    expect votes_column(first) == ["4 of 5"] and first.count(css(".vote-count")) == 11
  })
}

test "a runoff that ties further on has its own runoff, which outlasts a restart" {
  set_time_limit(2m)
  play(() => {
    (b, owners) = five_owners_voted()
    second = b.hold_runoff()
    wishes = [(1, 1), (1, 1), (1, 2), (2, 2)]
    _ = second.decide(owners, wishes.map(((size, battery)) => runoff_paper(size, battery, 1)))
    tab = b.ann.open_tab("/ballots/{second.id}")
    expect tab.texts(css(".job-total span")) == ["Agreed so far", "$8,200"]
    expect tab.texts(css(".unfinished")) == unfinished("$8,200 to $17,100")

    third = second.hold_runoff()
    tab.visit("/ballots/{third.id}/vote")
    expect tab.texts(css("h1, .settled-steps strong, .option strong"))
      == ["Banksia Court, round 3", "Install panels", "6.6 kW", "10 kWh battery", "No battery"]
    choose(tab, 3, 1)
    tab.click("Send my vote")
    _ = third.close()
    for _ in 0..2 {
      tab.visit("/ballots/{third.id}")
      expect verdict(tab) == [
        "Install panels → 6.6 kW → 10 kWh battery",
        "$17,100",
        "About $3,420 per owner, if split evenly",
      ]
      expect votes_column(tab) == ["4 of 5 in round 1", "3 of 4 in round 2", "1 of 1"]
      kill()
      start([])
    }
  })
}

test "if nobody votes in a runoff, what's settled stands, and what's out stays out" {
  set_time_limit(2m)
  play(() => {
    (b, _) = five_owners_voted()
    second = b.hold_runoff()
    _ = second.close()
    tab = b.ann.open_tab("/ballots/{second.id}")
    expect tab.texts(css(".verdict :is(.kicker, h2, strong)"))
      == ["Nobody voted", "Install panels", "Agreed so far, including GST", "$2,400"]
    expect tab.has_text(css(".tie-notice"), "“6.6 kW” and “13.2 kW” are tied, since nobody voted.")
    expect tab.texts(css(".unfinished")) == unfinished("$8,200 to $29,100")
    expect votes_column(tab) == ["4 of 5 in round 1"] and tab.count(css(".vote-count")) == 6

    tab.visit("/ballots/{second.hold_runoff().id}/vote")
    expect tab.count(css("fieldset")) == 3
    expect tab.texts(css("#question-2 .option strong")) == ["6.6 kW", "13.2 kW"]
  })
}

// ## Holding one

test "the chair is shown what's settled, what's asked and who may vote, and opens it" {
  set_time_limit(2m)
  play(() => {
    (b, _) = five_owners_voted()
    tab = b.cath.open_tab("/ballots/{b.id}")
    expect tab.texts(css(".next-round button")) == ["Hold a runoff", "Start another round"]
    tab.click("Hold a runoff")
    tab.click("Not yet")
    expect b.ann.send(Server.ballots.list()).size == 1

    tab.click("Hold a runoff")
    expect tab.has_text(
      css("dialog[open]"),
      "5 owners will be emailed, and will vote again on 3 questions, with totals of $8,200 to $29,100.",
    )
    expect tab.texts(css(".terms dd")) == [
      "“Install panels” at $2,400",
      "“Which size of system?”, between “6.6 kW” and “13.2 kW”, and every question below those",
    ]
    check_marks(tab, "dialog")
    expect tab.count(css("dialog .answer")) == 11 and tab.count(css(".locked-owners li")) == 5
    expect tab.is_visible("Gus, Unit 5, gus@example.com")

    tab.type("Ask them to vote by (optional)", "2027-02-14")
    tab.click("Open the runoff")
    expect tab.is_visible("That date has passed.")
    tab.type("Ask them to vote by (optional)", "2027-03-14")
    tab.click("Open the runoff")
    expect tab.texts(css("h1, .runoff")) == ["Banksia Court, round 2", "Runoff"]
    expect tab.has_text(css("main"), "votes by 14 March 2027.")
    tab.click("See the result of round 1")
    expect tab.texts(css(".next-round :is(a, button)")) == ["Go to round 2"]
  })
}

test "three answers that tie at the only question are all named, and nothing is settled" {
  set_time_limit(2m)
  answers: List<Answer> = [
    Answer { id: 1, label: "3 kW", price: 3_100 },
    Answer { id: 2, label: "6.6 kW", price: 5_800 },
    Answer { id: 3, label: "13.2 kW", price: 11_200 },
  ]

  play(() => {
    b = voting_on(chain_of([Wording { text: "Which size?", answers }]))
    tab = b.result_for(b.cath, [1, 2, 3].map(size => paper_with([(1, size)])))
    expect tab.is_visible("The path stopped at a tie") and tab.is_visible("Nothing was decided")
    expect tab.has_text(
      css(".tie-notice"),
      "At “Which size?”, “3 kW”, “6.6 kW” and “13.2 kW” had 1 vote each.",
    )
    expect tab.texts(css(".unfinished")) == unfinished("$3,100 to $11,200")

    tab.click("Hold a runoff")
    expect tab.has_text(
      css("dialog[open]"),
      "3 owners will be emailed, and will vote again on 1 question, with totals of $3,100 to $11,200.",
    )
    expect tab.texts(css(".terms :is(dt, dd)"))
      == ["Settled", "Nothing", "Asked", "“Which size?”, between “3 kW”, “6.6 kW” and “13.2 kW”"]
  })
}

fn is_within(inner: BoundingBox, outer: BoundingBox) -> Bool {
  outer.x <= inner.x
    and inner.x + inner.width <= outer.x + outer.width
    and outer.y <= inner.y
    and inner.y + inner.height <= outer.y + outer.height
}

fn is_in_view(tab: BrowserTab, target: Str) -> Bool {
  is_within(tab.bounding_box(target), tab.bounding_box(css(".scrolling")))
}

// Both buttons are in the dialog and the window, and are clear of what scrolls.
fn check_buttons(tab: BrowserTab, width: Int, height: Int) {
  window = BoundingBox { x: 0.0, y: 0.0, width: F64(width), height: F64(height) }
  for name in ["Not yet", "Open the runoff"] {
    button = tab.bounding_box(name)
    expect is_within(button, window) and is_within(button, tab.bounding_box(css("dialog[open]")))
    expect not button.overlaps(tab.bounding_box(css(".scrolling")))
  }
}

test "its warning and date come before the tree, and its buttons stay in view as the rest scrolls" {
  set_time_limit(2m)
  (width, height) = each((1280, 800), (390, 844))
  play(() => {
    (b, owners) = five_owners_voting(usual_quote())
    _ = b.decide(owners, [paper_of(1, 1, 1, 1), paper_of(1, 2, 1, 1)])
    tab = b.cath.open_tab("/ballots/{b.id}")
    tab.resize(width, height)
    tab.click("Hold a runoff")
    check_buttons(tab, width, height)
    tree = tab.bounding_box(css("dialog .tree"))
    for target in [css("dialog .warning"), "Ask them to vote by (optional)"] {
      expect is_in_view(tab, target) and tab.bounding_box(target).y < tree.y
    }

    // Each of 4 questions, 8 answers and 5 owners comes wholly into view on the way down.
    var seen = Set<Int>()
    for _ in 0..12 {
      in_view = tab.bounding_box(css(".scrolling"))
      for i, part in tab.bounding_boxes(css("dialog :is(.question, .answer, .locked-owners li)")) {
        if is_within(part, in_view) { seen.add(i) }
      }

      tab.scroll_by(css(".scrolling"), 0.0, 200.0)
      check_buttons(tab, width, height)
    }

    expect seen.size == 17
  })
}

test "a refusal comes into view, however far the chair has scrolled" {
  set_time_limit(2m)
  (chair, vote_by, refusal) = each(
    ("cath", "2027-02-14", "That date has passed."),
    ("dee", "2027-03-14", "Only approved chairs can start a vote on this site."),
  )

  play(() => {
    b = tied()
    tab = b.cath.open_tab("/ballots/{b.id}")
    tab.resize(390, 844)
    tab.click("Hold a runoff")
    tab.type("Ask them to vote by (optional)", vote_by)
    tab.scroll_by(css(".scrolling"), 0.0, 5000.0)
    start(["CHAIRS={chair}@example.com"])
    tab.click("Open the runoff")
    expect becomes_true(45s, () => tab.is_visible(refusal))
    expect is_within(
      tab.bounding_box(css("dialog *", text: refusal)),
      tab.bounding_box(css("dialog[open]")),
    )
    check_buttons(tab, 390, 844)
  })
}

test "it's offered only to an approved chair, and only after a tie" {
  set_time_limit(2m)
  play(() => {
    b = tied()
    for person in [copy b.ann, copy b.eli] {
      expect person.open_tab("/ballots/{b.id}").count(css(".next-round")) == 0
    }

    start(["CHAIRS=dee@example.com"])
    expect b.cath.open_tab("/ballots/{b.id}").count(css(".next-round")) == 0

    start(["CHAIRS=cath@example.com"])
    second = b.hold_runoff()
    _ = second.decide([copy b.ann], [runoff_paper(1, 1, 1)])
    expect b.cath.open_tab("/ballots/{second.id}").texts(css(".next-round button"))
      == ["Start another round"]
  })
}

test "a chair who asks for a runoff in one tab and a round in another arrives at the same one" {
  set_time_limit(2m)
  is_runoff_first = each(true, false)
  play(() => {
    b = tied()
    (runoff, ordinary) = (b.cath.open_tab("/ballots/{b.id}"), b.cath.open_tab("/ballots/{b.id}"))
    runoff.click("Hold a runoff")
    ordinary.click("Start another round")
    mailed = mailed_after(() => {
      if is_runoff_first { runoff.click("Open the runoff") }
      ordinary.click("Start it")
      if not is_runoff_first { runoff.click("Open the runoff") }
    })

    expect runoff.address() == ordinary.address()
    expect runoff.texts(css("h1")) == ["Banksia Court, round 2"]
    expect runoff.is_visible("Runoff") == is_runoff_first
    expect mailed == if is_runoff_first { ["cath", "ann", "bo"] } else { ["eli"] }
  })
}

test "the chair is taken to the runoff even if the page hears of it before its reply" {
  set_time_limit(2m)
  play(() => {
    b = tied()
    tab = b.cath.open_tab("/ballots/{b.id}")
    tab.click("Hold a runoff")
    tab.set_network(each(:late_reply(5s), :lost_reply(1)))
    tab.click("Open the runoff")
    expect becomes_true(45s, () => tab.texts(css("h1")) == ["Banksia Court, round 2"])
  })
}

// Holds a runoff of `b`, has Cath choose every first answer, and looks at each screen on a phone.
fn check_fits_a_phone(b: Banksia) {
  tab = b.cath.open_tab("/ballots/{b.id}")
  tab.resize(390, 800)
  tab.click("Hold a runoff")
  expect not tab.overflows_horizontally(css("dialog[open], .scrolling"))
  check_buttons(tab, 390, 800)
  tab.click("Open the runoff")
  second = b.hold_runoff()
  offered = b.cath.send(Server.voting.runoff(second.id))?.offered else panic("it's a runoff")
  for name in ["Overview", "Your vote", "Quote"] {
    tab.click(name)
    expect not tab.overflows_horizontally(css("html"))
  }

  _ = second.decide([copy b.cath], [Map.of(offered, it => (it.question, 1))])
  for address in ["/ballots/{second.id}", "/"] {
    tab.visit(address)
    expect not tab.overflows_horizontally(css("html"))
  }
}

test "no screen of a runoff scrolls sideways on a phone" {
  set_time_limit(2m)
  play(() => check_fits_a_phone(five_owners_voted().0))
}

test "nor does one whose settled and tied answers are of the longest length" {
  set_time_limit(2m)
  play(() => {
    b = voting_on(chain_of([label_or_no("W".repeat(80)), label_or_no("M".repeat(80))]))
    _ = b.decide([copy b.ann, copy b.bo], [1, 2].map(answer => paper_with([(1, 1), (2, answer)])))
    check_fits_a_phone(b)
  })
}
