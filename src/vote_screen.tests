// An owner votes on the page.
import test_tabs { BrowserTab, css }
import server/scenarios { becomes_true, wait }
import ../share/money { Dollars, dollars }
import ../share/outcome { Paper }
import ../share/quote { Choice, Quote, Step }
import ../share/samples { Growths, free_upgrade, grown, paper_of }
import ../share/usual_quote { usual_quote }
import ./account
import ./banksia { in_voting, quoted, voting_on }
import ./main { play }
import ./screens { choose, choose_all, radio }
import ./voting

with scenarios, test_tabs

test "an owner is shown every branch, and the job that their answers come to" {
  play(() => {
    b = in_voting()
    tab = b.ann.open_tab("/ballots/{b.id}")
    tab.click("Your vote")
    expect tab.texts(css("#question-4 legend b")) == ["Install panels", "13.2 kW"]
    expect tab.texts(css(".running-total")) == [
      "$2,400 so far", "$0 in total", "$8,200 so far", "$13,600 so far", "$17,100 in total",
      "$8,200 in total", "$29,100 in total", "$13,600 in total",
    ]

    choose_all(tab, [1, 2, 1])
    expect tab.texts(css(".your-way dt")) == ["Install panels", "13.2 kW", "So far"]
    choose(tab, 4, 2)
    expect tab.texts(css(".your-way dd")) == ["$2,400", "$11,200", "$0", "$13,600"]
    expect tab.count(css(".reassurance")) == 1
      and tab.has_text(css("#question-3"), "You didn't pick “6.6 kW”")
    tab.click("Send my vote")
    expect tab.is_visible("Your vote is in.")
    expect b.ann.send(Server.voting.my_paper(b.id)) == paper_of(1, 2, 1, 2)
  })
}

test "an answer that leads to a question shows what the whole jobs through it cost" {
  play(() => {
    b = in_voting()
    tab = b.ann.open_tab("/ballots/{b.id}/vote")
    expect tab.texts(css("#question-1 .option-words > small"))
      == ["$2,400 so far", "Whole job: $8,200 to $29,100", "$0 in total"]
    expect tab.texts(css("#question-2 .option-words > small")) == [
      "$8,200 so far",
      "Whole job: $8,200 to $17,100",
      "$13,600 so far",
      "Whole job: $13,600 to $29,100",
    ]
  })
}

// Goes back from every ending to the first question, and totals the paths that pass `choice`.
fn totals_of_jobs_with(quote: Quote, choice: Choice) -> List<Dollars> {
  var totals = List<Dollars>()
  for question in quote.questions {
    for answer in question.wording.answers {
      path = quote.route_to(question) + [Step { question, answer }]
      if quote.after(question.choice(answer)) is none and path.any(it => it.choice() == choice) {
        totals.push(path.sum(it => it.answer.price))
      }
    }
  }

  totals.sorted()
}

test "every answer shows the least and the most that a job with it can cost" (growths: Growths) {
  set_time_limit(2m)
  play(() => {
    b = voting_on(if growths.is_empty() { usual_quote() } else { grown(growths) })
    (quote, tab) = (b.quote(), b.ann.open_tab("/ballots/{b.id}/vote"))
    for question in quote.questions {
      for answer in question.wording.answers {
        totals = totals_of_jobs_with(quote, question.choice(answer))
        (least, most) = (dollars(totals[0]), dollars(totals[totals.size - 1]))
        expected: Text = if quote.after(question.choice(answer)) is none {
          "{least} in total"
        } else if least == most {
          "Whole job: {least}"
        } else {
          "Whole job: {least} to {most}"
        }

        last_line = css("#question-{question.id} [value='{answer.id}'] + * > small:last-child")
        expect tab.texts(last_line) == [expected]
      }
    }
  })
}

test "jobs that cost the same are shown as one figure" {
  play(() => {
    b = voting_on(free_upgrade())
    expect b.ann.open_tab("/ballots/{b.id}/vote").is_visible("Whole job: $2,400")
  })
}

test "an owner who says no to panels is taken to the questions that they've skipped" {
  play(() => {
    b = in_voting()
    tab = b.ann.open_tab("/ballots/{b.id}/vote")
    choose(tab, 1, 2)
    tab.click("Send my vote")
    expect tab.has_text(css(".your-way"), "1 of 4 answered") and tab.is_focused(css("#question-2"))
    expect tab.count(css(".missing")) == 3 and tab.count(css(".reassurance")) == 3
    expect b.ann.send(Server.voting.my_paper(b.id)) is none
  })
}

test "an owner changes their vote, and can still read it after voting closes" {
  play(() => {
    b = in_voting()
    b.ann.send(b.first_vote(paper_of(1, 1, 1, 1)))
    tab = b.ann.open_tab("/ballots/{b.id}/vote")
    choose(tab, 3, 2)
    tab.click("Replace my vote")
    _ = b.close()
    tab.visit("/ballots/{b.id}/vote")
    expect tab.texts(css(".your-way dd")) == ["$2,400", "$5,800", "$0", "$8,200"]
    expect tab.is_disabled(css("#question-1 input[value='2']"))
      and not tab.is_visible("Replace my vote")
  })
}

test "someone who has no paper to see is told why" {
  play(() => {
    b = quoted()
    address = "/ballots/{b.id}/vote"
    expect b.ann.open_tab(address).is_visible("Voting hasn't opened yet")
    b.cath.send(b.opening())
    _ = b.decide([copy b.cath, copy b.ann], List.filled(2, b.first_answers()))
    expect b.bo.open_tab(address).is_visible("Voting closed without a vote from you")
    expect b.eli.open_tab(address).is_visible("Only the owners can vote")
  })
}

test "a half-finished paper outlasts a look at the quote, and leaving it asks first" {
  play(() => {
    b = in_voting()
    tab = b.ann.open_tab("/ballots/{b.id}/vote")
    choose_all(tab, [1, 2])
    tab.click("Quote")
    tab.click("Your vote")
    tab.click("Your buildings")
    expect tab.browser_messages().any(it => it.contains("You haven't sent your vote yet."))
    expect tab.has_text(css(".your-way"), "2 of 4 answered")
  })
}

test "a vote is saved once, whatever the network does" {
  set_time_limit(2m)
  play(() => {
    b = in_voting()
    tab = b.ann.open_tab("/ballots/{b.id}/vote")
    choose_all(tab, [1, 1, 1, 1])
    tab.set_network(each(:lost_request(1), :lost_reply(1), :repeat(5s)))
    tab.click("Send my vote")
    wait(45s)
    expect tab.address() == "/ballots/{b.id}" and b.close().paper_count == 1
  })
}

test "an owner whose vote arrives just too late is told that it wasn't counted" {
  play(() => {
    b = in_voting()
    tab = b.ann.open_tab("/ballots/{b.id}/vote")
    choose_all(tab, [1, 1, 1, 1])
    tab.set_network(:late_request(2s))
    tab.click("Send my vote")
    expect b.close().paper_count == 0
    expect becomes_true(
      10s,
      () => tab.has_text(css("body"), "Voting has closed, so this vote wasn't counted."),
    )
  })
}

test "a reload from another of the ballot's tabs asks before it loses a half-finished paper" {
  play(() => {
    b = in_voting()
    tab = b.ann.open_tab("/ballots/{b.id}/vote")
    choose_all(tab, [1, 2])
    tab.click("Quote")
    tab.reload()
    expect tab.browser_messages().any(it => it.contains("Leave site?"))
  })
}

test "an owner who leaves without sending a change is later shown the vote that will count" {
  play(() => {
    b = in_voting()
    b.ann.send(b.first_vote(paper_of(1, 1, 1, 1)))
    tab = b.ann.open_tab("/ballots/{b.id}/vote")
    choose(tab, 1, 2)
    tab.set_allowed(:dialogs, true)
    tab.click("Your buildings")
    tab.click("Banksia Court")
    tab.click("Review my vote")
    expect tab.is_checked(radio(1, 1))
  })
}

test "an owner is warned that the counts can give their answers away, as a lone vote's do" {
  play(() => {
    b = in_voting()
    tab = b.ann.open_tab("/ballots/{b.id}/vote")
    promise = tab.texts(css(".your-way small")).join(" ")
    b.ann.send(b.first_vote(paper_of(2, 1, 2, 1)))
    expect b.close().counts.map(it => it.votes) == [0, 1, 1, 0, 0, 1, 1, 0]
    expect promise.contains("can give yours away")
  })
}

// ## Unsent answers, wherever an owner goes

type Tab = overview | vote | quote
type QuestionId = Int where 1 <= it <= 4
type AnswerId = Int where 1 <= it <= 2
type Move = choose(QuestionId, AnswerId) | send | open(Tab) | follow_link | reload | leave
type Moves = List<Move> where it.size <= 10

table label(tab: Tab) -> Str {
  :overview => "Overview"
  :vote     => "Your vote"
  :quote    => "Quote"
}

// Unsent answers have to be marked as that, and lost only by a move that asks first.
fn agrees_with_model(has_voted: Bool, moves: List<Move>) {
  play(() => {
    b = in_voting()
    var sent: Paper = if has_voted { paper_of(1, 1, 1, 1) } else { Map() }
    if has_voted { b.ann.send(b.first_vote(sent)) }
    var chosen = copy sent
    tab = b.ann.open_tab("/ballots/{b.id}")
    tab.set_allowed(:dialogs, true)

    for move in moves + [Move.open(:vote)] {
      questions_asked = tab.browser_messages().size
      loses_answers = move is :reload | :leave and chosen != sent
      match move {
        :choose(question, answer) => {
          tab.click("Your vote")
          choose(tab, question, answer)
          chosen[question] = answer
        }
        :send => {
          tab.click("Your vote")
          wait(1s)  // A quicker press would be taken for a double click.
          tab.click(css(".your-way button"))
          if chosen.size == 4 { sent = copy chosen }
        }
        :open(other) => tab.click(label(other))
        :follow_link => {
          tab.click("Overview")
          tab.click(if sent.is_empty() { "Vote now" } else { "Review my vote" })
        }
        :reload => tab.reload()
        :leave => {
          tab.click("Your buildings")
          tab.click("Banksia Court")
        }
      }

      if loses_answers { chosen = copy sent }
      expect (tab.browser_messages().size > questions_asked) == loses_answers
      expect tab.has_text(css("main"), "answers that you haven't sent") == (chosen != sent)
      expect (b.ann.send(Server.voting.my_paper(b.id)) else Map()) == sent
      if tab.address().ends_with("/vote") { expect ticked(tab) == chosen }
    }
  })
}

test "unsent answers agree with a plain model" (has_voted: Bool, moves: Moves) {
  set_time_limit(5m)
  agrees_with_model(has_voted, moves)
}

// Few generated walks are run, so this makes every move from every tab with an answer unsent.
test "they agree for each move that an owner can make next" {
  set_time_limit(5m)
  from = each(Tab.all)
  next: List<Move> = [:follow_link, :reload, :leave, :send]
  moves = next.flat_map(move => [Move.choose(1, 2), :open(from), move, :open(:vote)])
  agrees_with_model(each(false, true), moves)
}

fn ticked(tab: BrowserTab) -> Paper {
  var paper: Paper = Map()
  for question in 1..=4 {
    for answer in 1..=2 {
      if tab.is_checked(radio(question, answer)) { paper[question] = answer }
    }
  }

  paper
}

test "a half-finished paper outlasts the end of a session" {
  play(() => {
    b = in_voting()
    tab = b.ann.open_tab("/ballots/{b.id}/vote")
    choose_all(tab, [1, 2])
    expect b.ann.post("/_calls/sign_out", "").status() == 204
    expect becomes_true(1m, () => tab.is_visible("Your session has ended."))
    account.sign_in_by_form(tab, "ann", "a-password")
    expect tab.has_text(css(".your-way"), "2 of 4 answered")
  })
}

test "once voting has closed, nothing warns of answers that can't be sent" {
  play(() => {
    b = in_voting()
    tab = b.ann.open_tab("/ballots/{b.id}/vote")
    choose(tab, 1, 2)
    tab.click("Quote")
    _ = b.close()
    expect becomes_true(5s, () => not tab.has_text(css("main"), "answers that you haven't sent"))
    tab.reload()
    expect tab.browser_messages().is_empty()
  })
}
