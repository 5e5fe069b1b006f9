import calls { Edit }
import server/scenarios
import ../share/outcome { paper_of }
import ../share/quote { answer_to, yes_or_no }
import ./banksia { email_of, in_voting, quoted }
import ./main { play }
import ./quotes
import ./roll

with scenarios

test "once voting opens, every way of changing the quote is refused" {
  play(() => {
    b = in_voting()
    was = b.quote()
    change = Edit.of(was.questions[2].wording, yes_or_no("Battery?", price: 9_999))
    locked = "Voting has opened, so the questions and prices are locked."
    expect b.eli.send(Server.quotes.edit_question(b.id, 3, change)) fails e and e.message == locked
    for call in [
      Server.quotes.take_back(b.id),
      Server.quotes.add_question(b.id, answer_to(3, 1), yes_or_no("Extras?")),
      Server.quotes.copy_question(b.id, 4, answer_to(3, 1)),
      Server.quotes.remove_question(b.id, 1, Seen.of(was.branch(none))),
    ] {
      expect b.eli.send(call) fails e and e.message == locked
    }

    expect b.quote() == was
  })
}

test "voting doesn't open on a price or an owner that the chair hasn't seen" {
  play(() => {
    b = quoted()
    opening = b.opening()
    if each(true, false) {
      b.cath.send(Server.roll.add_owner(b.id, "Unit 4", "Di", email_of("di")))
    } else {
      b.eli.send(Server.quotes.take_back(b.id))
      expect b.cath.send(opening) fails e
        and e.message == "The electrician is still working on the quote."
      change = Edit.of(b.quote().questions[2].wording, yes_or_no("Battery?", price: 9_999))
      _ = b.eli.send(Server.quotes.edit_question(b.id, 3, change))
      b.eli.send(Server.quotes.send(b.id, Seen.of(b.quote())))
    }

    expect b.cath.send(opening) fails e and e.message == changed_message
    b.cath.send(b.opening())
  })
}

test "voting doesn't open with no owners, or with a date that has passed" {
  play(() => {
    b = quoted()
    expect b.cath.send(b.opening(time.Date.of(2027, 2, 28))) fails e
      and e.message == "That date has passed."
    for name in ["cath", "ann", "bo"] {
      b.cath.send(Server.roll.remove_owner(b.id, "{name}@example.com"))
    }

    expect b.cath.send(b.opening(time.Date.of(2027, 3, 1))) fails e
      and e.message == "List the owners before you open voting."
  })
}

test "an owner who opposes the panels still has to answer the rest" {
  play(() => {
    b = in_voting()
    for paper in [Map.of([1], id => (id, 2)), paper_of(2, 1, 1, 7)] {
      expect b.ann.send(b.first_vote(paper)) fails e
        and e.message.starts_with("Answer every question")
    }

    expect b.ann.send(Server.voting.my_paper(b.id)) is none
  })
}

test "a second vote replaces the first, but a delayed one doesn't replace a later one" {
  play(() => {
    b = in_voting()
    (first, second) = (paper_of(1, 1, 1, 1), paper_of(2, 2, 2, 2))
    b.ann.send(b.first_vote(first))
    b.ann.send(Server.voting.cast(b.id, Seen.of(some(first)), second))
    expect b.ann.send(b.first_vote(first)) fails e
      and e.message.starts_with("You've voted on another screen")
    expect b.ann.send(Server.voting.my_paper(b.id)) == second
    expect b.bo.send(Server.voting.my_paper(b.id)) is none
  })
}

test "a vote is taken after the date that the chair asked for, but not before opening or after closing" {
  play(() => {
    b = quoted()
    vote = b.first_vote(paper_of(1, 1, 1, 1))
    expect b.ann.send(vote) fails e and e.message == "Voting hasn't opened yet."
    b.cath.send(b.opening(time.Date.of(2027, 3, 1)))
    scenarios.wait(48h)
    b.ann.send(vote)
    b.cath.send(Server.voting.close(b.id))
    expect b.bo.send(vote) fails e
      and e.message == "Voting has closed, so this vote wasn't counted."
  })
}
