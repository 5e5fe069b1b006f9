import calls { Edit }
import tasks
import test_tabs { css }
import server/scenarios { kill, start }
import ../share/samples { answer_to, paper_of, yes_or_no }
import ./banksia { email_of, in_voting, quoted }
import ./main { play }
import ./quotes
import ./roll
import ./ballots

with scenarios

test "once voting opens, every way of changing the quote is refused" {
  play(() => {
    b = in_voting()
    was = b.quote()
    change = Edit.of(was.questions[2].wording, yes_or_no("Battery?", price: 9_999))
    locked = "Voting has opened, so the questions and prices are locked."
    expect b.eli.send(Server.quotes.edit_question(b.id, 3, change)) fails e and e.message == locked
    for call in [
      Server.quotes.take_back(b.id),
      Server.quotes.add_question(b.id, answer_to(3, 1), yes_or_no("Extras?")),
      Server.quotes.copy_question(b.id, 4, answer_to(3, 1)),
      Server.quotes.remove_question(b.id, 1, Seen.of(was.branch(none))),
    ] {
      expect b.eli.send(call) fails e and e.message == locked
    }

    expect b.quote() == was
  })
}

test "voting doesn't open on a price or an owner that the chair hasn't seen" {
  play(() => {
    b = quoted()
    opening = b.opening()
    if each(true, false) {
      b.cath.send(Server.roll.add_owner(b.id, "Unit 4", "Di", email_of("di")))
    } else {
      b.eli.send(Server.quotes.take_back(b.id))
      expect b.cath.send(opening) fails e
        and e.message == "The electrician is still working on the quote."
      change = Edit.of(b.quote().questions[2].wording, yes_or_no("Battery?", price: 9_999))
      _ = b.eli.send(Server.quotes.edit_question(b.id, 3, change))
      b.send_quote()
    }

    expect b.cath.send(opening) fails e and e.message == changed_message
    b.cath.send(b.opening())
  })
}

test "voting doesn't open with no owners, or with a date that has passed" {
  play(() => {
    b = quoted()
    expect b.cath.send(b.opening(time.Date.of(2027, 2, 28))) fails e
      and e.message == "That date has passed."
    for name in ["cath", "ann", "bo"] {
      b.cath.send(Server.roll.remove_owner(b.id, "{name}@example.com"))
    }

    expect b.cath.send(b.opening(time.Date.of(2027, 3, 1))) fails e
      and e.message == "List the owners before you open voting."
  })
}

test "an owner who opposes the panels still has to answer the rest" {
  play(() => {
    b = in_voting()
    for paper in [Map.of([1], id => (id, 2)), paper_of(2, 1, 1, 7)] {
      expect b.ann.send(b.first_vote(paper)) fails e
        and e.message.starts_with("Answer every question")
    }

    expect b.ann.send(Server.voting.my_paper(b.id)) is none
  })
}

test "a second vote replaces the first, but a delayed one doesn't replace a later one" {
  play(() => {
    b = in_voting()
    (first, second) = (paper_of(1, 1, 1, 1), paper_of(2, 2, 2, 2))
    b.ann.send(b.first_vote(first))
    b.ann.send(Server.voting.cast(b.id, Seen.of(some(first)), second))
    expect b.ann.send(b.first_vote(first)) fails e
      and e.message.starts_with("You've voted on another screen")
    expect b.ann.send(Server.voting.my_paper(b.id)) == second
    expect b.bo.send(Server.voting.my_paper(b.id)) is none
  })
}

test "a vote is taken after the date that the chair asked for, but not before opening or after closing" {
  play(() => {
    b = quoted()
    vote = b.first_vote(paper_of(1, 1, 1, 1))
    expect b.ann.send(vote) fails e and e.message == "Voting hasn't opened yet."
    b.cath.send(b.opening(time.Date.of(2027, 3, 1)))
    scenarios.wait(48h)
    b.ann.send(vote)
    b.cath.send(Server.voting.close(b.id))
    expect b.bo.send(vote) fails e
      and e.message == "Voting has closed, so this vote wasn't counted."
  })
}

// ## The count

test "the count is hidden until voting closes, and has each owner's last paper from this ballot" {
  play(() => {
    b = in_voting()
    b.cath.send(b.first_vote(paper_of(1, 1, 2, 2)))
    b.ann.send(b.first_vote(paper_of(1, 1, 2, 2)))
    b.ann.send(Server.voting.cast(b.id, Seen.of(some(paper_of(1, 1, 2, 2))), paper_of(1, 2, 2, 1)))
    b.bo.send(b.first_vote(paper_of(2, 2, 2, 1)))
    for person in [copy b.cath, copy b.eli, copy b.ann] {
      expect person.send(Server.voting.tally(b.id)) is none
    }

    next_door = b.another_in_voting()
    b.cath.send(next_door.first_vote(paper_of(2, 1, 1, 2)))
    kill()
    start([])
    tally = b.close()
    expect tally.paper_count == 3 and tally.counts.map(it => it.votes) == [2, 1, 1, 2, 0, 3, 2, 1]
    expect tally.outcome.total == 29_100 and b.bo.send(Server.voting.tally(b.id)) == tally
  })
}

test "only the chair sees which of the other owners have voted" with test_tabs {
  set_time_limit(2m)
  play(() => {
    b = in_voting()
    b.ann.send(b.first_vote(paper_of(1, 1, 1, 1)))
    expect b.cath.open_tab("/ballots/{b.id}/people").texts(css("td .status"))
      == ["Hasn't voted", "Voted", "Hasn't voted"]
    expect b.bo.send(Server.roll.owners(b.id))?.map(it => it.has_voted) == [none, none, false]
  })
}

test "when owners vote as the chair closes, just the votes that were accepted are counted" {
  play(() => {
    simulate(only: [], () => {
      b = in_voting()
      vote = b.first_vote(paper_of(1, 1, 1, 1))
      calls = [
        b.ann.new_call(vote),
        b.cath.new_call(Server.voting.close(b.id)),
        b.bo.new_call(vote),
        b.ann.new_call(vote),
      ]
      replies = tasks.map_index(calls.size, i => calls[i].send())
      accepted = replies.count(reply => reply.status() == 200)
      expect replies[1].status() == 200
      expect b.eli.send(Server.voting.tally(b.id))?.paper_count == accepted - 1
    })
  })
}

test "a price can't change as voting opens" {
  play(() => {
    simulate(only: [], () => {
      b = quoted()
      calls = [b.cath.new_call(b.opening()), b.eli.new_call(Server.quotes.take_back(b.id))]
      replies = tasks.map_index(calls.size, i => calls[i].send())
      expect replies.count(reply => reply.status() == 200) == 1
      stage = b.cath.send(Server.ballots.summary(b.id)).stage
      expect stage == if replies[0].status() == 200 { :voting } else { :drafting }
    })
  })
}

test "a vote is counted once, even if the server crashes or its disk fails" {
  play(() => {
    b = in_voting()
    same_call = b.ann.with_header("idempotency-key", "anns-vote")
    _ = simulate(() => same_call.post_call(b.first_vote(paper_of(1, 1, 1, 1))))
    same_call.send(b.first_vote(paper_of(1, 1, 1, 1)))
    expect b.close().counts.map(it => it.votes) == [1, 0, 1, 0, 1, 0, 1, 0]
  })
}

test "a day has passed once it's midnight in Perth" {
  expect "{today_in_perth(Moment.epoch() + 16h - 1s)}" == "1970-01-01"
  expect "{today_in_perth(Moment.epoch() + 16h)}" == "1970-01-02"
}
