// Holding a runoff, and voting in it. src/runoff_screens.tests has what the page shows.
import calls { Edit, Seen }
import tasks
import time
import server/scenarios { checkpoint, kill, start, wait }
import ../share/ballot { Building }
import ../share/samples { first_paper, paper_of, paper_with, runoff_paper, yes_or_no }
import ./account { joined }
import ./ballots
import ./banksia { Banksia, email_of, five_owners_voted, tied }
import ./mailbox { mailed_after }
import ./main { play }
import ./quotes
import ./roll
import ./voting

with scenarios

const five_owners: List<Text> = ["cath", "ann", "bo", "dee", "gus"]

test "a runoff opens at once, and each owner is told to vote again" {
  play(() => {
    (b, _) = five_owners_voted()
    wait(10s)
    since = checkpoint()
    expect mailed_after(() => _ = b.hold_runoff(time.Date.of(2027, 3, 14))) == five_owners
    second = b.hold_runoff()
    mail = since.outgoing_calls("MAIL gus@example.com")[0]
    expect mail.header("Subject") == "Banksia Court: vote again on solar, in a runoff"
    expect mail.body.contains("you must vote again by 14/3/2027.") and mail.body.contains(second.id)

    summary = b.ann.send(Server.ballots.summary(second.id))
    expect (summary.round, summary.stage) == (2, :voting) and not summary.has_voted
    expect (summary.paper_count, summary.owner_count) == (0, 5)
    expect second.quote() == b.quote() and b.ann.send(Server.voting.my_paper(second.id)) is none
    expect b.ann.send(Server.ballots.round_links(b.id)).next == second.id
    expect b.eli.send(Server.voting.tally(second.id)) is none
  })
}

test "its reminders and its closing are as on any ballot" {
  play(() => {
    b = tied()
    wait(48h)
    second = b.hold_runoff()
    expect b.cath.send(Server.voting.remind(second.id)) fails e
      and e.message.contains("less than a day ago")
    b.ann.send(second.first_vote(runoff_paper(1, 1, 1)))
    wait(24h)
    expect mailed_after(() => _ = b.cath.send(Server.voting.remind(second.id))) == ["cath", "bo"]
    expect mailed_after(() => _ = second.close()) == ["cath", "eli", "ann", "bo"]
  })
}

test "its prices and people are locked, and it can't be deleted" {
  play(() => {
    b = tied().hold_runoff()
    cheaper = Edit.of(b.quote().questions[2].wording, yes_or_no("Battery?"))
    replies = [
      b.eli.post_call(Server.quotes.edit_question(b.id, 3, cheaper)),
      b.eli.post_call(Server.quotes.take_back(b.id)),
      b.cath.post_call(Server.roll.add_owner(b.id, "Unit 4", "Di", email_of("di"))),
      b.cath.post_call(Server.roll.remove_owner(b.id, "bo@example.com")),
      b.cath.post_call(Server.ballots.delete(b.id)),
    ]

    expect replies.all(it => it.status() == 403 and it.body.contains("Voting has opened"))
  })
}

test "a paper is refused unless it answers exactly what's asked" {
  play(() => {
    (b, owners) = five_owners_voted()
    (second, gus) = (b.hold_runoff(), owners[4])
    for wrong in [
      runoff_paper(3, 1, 1),
      paper_of(1, 1, 1, 1),
      paper_with([(2, 1), (3, 1), (4, 1), (5, 1)]),
      paper_with([(2, 1), (3, 1)]),
    ] {
      expect gus.send(second.first_vote(wrong)) fails e
        and e.message == "Answer just what this runoff asks, and all of it."
    }

    gus.send(second.first_vote(runoff_paper(2, 1, 1)))
    expect second.close().outcome.total == 29_100
  })
}

test "a result with no tie has no runoff, and an ordinary round after one starts afresh" {
  play(() => {
    (b, owners) = five_owners_voted()
    first_result = b.ann.send(Server.voting.tally(b.id))
    second = b.hold_runoff()
    expect second.hold_runoff() fails e and e.message == "This round has to close first."
    _ = second.decide(owners, [runoff_paper(1, 1, 1)])
    expect second.hold_runoff() fails e and e.message.contains("didn't stop at a tie")
    expect b.ann.send(Server.voting.tally(b.id)) == first_result

    third = second.run_again()
    expect second.hold_runoff().id == third.id
    b.eli.send(Server.quotes.start_from_earlier(third.id, second.id))
    third.send_quote()
    b.cath.send(third.opening())
    expect third.quote() == b.quote()
    expect third.decide(owners, [first_paper(1, 3)]).outcome.total == 5_500
  })
}

// ## One next round

test "asking for either kind of round leads to the one that exists" {
  play(() => {
    b = tied()
    ordinary = b.run_again()
    expect mailed_after(() => expect b.hold_runoff().id == ordinary.id).is_empty()
    b.cath.send(Server.ballots.delete(ordinary.id))
    second = b.hold_runoff()
    expect second.id != ordinary.id

    wait(10s)
    start(["CHAIRS=dee@example.com"])
    mailed = mailed_after(() => {
      expect b.run_again().id == second.id
      expect b.hold_runoff(time.Date.of(2020, 1, 1)).id == second.id
    })

    expect mailed.is_empty()
  })
}

test "asking for both at once makes one round, and only its emails go out" {
  set_time_limit(2m)
  play(() => {
    b = tied()
    wait(10s)
    simulate(only: [], () => {
      mailed = mailed_after(() => {
        ids = tasks.map_index(4, i => if i % 2 == 0 {
          b.hold_runoff().id
        } else {
          b.run_again().id
        })

        expect ids.all(id => id == ids[0])
      })

      [second, _] = b.ann.send(Server.ballots.list()) else panic("there should be two rounds")
      expected: List<Text> = if second.stage is :voting { ["cath", "ann", "bo"] } else { ["eli"] }
      expect mailed == expected
    })
  })
}

test "a chair who asks again after a crash or a lost reply gets one runoff" {
  set_time_limit(2m)
  play(() => {
    b = tied()
    _ = simulate(() => b.cath.post_call(Server.ballots.hold_runoff(b.id, none)))
    second = b.hold_runoff()
    expect b.ann.send(Server.ballots.list()).map(it => it.id) == [second.id, b.id]
  })
}

// ## Refusals

// Returns why Cath can't hold a runoff, having checked that it made nothing and emailed nobody.
fn refusal_of(b: Banksia, vote_by: time.Date? = none) -> Text {
  var reason = ""
  before = b.cath.send(Server.ballots.list())
  mailed = mailed_after(() => _ = b.hold_runoff(vote_by) catch e { reason = e.message })
  expect mailed.is_empty() and b.cath.send(Server.ballots.list()) == before
  expect b.cath.send(Server.ballots.round_links(b.id)).next is none
  reason
}

test "only the chair holds a runoff, and a stranger can't tell that there's a result" {
  play(() => {
    (b, mal) = (tied(), joined("mal"))
    asking = Server.ballots.hold_runoff(b.id, none)
    for person in [copy b.ann, copy b.eli] {
      expect person.send(asking) fails e and e.message == "Only the chair can do that."
    }

    (real, made_up) = (mal.post_call(asking), mal.post_call(Server.ballots.hold_runoff("0", none)))
    expect real.status() == 404 and (real.status(), real.body) == (made_up.status(), made_up.body)
  })
}

test "the chair is refused if the date has passed, or CHAIRS doesn't have her" {
  play(() => {
    b = tied()
    expect refusal_of(b, time.Date.of(2027, 2, 28)) == "That date has passed."
    start(["CHAIRS=dee@example.com"])
    expect refusal_of(b) == "Only approved chairs can start a vote on this site."
  })
}

test "its emails count toward the day's limit" {
  set_time_limit(2m)
  caused = each(195, 196)
  play(() => {
    (b, _) = five_owners_voted()

    // She has asked Eli to quote and five owners to vote. Each new electrician is one more email.
    other = b.cath.send(Server.ballots.start(Building { name: "Another", address: "" }))
    for n in 6..caused {
      current = b.cath.send(Server.ballots.summary(other)).electrician
      b.cath.send(Server.roll.appoint(other, Seen.of(current), "Sparky", email_of("sparky{n}")))
    }

    if caused == 196 {
      expect refusal_of(b).starts_with("That would send more emails")
    } else {
      expect mailed_after(() => _ = b.hold_runoff()) == five_owners
    }
  })
}

test "the limit on unopened ballots doesn't stop a runoff" {
  play(() => {
    b = tied()
    starting = Server.ballots.start(Building { name: "Another", address: "" })
    for _ in 0..20 { _ = b.cath.send(starting) }
    expect b.run_again() fails e and e.message.starts_with("You're chairing 20 votes")
    expect b.ann.send(Server.ballots.summary(b.hold_runoff().id)).stage is :voting
  })
}
