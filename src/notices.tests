import test_tabs { css }
import server/saved_state
import server/scenarios { Checkpoint, checkpoint, wait }
import ../share/ballot { Building }
import ../share/samples { paper_of }
import ./banksia { drafting, in_voting, quoted, saved_ballot }
import ./mailbox { mailed_after, mails_to }
import ./main { play }
import ./voting

with scenarios

test "each step emails the people whose turn it is" {
  play(() => {
    start = checkpoint()
    b = drafting()
    expect mailed_after(() => b.send_usual_quote()) == ["cath"]
    expect mails_to("eli", start).size == 1
    expect mailed_after(() => b.cath.send(b.opening(time.Date.of(2027, 3, 14))))
      == ["cath", "ann", "bo"]
    invitation = copy mails_to("ann", start)[0].body
    expect invitation.contains("vote by 14/3/2027")
      and invitation.contains("https://app.example/ballots/{b.id}")
    expect mailed_after(() => _ = b.close()) == ["cath", "eli", "ann", "bo"]
  })
}

// The subjects of the emails about a ballot that this person has been sent, oldest first.
fn subjects_to(name: Str, since: Checkpoint) -> List<Text> {
  mails_to(name, since).map(it => it.header("Subject"))
}

test "each email's subject says what it's for, and the one about the result has no price" {
  play(() => {
    start = checkpoint()
    b = drafting()
    wait(10s)
    b.send_usual_quote()
    wait(10s)
    b.cath.send(b.opening())
    b.cath.send(b.first_vote(b.first_answers()))
    wait(24h)
    _ = b.cath.send(Server.voting.remind(b.id))
    wait(10s)
    _ = b.close()
    wait(10s)

    vote: Text = "Banksia Court: vote on solar"
    reminder: Text = "Banksia Court: you haven't voted on solar yet"
    closed: Text = "Banksia Court: the result of the solar vote"
    expect subjects_to("eli", start) == ["Banksia Court: please quote for solar", closed]
    expect subjects_to("cath", start) == ["Banksia Court: the solar quote is in", vote, closed]
    for name in ["ann", "bo"] { expect subjects_to(name, start) == [vote, reminder, closed] }
    for name in ["cath", "eli", "ann", "bo"] {
      last = mails_to(name, start).last() else panic("everyone is told of the result")
      expect last.body.lines().filter(line => not line.is_empty()) == [
        "Voting has closed. The winning path and its total are ready to see.",
        "https://app.example/ballots/{b.id}",
        "Sign in, or create an account, as {name}@example.com.",
      ]
    }
  })
}

test "a reminder goes only to those who haven't voted, and at most once a day" with test_tabs {
  play(() => {
    b = in_voting()
    b.ann.send(b.first_vote(paper_of(1, 1, 1, 1)))
    expect b.cath.send(Server.voting.remind(b.id)) fails e
      and e.message.contains("less than a day ago")
    wait(24h)
    tab = b.cath.open_tab("/ballots/{b.id}")
    reminded = mailed_after(() => {
      tab.click("Remind the rest")
      expect tab.is_visible("Reminded 2 owners by email.")
    })

    expect reminded == ["cath", "bo"]
    expect b.cath.send(Server.voting.remind(b.id)) fails e
      and e.message.contains("less than a day ago")
  })
}

test "a reminder that's held up isn't sent to an owner who has voted since" {
  play(() => {
    b = in_voting()
    wait(24h)
    scenarios.set_peer("smtp", :down)
    expect b.cath.send(Server.voting.remind(b.id)) == 3
    b.ann.send(b.first_vote(paper_of(1, 1, 1, 1)))
    reminded = mailed_after(() => {
      scenarios.set_peer("smtp", :ok)
      wait(1h)
    })

    expect reminded == ["cath", "bo"]
  })
}

test "a line break in the building's name doesn't stop its mail" {
  play(() => {
    b = quoted()
    b.rename(Building { name: "Banksia\r\nBcc: eli@example.com", address: "" })
    expect mailed_after(() => b.cath.send(b.opening())) == ["cath", "ann", "bo"]
  })
}

test "one person can only cause so many emails in a day" {
  var db = State {}
  monday = saved_state.fake_tx("mal", Moment.epoch())
  count_mails(edit db, monday, 150)
  count_mails(edit db, monday, 50)
  expect count_mails(edit db, monday, 1) fails _
  count_mails(edit db, saved_state.fake_tx("cath", Moment.epoch()), 1)
  count_mails(edit db, saved_state.fake_tx("mal", Moment.epoch() + 24h), 200)
}

test "a delayed email is dropped if its reader has been replaced, or the ballot has moved on" {
  ballot = saved_ballot()
  notice = Notice { ballot_id: "1", kind: :quote_wanted, to: "eli@example.com" }
  expect is_due(notice, ballot, false)
    and not is_due(notice, Ballot { ..ballot, stage: :quoted }, false)
  expect not is_due(notice, Ballot { ..ballot, electrician: none }, false)
}
