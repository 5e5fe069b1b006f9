// A result's next round.
import tasks
import test_tabs { css, role }
import server/scenarios { TestClient, becomes_true }
import ../share/ballot { Building }
import ./account { joined }
import ./ballots
import ./banksia { tied }
import ./mailbox { mailed_after }
import ./main { play }
import ./quotes
import ./roll
import ./voting

with scenarios

test "a chair who starts another round in two tabs arrives at the same one" with test_tabs {
  set_time_limit(2m)
  play(() => {
    b = tied()
    tabs = [b.cath.open_tab("/ballots/{b.id}"), b.cath.open_tab("/ballots/{b.id}")]
    for tab in tabs { tab.click("Start another round") }
    mailed = mailed_after(() => {
      for tab in tabs { tab.click("Start it") }
    })

    for tab in tabs { expect tab.texts(css("h1")) == ["Banksia Court, round 2"] }
    expect tabs[0].address() == tabs[1].address()
    expect b.ann.send(Server.ballots.list()).size == 2 and mailed == ["eli"]
  })
}

test "the button on a stale screen leads there too" with test_tabs {
  set_time_limit(2m)
  play(() => {
    b = tied()
    tab = b.cath.open_tab("/ballots/{b.id}")
    tab.set_network(:offline)  // So the page doesn't hear of the new round.
    second = b.run_again()
    tab.click("Start another round")
    tab.click("Start it")
    tab.set_network(:ok)
    expect becomes_true(45s, () => tab.address() == "/ballots/{second.id}")
  })
}

test "the chair is taken there even if the page hears of the round before its reply"
    with test_tabs {
  set_time_limit(2m)
  play(() => {
    b = tied()
    tab = b.cath.open_tab("/ballots/{b.id}")
    tab.set_network(each(:late_reply(5s), :lost_reply(1)))
    tab.click("Start another round")
    tab.click("Start it")
    expect becomes_true(45s, () => tab.texts(css("h1")) == ["Banksia Court, round 2"])
  })
}

test "asking again leads to the same round after a restart, and at the limit on unopened ones" {
  play(() => {
    b = tied()
    second = b.run_again()
    scenarios.kill()
    scenarios.start([])
    expect b.run_again().id == second.id

    starting = Server.ballots.start(Building { name: "Another", address: "" })
    for _ in 0..19 { _ = b.cath.send(starting) }
    expect b.cath.send(starting) fails e and e.message.starts_with("You're chairing 20 votes")
    expect b.run_again().id == second.id
  })
}

test "requests at the same time make one round" {
  set_time_limit(2m)
  play(() => {
    b = tied()
    simulate(only: [], () => {
      ids = tasks.map_index(3, _ => b.run_again().id)
      expect ids.all(id => id == ids[0])
      expect b.ann.send(Server.ballots.list()).map(it => it.id) == [ids[0], b.id]
    })
  })
}

test "a chair who asks again after a crash or a lost reply gets one round" {
  set_time_limit(2m)
  play(() => {
    b = tied()
    _ = simulate(() => b.cath.post_call(Server.ballots.run_again(b.id)))
    second = b.run_again()
    expect b.ann.send(Server.ballots.list()).map(it => it.id) == [second.id, b.id]
  })
}

test "an owner follows the links between rounds, and each result keeps its own" with test_tabs {
  set_time_limit(2m)
  play(() => {
    b = tied()
    second = b.run_again()
    ann = b.ann.open_tab("/ballots/{b.id}")
    ann.click("Go to round 2")
    expect ann.texts(css("h1")) == ["Banksia Court, round 2"]
    ann.click("See the result of round 1")
    expect ann.texts(css("h1, .verdict strong")) == ["Banksia Court", "$2,400"]
    expect ann.texts(css(".question:has(.tied) h3")) == ["Which size of system?"]

    second.send_usual_quote()
    b.cath.send(second.opening())
    _ = second.close()
    cath = b.cath.open_tab("/ballots/{b.id}")
    expect not cath.is_visible("Start another round")
    cath.click("Go to round 2")
    cath.click("Start another round")
    cath.click("Start it")
    expect cath.texts(css("h1")) == ["Banksia Court, round 3"]
    expect cath.attribute(role(:link, "See the result of round 2"), "href")
      == "/ballots/{second.id}"

    ann.reload()
    ann.click("Go to round 2")
    expect ann.address() == "/ballots/{second.id}" and ann.is_visible("Go to round 3")
    expect b.run_again().id == second.id
  })
}

// What a person is sent about a ballot, and what its first screen shows them.
fn all_about(id: Text, person: TestClient) -> List<Text> {
  replies = [
    person.post_call(Server.ballots.summary(id)),
    person.post_call(Server.ballots.round_links(id)),
    person.post_call(Server.roll.owners(id)),
    person.post_call(Server.quotes.get(id)),
    person.post_call(Server.voting.runoff(id)),
    person.post_call(Server.voting.tally(id)),
  ]

  replies.map(it => it.body) + [person.open_tab("/ballots/{id}").screen()]
}

test "someone who is on only one of two rounds gets nothing about the other" with test_tabs {
  set_time_limit(2m)
  play(() => {
    b = tied()
    before = [all_about(b.id, b.bo), all_about(b.id, b.eli)]
    second = b.run_again()
    second.change_people()
    expect [all_about(b.id, b.bo), all_about(b.id, b.eli)] == before

    for newcomer in [joined("dee"), joined("flo")] {
      tab = newcomer.open_tab("/ballots/{second.id}")
      expect tab.texts(css("h1")) == ["Banksia Court, round 2"]
      expect tab.count(css(".previous-round")) == 0 and not tab.received_text().contains(b.id)
      expect newcomer.send(Server.ballots.summary(b.id)) fails e and e.kind is :not_found
    }
  })
}

test "deleting a next round lets the chair start one afresh" with test_tabs {
  set_time_limit(2m)
  play(() => {
    b = tied()
    first_result = b.ann.send(Server.voting.tally(b.id))
    deleted = b.run_again()
    (cath, ann) = (b.cath.open_tab("/ballots/{b.id}"), b.ann.open_tab("/ballots/{b.id}"))
    expect ann.is_visible("Go to round 2")
    b.cath.send(Server.ballots.delete(deleted.id))
    expect becomes_true(5s, () => cath.is_visible("Start another round"))
    expect becomes_true(5s, () => ann.count(css(".next-round")) == 0)

    cath.click("Start another round")
    cath.click("Start it")
    listed = b.ann.send(Server.ballots.list())
    expect listed.map(it => it.round) == [2, 1] and listed[0].id != deleted.id
    expect cath.address() == "/ballots/{listed[0].id}"
    expect b.ann.send(Server.voting.tally(b.id)) == first_result
  })
}

test "the link back asks before it drops an owner's unsent answers" with test_tabs {
  set_time_limit(2m)
  play(() => {
    second = tied().run_again()
    second.send_usual_quote()
    second.cath.send(second.opening())
    tab = second.ann.open_tab("/ballots/{second.id}/vote")
    tab.click(css("#question-1 input[value='1']"))
    tab.click("See the result of round 1")
    expect tab.browser_messages().any(it => it.contains("You haven't sent your vote yet."))
  })
}
