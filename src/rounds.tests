// A result's next round.
import test_tabs { css }
import server/scenarios
import ../share/ballot { Building }
import ./ballots
import ./banksia { tied }
import ./main { play }
import ./notices { mailed_after }

with scenarios

test "a chair who starts another round in two tabs arrives at the same one" with test_tabs {
  set_time_limit(2m)
  play(() => {
    b = tied()
    tabs = [b.cath.open_tab("/ballots/{b.id}"), b.cath.open_tab("/ballots/{b.id}")]
    for tab in tabs { tab.click("Start another round") }
    mailed = mailed_after(() => {
      for tab in tabs { tab.click("Start it") }
    })

    for tab in tabs { expect tab.texts(css("h1")) == ["Banksia Court, round 2"] }
    expect tabs[0].address() == tabs[1].address()
    expect b.ann.send(Server.ballots.list()).size == 2 and mailed == ["eli"]
  })
}

test "asking again leads to the same round after a restart, and at the limit on unopened ones" {
  play(() => {
    b = tied()
    second = b.run_again()
    scenarios.kill()
    scenarios.start([])
    expect b.run_again().id == second.id

    starting = Server.ballots.start(Building { name: "Another", address: "" })
    for _ in 0..19 { _ = b.cath.send(starting) }
    expect b.cath.send(starting) fails e and e.message.starts_with("You're chairing 20 votes")
    expect b.run_again().id == second.id
  })
}
