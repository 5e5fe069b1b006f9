// A result's next round.
import tasks
import test_tabs { css }
import server/scenarios
import ../share/ballot { Building }
import ./ballots
import ./banksia { tied }
import ./main { play }
import ./notices { mailed_after }

with scenarios

test "a chair who starts another round in two tabs arrives at the same one" with test_tabs {
  set_time_limit(2m)
  play(() => {
    b = tied()
    tabs = [b.cath.open_tab("/ballots/{b.id}"), b.cath.open_tab("/ballots/{b.id}")]
    for tab in tabs { tab.click("Start another round") }
    mailed = mailed_after(() => {
      for tab in tabs { tab.click("Start it") }
    })

    for tab in tabs { expect tab.texts(css("h1")) == ["Banksia Court, round 2"] }
    expect tabs[0].address() == tabs[1].address()
    expect b.ann.send(Server.ballots.list()).size == 2 and mailed == ["eli"]
  })
}

test "asking again leads to the same round after a restart, and at the limit on unopened ones" {
  play(() => {
    b = tied()
    second = b.run_again()
    scenarios.kill()
    scenarios.start([])
    expect b.run_again().id == second.id

    starting = Server.ballots.start(Building { name: "Another", address: "" })
    for _ in 0..19 { _ = b.cath.send(starting) }
    expect b.cath.send(starting) fails e and e.message.starts_with("You're chairing 20 votes")
    expect b.run_again().id == second.id
  })
}

test "requests at the same time make one round" {
  set_time_limit(2m)
  play(() => {
    b = tied()
    simulate(only: [], () => {
      ids = tasks.map_index(3, _ => b.run_again().id)
      expect ids.all(id => id == ids[0])
      expect b.ann.send(Server.ballots.list()).map(it => it.id) == [ids[0], b.id]
    })
  })
}

test "a chair who asks again after a crash or a lost reply gets one round" {
  set_time_limit(2m)
  play(() => {
    b = tied()
    _ = simulate(() => b.cath.post_call(Server.ballots.run_again(b.id)))
    second = b.run_again()
    expect b.ann.send(Server.ballots.list()).map(it => it.id) == [second.id, b.id]
  })
}
