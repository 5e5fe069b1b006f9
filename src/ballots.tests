import calls { Seen }
import test_tabs { css, open_tab, role }
import server/scenarios
import ../share/samples { paper_of }
import ./account { join_by_form, joined }
import ./banksia { drafting }
import ./main { play }
import ./voting
import ./roll
import ./quotes

with scenarios

test "a chair joins and starts a vote, which nobody else is shown" with test_tabs {
  play(() => {
    tab = open_tab("/")
    join_by_form(tab, "cath")
    expect tab.is_visible("No buildings yet")
    tab.click("Start a vote")
    tab.type("Building", "Banksia Court")
    tab.click("Start")
    expect tab.texts(css("h1")) == ["Banksia Court"]
    tab.click("Your buildings")
    expect tab.texts(css(".buildings h2")) == ["Banksia Court"]
    expect joined("mal").send(Server.ballots.list()).is_empty()
  })
}

test "the chair corrects the building's name, and then deletes the vote" with test_tabs {
  play(() => {
    b = drafting()
    tab = b.cath.open_tab("/ballots/{b.id}")
    tab.click("Edit the building")
    tab.type("Building", "Banksia Flats")
    tab.click("Save")
    expect b.ann.send(Server.ballots.summary(b.id)).building.name == "Banksia Flats"
    tab.click("Delete this vote")
    tab.click("Delete")
    expect tab.address() == "/" and tab.is_visible("No buildings yet")
    expect b.eli.send(Server.ballots.list()).is_empty()
  })
}

test "after a tie, the chair starts another round, and the electrician reuses the quote"
    with test_tabs {
  set_time_limit(2m)
  play(() => {
    b = banksia.in_voting()
    expect b.cath.send(Server.ballots.run_again(b.id)) fails e and e.kind is :forbidden
    b.ann.send(b.first_vote(paper_of(1, 1, 1, 1)))
    b.bo.send(b.first_vote(paper_of(2, 1, 1, 1)))
    first_result = b.close()
    cath = b.cath.open_tab("/ballots/{b.id}")
    cath.click("Start another round")
    cath.click("Start it")
    expect cath.texts(css("h1")) == ["Banksia Court, round 2"]
      and cath.is_visible("3 owners are listed.")

    eli = b.eli.open_tab("{cath.address()}/quote")
    eli.click("Copy an earlier quote")
    eli.click(role(:menuitem, "Banksia Court"))
    expect eli.is_visible("Possible totals: $0 to $29,100, including GST.")
    expect b.ann.send(Server.ballots.list()).map(it => it.paper_count) == [0, 2]
    expect b.ann.send(Server.voting.tally(b.id)) == first_result
  })
}

test "an owner who is an electrician elsewhere can't copy this building's quote" {
  play(() => {
    b = banksia.quoted()
    id = b.cath.send(Server.ballots.start(Building { name: "Next door", address: "" }))
    b.cath.send(Server.roll.appoint(id, Seen.of(none), "Ann", banksia.email_of("ann")))
    expect b.ann.send(Server.quotes.earlier()).is_empty()
    expect b.ann.send(Server.quotes.start_from_earlier(id, b.id)) fails e and e.kind is :not_found
  })
}

test "one account can only have so many votes waiting to open" {
  play(() => {
    (mal, starting) =
      (joined("mal"), Server.ballots.start(Building { name: "Another", address: "" }))
    for _ in 0..20 { _ = mal.send(starting) }
    expect mal.send(starting) fails e and e.message.starts_with("You're chairing 20 votes")
  })
}

test "only a chair's own ballots that haven't opened count toward that limit" {
  play(() => {
    b = banksia.quoted()
    starting = Server.ballots.start(Building { name: "Another", address: "" })
    for _ in 0..19 { _ = b.cath.send(starting) }
    expect b.cath.send(starting) fails e and e.message.starts_with("You're chairing 20 votes")
    for _ in 0..20 { _ = b.ann.send(starting) }
    b.cath.send(b.opening())
    _ = b.cath.send(starting)
  })
}
