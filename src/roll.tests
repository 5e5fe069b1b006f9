import test_tabs { css }
import server/scenarios
import ./account { joined }
import ./banksia { drafting, email_of }
import ./main { play }
import ./ballots

with scenarios

test "an owner has their place whenever they join and however they spell their address" {
  play(() => {
    b = drafting()
    b.cath.send(Server.roll.add_owner(b.id, "Unit 4", "Di", email_of("dI")))
    expect joined("Di").send(Server.ballots.summary(b.id)).my_parts == [:owner]
    expect b.cath.send(Server.ballots.summary(b.id)).my_parts == [:chair, :owner]
    expect b.eli.send(Server.ballots.list()).map(it => it.my_parts) == [[:electrician]]
  })
}

test "nobody is listed twice, and the electrician is never the chair or an owner" {
  play(() => {
    b = drafting()
    expect b.cath.send(Server.roll.add_owner(b.id, "Unit 9", "Ann", email_of("ANN"))) fails e
      and e.message == "That owner is already listed. Each owner has one vote."
    expect b.cath.send(Server.roll.add_owner(b.id, "Unit 9", "Eli", email_of("eli"))) fails e
      and e.message == "That's the electrician, who can't vote on their own quote."

    b.cath.send(Server.roll.remove_owner(b.id, "cath@example.com"))
    current = Seen.of(b.cath.send(Server.ballots.summary(b.id)).electrician)
    for name in ["cath", "ann"] {
      expect b.cath.send(Server.roll.appoint(b.id, current, name, email_of(name))) fails e
        and e.message == "The electrician can't be the chair or an owner."
    }
  })
}

test "the roll has a limit" {
  play(() => {
    b = drafting()
    for n in 4..=60 {
      b.cath.send(Server.roll.add_owner(b.id, "{n}", "Owner", email_of("o{n}")))
    }

    expect b.cath.send(Server.roll.add_owner(b.id, "61", "Owner", email_of("o61"))) fails e
      and e.message == "A vote can have at most 60 owners."
  })
}

test "an owner who is taken off the roll loses sight of the ballot" {
  play(() => {
    b = drafting()
    b.cath.send(Server.roll.remove_owner(b.id, "ann@example.com"))
    expect b.ann.send(Server.ballots.list()).is_empty()
    expect b.ann.send(Server.ballots.summary(b.id)) fails e and e.kind is :not_found
  })
}

test "the chair sees the owners' addresses, owners see names, and the electrician sees neither"
    with test_tabs {
  set_time_limit(2m)
  play(() => {
    b = drafting()
    people = "/ballots/{b.id}/people"
    expect b.cath.open_tab(people).is_visible("ann@example.com")
    expect b.bo.open_tab(people).texts(css("tbody td"))
      == ["Cath", "Unit 1", "Ann", "Unit 2", "Bo", "Unit 3"]
    expect (b.bo.send(Server.roll.owners(b.id)) else never).all(it => it.email is none)
    expect b.eli.send(Server.roll.owners(b.id)) is none
    expect b.eli.open_tab(people).is_visible("3 owners")
  })
}

test "the chair changes the owners and the electrician on the page" with test_tabs {
  set_time_limit(2m)
  play(() => {
    b = drafting()
    tab = b.cath.open_tab("/ballots/{b.id}")
    tab.click("People")
    tab.type("Their name", "Di")
    tab.type("Lot or unit", "Unit 4")
    tab.type("Their email", "ann@example.com")
    tab.click("Add owner")
    expect tab.is_visible("That owner is already listed. Each owner has one vote.")
    tab.type("Their email", "di@example.com")
    tab.click("Add owner")
    expect tab.is_visible("4 owners") and tab.value("Their name") == ""
    tab.click("Remove Ann")
    expect tab.texts(css("tbody td:first-child")) == ["Cath", "Bo", "Di"]

    tab.click("Change the electrician")
    tab.type("Electrician's name", "Sparks & Co")
    tab.type("Electrician's email", "sparks@example.com")
    tab.click("Ask them to quote")
    expect tab.texts(css(".contact strong")) == ["Sparks & Co", "cath"]
    expect b.eli.send(Server.ballots.summary(b.id)) fails e and e.kind is :not_found
  })
}

test "a screen that shows no electrician can't replace one who has been asked since" {
  play(() => {
    b = drafting()
    expect b.cath.send(Server.roll.appoint(b.id, Seen.of(none), "Rival", email_of("rival"))) fails e
      and e.code == "changed_elsewhere"
  })
}
