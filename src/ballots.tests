import test_tabs { css, open_tab }
import server/scenarios
import ./account { join_by_form, joined }
import ./banksia { drafting }
import ./main { play }

with scenarios

test "a chair joins and starts a vote, which nobody else is shown" with test_tabs {
  play(() => {
    tab = open_tab("/")
    join_by_form(tab, "cath")
    expect tab.is_visible("No buildings yet")
    tab.click("Start a vote")
    tab.type("Building", "Banksia Court")
    tab.click("Start")
    expect tab.texts(css("h1")) == ["Banksia Court"]
    tab.click("Your buildings")
    expect tab.texts(css(".buildings h2")) == ["Banksia Court"]
    expect joined("mal").send(Server.ballots.list()).is_empty()
  })
}

test "the chair corrects the building's name, and then deletes the vote" with test_tabs {
  play(() => {
    b = drafting()
    tab = b.cath.open_tab("/ballots/{b.id}")
    tab.click("Edit the building")
    tab.type("Building", "Banksia Flats")
    tab.click("Save")
    expect b.ann.send(Server.ballots.summary(b.id)).building.name == "Banksia Flats"
    tab.click("Delete this vote")
    tab.click("Delete")
    expect tab.address() == "/" and tab.is_visible("No buildings yet")
    expect b.eli.send(Server.ballots.list()).is_empty()
  })
}
