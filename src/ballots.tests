import test_tabs { css, open_tab }
import server/scenarios
import ./account { join_by_form, joined }
import ./main { play }

with scenarios

test "a chair joins and starts a vote, which nobody else is shown" with test_tabs {
  play(() => {
    tab = open_tab("/")
    join_by_form(tab, "cath")
    expect tab.is_visible("No buildings yet")
    tab.click("Start a vote")
    tab.type("Building", "Banksia Court")
    tab.click("Start")
    expect tab.texts(css(".buildings h2")) == ["Banksia Court"]
    expect joined("mal").send(Server.ballots.list()).is_empty()
  })
}
