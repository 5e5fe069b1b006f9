// Follows "Try it" in README.md step by step, so change the two together.
import test_tabs { css, open_tab, role }
import server/scenarios { wait }
import ./account { join_by_form }
import ./main { play }
import ./screens { choose_all }

test "the example in README.md comes to the job and the total that it shows"
    with scenarios, test_tabs {
  set_time_limit(2m)
  play(() => {
    (cath, eli) = (open_tab("/"), open_tab("/", browser: "private"))
    join_by_form(cath, "Cath")
    join_by_form(eli, "Eli")

    cath.click("Start a vote")
    cath.type("Building", "Banksia Court")
    cath.click("Start")

    cath.click("People")
    cath.type("Their name", "Cath")
    cath.type("Lot or unit", "Unit 1")
    cath.type("Their email", "cath@example.com")
    cath.click("Add owner")
    cath.click("Ask an electrician")
    cath.type("Electrician's name", "Eli")
    cath.type("Electrician's email", "eli@example.com")
    cath.click("Ask them to quote")

    wait(5s)
    for label in [
      "Banksia Court",
      "Write the quote",
      "Start from the usual questions",
      "Send to the chair",
      "Send",
    ] {
      eli.click(label)
    }

    wait(5s)
    cath.click("Overview")
    cath.click(role(:button, "Open voting"))
    cath.click("Lock it and open")

    cath.click("Vote now")
    choose_all(cath, [1, 1, 1, 1])
    cath.click("Send my vote")

    cath.click("Close voting")
    cath.click("Close and count")
    expect cath.texts(css(".verdict h2")) == ["Install panels → 6.6 kW → 10 kWh battery"]
    expect cath.texts(css(".chosen strong")) == ["Install panels", "6.6 kW", "10 kWh battery"]
    expect cath.texts(css("td:nth-child(3)")) == ["1 of 1", "1 of 1", "1 of 1"]
    expect cath.texts(css("td:nth-child(4), .job-total span"))
      == ["$2,400", "$5,800", "$8,900", "Total", "$17,100"]
  })
}
