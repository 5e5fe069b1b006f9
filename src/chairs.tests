import test_tabs { css }
import server/scenarios { TestClient, checkpoint, start, stored_rows, wait }
import ../share/ballot { Building }
import ../share/samples { paper_of }
import ./account { joined, signed_in }
import ./ballots
import ./banksia { in_voting, tied }
import ./main { play }
import ./people { invited }

with scenarios

const cath_and_dee = "CHAIRS= Cath@Example.com , dee@example.com"
const only_dee = "CHAIRS=dee@example.com"
const not_approved = "Only approved chairs can start a vote on this site."

fn start_vote(person: TestClient) -> Text {
  person.send(Server.ballots.start(Building { name: "Another", address: "" }))
}

// The server's library keeps every reply for a few minutes, even a refusal, in case of a retry.
fn lasting_rows() -> List<scenarios.StoredRow> {
  stored_rows().filter(row => not row.table.starts_with("kit_keys_"))
}

test "only a listed chair starts a vote, and anyone can still join, be listed and vote" {
  play(() => {
    start([cath_and_dee])
    b = in_voting()
    b.ann.send(b.first_vote(paper_of(1, 1, 1, 1)))
    expect b.close().paper_count == 1
    _ = start_vote(joined("DEE"))

    others = [copy b.ann, signed_in("admin"), invited("clerk", :staff).0, joined("ath")]
    wait(10s)
    (since, saved) = (checkpoint(), lasting_rows())
    for person in others {
      expect start_vote(person) fails e and e.kind is :forbidden and e.message == not_approved
    }

    wait(10s)
    expect lasting_rows() == saved and since.outgoing_calls("MAIL").is_empty()
  })
}

test "the server doesn't start if the list is blank or has a bad entry, and says why" {
  (setting, reason) = each(
    ("", "it's blank"),
    ("  ", "it's blank"),
    ("cath", `"cath" isn't an email address`),
    ("cath@example.com, dee", `"dee" isn't an email address`),
    ("cath@example.com,", `"" isn't an email address`),
    ("a@example.com b@example.com", `"a@example.com b@example.com" isn't an email address`),
  )

  scenarios.run(main.main, autostart: false, () => {
    ended = scenarios.run_command("CHAIRS='{setting}'")
    expect ended.exit_code == 2 and ended.stderr.contains("CHAIRS: {reason}")
  })
}

test "only a listed chair's first screen offers a vote, and none has the list" with test_tabs {
  play(() => {
    start([cath_and_dee])
    (cath, ann) = (joined("cath").open_tab("/"), joined("ann").open_tab("/"))
    expect cath.is_visible("Start a vote") and cath.has_text(css(".empty"), "start a vote")
    expect ann.is_visible("No buildings yet") and not ann.screen().lower_ascii().contains("start")
    for tab in [cath, ann] { expect not tab.received_text().contains("dee@example.com") }
  })
}

test "a chair who is no longer listed runs the rounds that they have" with test_tabs {
  set_time_limit(2m)
  play(() => {
    b = tied()
    second = b.run_again()
    second.send_usual_quote()
    b.cath.send(second.opening())
    start([only_dee])

    expect b.run_again().id == second.id
    tab = b.cath.open_tab("/ballots/{b.id}")
    tab.click("Go to round 2")
    tab.click("Close voting")
    tab.click("Close and count")
    expect tab.texts(css("h1, .verdict h2")) == ["Banksia Court, round 2", "Nothing was decided"]
    expect tab.count(css(".next-round")) == 0
    expect second.run_again() fails e and e.kind is :forbidden and e.message == not_approved
    expect b.cath.send(Server.ballots.list()).size == 2
  })
}

test "they can delete a next round, but can't start it afresh" {
  play(() => {
    b = tied()
    second = b.run_again()
    start([only_dee])
    b.cath.send(Server.ballots.delete(second.id))
    expect b.run_again() fails e and e.message == not_approved
  })
}
