// The result's lists of who voted and who didn't.
import calls { Seen }
import test_tabs { BrowserTab, css }
import server/scenarios { becomes_true, kill, start }
import ../share/ballot { Building }
import ../share/outcome { Paper }
import ../share/samples { paper_of, runoff_paper }
import ../share/usual_quote { usual_quote }
import ./account { joined }
import ./banksia { Banksia, drafting, email_of, five_owners_voting, tied }
import ./main { play }
import ./screens { print_on_a4, sheet_height }
import ./voting

with scenarios, test_tabs

// Each list's heading, and then what's in it.
fn lists(tab: BrowserTab) -> List<Text> { tab.texts(css(".lot-list :is(h3, li, p)")) }

fn Banksia.chairs_tab(self) -> BrowserTab { @cath.open_tab("/ballots/{@id}") }

const all_five: List<Text> = [
  "Unit 1 (Cath)", "Unit 2 (Ann)", "Unit 3 (Bo)", "Unit 4 (Dee)", "Unit 5 (Gus)",
]

test "the lists are in the roll's order, have a changed vote once, and outlast a restart" {
  set_time_limit(2m)
  play(() => {
    (b, owners) = five_owners_voting(usual_quote())
    (gus, batteries) = (owners[4], paper_of(1, 1, 1, 1))
    for voter in [copy gus, copy b.cath, copy b.bo] { voter.send(b.first_vote(batteries)) }
    gus.send(Server.voting.cast(b.id, Seen.of(some(batteries)), paper_of(1, 1, 2, 2)))
    tab = b.chairs_tab()
    expect not tab.is_visible("Who voted")

    tab.click("Close voting")
    tab.click("Close and count")
    for _ in 0..2 {
      expect tab.texts(css(".verdict strong")) == ["$17,100"]
      expect tab.texts(css("section h2")) == ["The job", "Who voted", "How every question went"]
      expect lists(tab) == [
        "Voted (3)", "Unit 1 (Cath)", "Unit 3 (Bo)", "Unit 5 (Gus)",
        "Didn't vote (2)", "Unit 2 (Ann)", "Unit 4 (Dee)",
      ]
      kill()
      start([])
      tab.reload()
    }
  })
}

test "if everyone votes, the second list says Nobody" {
  set_time_limit(2m)
  play(() => {
    (b, owners) = five_owners_voting(usual_quote())
    _ = b.decide(owners, owners.map(_ => paper_of(1, 1, 1, 1)))
    expect lists(b.chairs_tab()) == ["Voted (5)"] + all_five + ["Didn't vote (0)", "Nobody"]
  })
}

test "if nobody votes, the lists are there without a job" {
  set_time_limit(2m)
  play(() => {
    (b, _) = five_owners_voting(usual_quote())
    _ = b.close()
    tab = b.chairs_tab()
    expect tab.texts(css("section h2")) == ["Who voted", "How every question went"]
    expect lists(tab) == ["Voted (0)", "Nobody", "Didn't vote (5)"] + all_five
  })
}

test "a tie and its runoff each have their own lists" {
  set_time_limit(2m)
  play(() => {
    (b, owners) = five_owners_voting(usual_quote())
    _ = b.decide(owners, [paper_of(1, 1, 1, 1), paper_of(1, 2, 1, 1)])
    second = b.hold_runoff()
    voters = [1, 3, 4].map(i => copy owners[i])
    _ = second.decide(voters, voters.map(_ => runoff_paper(1, 1, 1)))
    tab = second.chairs_tab()
    expect lists(tab) == [
      "Voted (3)", "Unit 2 (Ann)", "Unit 4 (Dee)", "Unit 5 (Gus)",
      "Didn't vote (2)", "Unit 1 (Cath)", "Unit 3 (Bo)",
    ]
    expect tab.texts(css("td:nth-child(3)")) == ["2 of 2 in round 1", "3 of 3", "3 of 3"]

    tab.click("See the result of round 1")
    expect lists(tab) == [
      "Voted (2)", "Unit 1 (Cath)", "Unit 2 (Ann)",
      "Didn't vote (3)", "Unit 3 (Bo)", "Unit 4 (Dee)", "Unit 5 (Gus)",
    ]
  })
}

test "two owners with the same lot and name both appear, and a chair who owns no lot doesn't" {
  set_time_limit(2m)
  play(() => {
    b = drafting()
    b.open_among([
      ("Unit 10", "Sam", "sam"), ("Unit 10", "Sam", "samuel"), ("Unit 2", "Ann", "ann"),
    ])
    _ = b.decide([joined("sam"), joined("samuel")], [paper_of(1, 1, 1, 1), paper_of(1, 1, 1, 1)])
    expect lists(b.chairs_tab())
      == ["Voted (2)", "Unit 10 (Sam)", "Unit 10 (Sam)", "Didn't vote (1)", "Unit 2 (Ann)"]
  })
}

test "60 of the longest entries all appear, and wrap on a phone" {
  set_time_limit(5m)
  play(() => {
    listed = List.filled_by(60, n => ("{n}".pad_end(30, 'W'), "M".repeat(100), "owner{n}"))
    b = drafting()
    b.open_among(listed)
    voters = listed[29..].map(it => joined(it.2))
    _ = b.decide(voters, voters.map(_ => paper_of(1, 1, 1, 1)))
    entries = listed.map(((lot, name, _)) => "{lot} ({name})")
    tab = b.chairs_tab()
    tab.resize(390, 844)
    expect lists(tab) == ["Voted (31)"] + entries[29..] + ["Didn't vote (29)"] + entries[..29]
    expect not tab.overflows_horizontally(css("html, .lot-list li"))
  })
}

// This is the most that README.md says is sure to fit.
const long_building = Building {
  name: "The Owners – Strata Plan No. 48213, Banksia Court Apartments and Wattle Street Mews, Brunswick North",
  address: "14–18 Wattle Street and 2–6 Moreland Road, Brunswick North, Melbourne, VIC 3056.",
}

const long_owner = "Margaret Papadopoulos-Morgan"

expect long_building.name.char_count() == 100 and long_building.address.char_count() == 80
expect "Unit 1201 ({long_owner})".char_count() == 40

fn or_nobody(entries: [Text]) -> List<Text> {
  if entries.is_empty() { ["Nobody"] } else { entries }
}

test "the most that's promised fits on one sheet, whatever the result, and in a runoff too" {
  set_time_limit(2m)
  is_runoff = each(false, true)
  battery = paper_of(1, 2, 1, 1)
  papers: List<Paper> = each(
    [],
    [paper_of(2, 1, 1, 1)],
    [battery, paper_of(2, 2, 1, 1)],
    [battery, paper_of(1, 1, 1, 1)],
    [battery, paper_of(1, 2, 1, 2)],
    List.filled_by(12, n => paper_of(1, 2, 1, 1 + n % 2)),
    [battery],
    List.filled(12, battery),
  )

  play(() => {
    listed = List.filled_by(12, n => ("Unit {n + 1201}", Text(long_owner), "owner{n}"))
    var b = drafting()
    b.rename(long_building)
    b.appoint(long_building.name, email_of("eli"))  // The electrician's name is as long.
    b.open_among(listed)
    if is_runoff {
      _ = b.close()
      b = b.hold_runoff()
    }

    _ = b.decide(listed[..papers.size].map(it => joined(it.2)), papers)
    tab = b.chairs_tab()
    print_on_a4(tab)
    entries = listed.map(((lot, name, _)) => "{lot} ({name})")
    (voted, absent) = (entries[..papers.size], entries[papers.size..])
    expect lists(tab)
      == ["Voted ({voted.size})"]
        + or_nobody(voted)
        + ["Didn't vote ({absent.size})"]
        + or_nobody(absent)

    section = tab.bounding_box(css(".who-voted"))
    expect section.y + section.height <= F64(sheet_height)

    // That isn't done with small type: a line of 0.8rem is this high.
    expect tab.bounding_boxes(css(".lot-list li")).all(entry => entry.height > 16.5)
  })
}

test "a screen that missed the last vote has it in the lists once voting closes" {
  set_time_limit(2m)
  play(() => {
    b = banksia.in_voting()
    tab = b.chairs_tab()
    tab.set_network(:offline)
    _ = b.decide([copy b.bo], [paper_of(1, 1, 1, 1)])
    tab.set_network(:ok)
    expect becomes_true(45s, () => tab.is_visible("Who voted"))
    expect lists(tab)
      == ["Voted (1)", "Unit 3 (Bo)", "Didn't vote (2)", "Unit 1 (Cath)", "Unit 2 (Ann)"]
  })
}

// That they aren't sent the lists either is in access.tests and privacy.stet.
test "the other owners and the electrician aren't shown who voted" {
  set_time_limit(2m)
  play(() => {
    b = tied()
    for person in [copy b.ann, copy b.bo, copy b.eli] {
      tab = person.open_tab("/ballots/{b.id}")
      expect tab.texts(css("section h2")) == ["Agreed so far", "How every question went"]
      expect not tab.screen().contains("Unit ")
    }
  })
}
