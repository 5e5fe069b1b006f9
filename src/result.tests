// What the result shows, against figures that were worked out by hand.
import test_tabs { BoundingBox, BrowserTab, css }
import server/scenarios
import ../share/outcome { Paper, paper_of }
import ./banksia { in_voting }
import ./main { play }

with scenarios, test_tabs

// Has Cath, Ann and Bo hand in these papers, and opens the result as the electrician.
fn result_of(papers: [Paper]) -> BrowserTab {
  b = in_voting()
  owners = [copy b.cath, copy b.ann, copy b.bo]
  for i, paper in papers { owners[i].send(b.first_vote(paper)) }
  _ = b.close()
  b.eli.open_tab("/ballots/{b.id}")
}

test "the result has the job, its total and every count, and an opponent decides the size" {
  set_time_limit(2m)
  play(() => {
    tab = result_of([paper_of(1, 1, 1, 2), paper_of(1, 2, 1, 1), paper_of(2, 2, 1, 1)])
    expect tab.texts(css(".verdict h2")) == ["Install panels → 13.2 kW → 20 kWh battery"]
    expect tab.texts(css(".verdict strong")) == ["$29,100"]
    expect tab.is_visible("About $9,700 per owner, if split evenly")
    expect tab.texts(css("td:nth-child(3)")) == ["2 of 3", "2 of 3", "2 of 3"]
    expect tab.texts(css("td:nth-child(4), .job-total span:last-child"))
      == ["$2,400", "$11,200", "$15,500", "$29,100"]
    expect tab.texts(css(".vote-count"))
      == ["2 votes", "1 vote", "3 votes", "0 votes", "2 votes", "2 votes", "1 vote", "1 vote"]
    expect tab.texts(css(".won > .answer strong"))
      == ["Install panels", "13.2 kW", "20 kWh battery"]
    expect tab.texts(css(".passed-by .ending"))
      == ["Would have been $17,100", "Would have been $8,200"]
    expect tab.texts(css(".won > .ending")) == ["Total $29,100"]
    expect tab.count(css(".bar > [style*='66%']")) == 3 and tab.count(css(".tied")) == 0
  })
}

test "a tie is explained, and the total stops before it" {
  set_time_limit(2m)
  play(() => {
    tab = result_of([paper_of(1, 1, 1, 1), paper_of(1, 2, 1, 1)])
    expect tab.texts(css(".verdict h2, .verdict strong")) == ["Install panels", "$2,400"]
    expect tab.has_text(css(".verdict"), "2 of 3 owners voted.")
    expect tab.is_visible("About $800 per owner, if split evenly")
    expect tab.texts(css("td:nth-child(3)")) == ["2 of 2"]
    expect tab.has_text(
      css(".alert"),
      "At “Which size of system?”, “6.6 kW” and “13.2 kW” had 1 vote each.",
    )
    expect tab.texts(css(".question:has(.tied) h3")) == ["Which size of system?"]
    expect tab.texts(css(".won > .answer strong")) == ["Install panels"]
  })
}

test "if nobody votes, there's no job" {
  play(() => {
    tab = result_of([])
    expect tab.texts(css(".verdict h2, .verdict strong")) == ["Nothing was decided", "$0"]
    expect tab.count(css(".won, .job-sheet")) == 0
  })
}

test "every tab fits a phone" {
  set_time_limit(2m)
  play(() => {
    b = in_voting()
    b.cath.send(b.first_vote(paper_of(1, 2, 1, 1)))
    _ = b.close()
    tab = b.cath.open_tab("/ballots/{b.id}")
    tab.resize(360, 740)
    for name in ["Your vote", "Quote", "People", "Result"] {
      tab.click(name)
      expect not tab.overflows_horizontally(css("html"))
    }
  })
}

test "on a phone, the heading splits none of its answers" {
  set_time_limit(2m)
  play(() => {
    tab = result_of([paper_of(1, 1, 1, 1)])
    tab.resize(390, 800)
    expect tab.texts(css(".verdict h2")) == ["Install panels → 6.6 kW → 10 kWh battery"]
    expect tab.bounding_boxes(css(".verdict h2 span")).map(is_one_line) == [true, true, true]
  })
}

// On a phone, a line of the heading is 29 pixels high.
fn is_one_line(box: BoundingBox) -> Bool { box.height < 40 }
