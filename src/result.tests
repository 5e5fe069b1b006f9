// What the result shows, against figures that were worked out by hand.
import test_tabs { BoundingBox, css }
import server/scenarios
import ../share/samples { chain_of, free_upgrade, label_or_no, paper_of, paper_with, yes_or_no }
import ./banksia { drafting, in_voting, voting_on }
import ./main { play }
import ./screens { unfinished }

with scenarios, test_tabs

test "the result has the job, its total and every count, and an opponent decides the size" {
  set_time_limit(2m)
  play(() => {
    b = in_voting()
    tab = b.result_for(b.eli, [paper_of(1, 1, 1, 2), paper_of(1, 2, 1, 1), paper_of(2, 2, 1, 1)])
    expect tab.texts(css(".verdict h2")) == ["Install panels → 13.2 kW → 20 kWh battery"]
    expect tab.texts(css(".verdict strong")) == ["$29,100"]
    expect tab.is_visible("About $9,700 per owner, if split evenly")
    expect tab.texts(css("td:nth-child(3)")) == ["2 of 3", "2 of 3", "2 of 3"]
    expect tab.texts(css("td:nth-child(4), .job-total span:last-child"))
      == ["$2,400", "$11,200", "$15,500", "$29,100"]
    expect tab.texts(css(".vote-count"))
      == ["2 votes", "1 vote", "3 votes", "0 votes", "2 votes", "2 votes", "1 vote", "1 vote"]
    expect tab.texts(css(".won > .answer strong"))
      == ["Install panels", "13.2 kW", "20 kWh battery"]
    expect tab.texts(css(".passed-by .ending"))
      == ["Would have been $17,100", "Would have been $8,200"]
    expect tab.texts(css(".won > .ending")) == ["Total $29,100"]
    expect tab.count(css(".bar > [style*='66%']")) == 3 and tab.count(css(".tied")) == 0
    expect tab.texts(css(".job-sheet h2, .job-total span:first-child")) == ["The job", "Total"]
    expect tab.count(css(".tie-notice")) == 0
  })
}

test "a job that costs nothing has no share per owner" {
  set_time_limit(2m)
  play(() => {
    b = in_voting()
    tab = b.result_for(b.ann, List.filled(2, paper_of(2, 1, 1, 1)))
    expect tab.texts(css(".verdict :is(.kicker, h2, strong)"))
      == ["The owners have decided", "No panels", "Total, including GST", "$0"]
    expect not tab.screen().contains("per owner")
  })
}

test "nor has a lone owner's job" {
  set_time_limit(2m)
  play(() => {
    b = drafting()
    b.open_among([("Unit 2", "Ann", "ann")])
    _ = b.decide([copy b.ann], [b.first_answers()])
    tab = b.ann.open_tab("/ballots/{b.id}")
    expect tab.has_text(css(".verdict"), "1 of 1 owner voted.")
    expect tab.texts(css(".verdict strong")) == ["$17,100"]
    expect not tab.screen().contains("per owner")
  })
}

test "cents are shown only where there are some, and half a dollar of a share rounds up" {
  set_time_limit(2m)
  panels = yes_or_no("Install panels?", price: 1_000.50)
  battery = yes_or_no("Add a battery?", price: 9_000.50)
  play(() => {
    b = drafting()
    b.open_among([("Unit 2", "Ann", "ann"), ("Unit 3", "Bo", "bo")], quote: chain_of([
      panels,
      battery,
    ]))
    _ = b.decide([copy b.ann, copy b.bo], List.filled(2, b.first_answers()))
    tab = b.ann.open_tab("/ballots/{b.id}")
    expect tab.texts(css("td:nth-child(4), .job-total span:last-child"))
      == ["$1,000.50", "$9,000.50", "$10,001"]
    expect tab.is_visible("About $5,001 per owner, if split evenly")
    expect tab.texts(css(".branch .branch .ending"))
      == ["Total $10,001", "Would have been $1,000.50"]
  })
}

test "a tie is explained, and the total stops before it" {
  set_time_limit(2m)
  play(() => {
    b = in_voting()
    tab = b.result_for(b.eli, [paper_of(1, 1, 1, 1), paper_of(1, 2, 1, 1)])
    expect tab.texts(css(".verdict h2, .verdict strong")) == ["Install panels", "$2,400"]
    expect tab.has_text(css(".verdict"), "2 of 3 owners voted.")
    expect tab.is_visible("About $800 per owner, if split evenly")
    expect tab.texts(css("td:nth-child(3)")) == ["2 of 2"]
    expect tab.has_text(
      css(".alert"),
      "At “Which size of system?”, “6.6 kW” and “13.2 kW” had 1 vote each.",
    )
    expect tab.texts(css(".question:has(.tied) h3")) == ["Which size of system?"]
    expect tab.texts(css(".won > .answer strong")) == ["Install panels"]
  })
}

test "a tied result is what's agreed so far, and has the range of the jobs that could follow" {
  set_time_limit(2m)
  (other_paper, agreed, range) = each(
    (paper_of(1, 2, 1, 1), "$2,400", "$8,200 to $29,100"),
    (paper_of(1, 1, 2, 1), "$8,200", "$8,200 to $17,100"),
  )

  play(() => {
    b = in_voting()
    tab = b.result_for(b.eli, [paper_of(1, 1, 1, 1), copy other_paper])
    expect tab.texts(css(".job-sheet h2, .job-total span"))
      == ["Agreed so far", "Agreed so far", agreed]
    expect tab.name_of(css("table")) == "Agreed so far"
    expect tab.texts(css(".unfinished")) == unfinished(range)
  })
}

test "tied jobs that cost the same are shown as one figure" {
  set_time_limit(2m)
  play(() => {
    b = voting_on(free_upgrade())
    tab = b.result_for(b.ann, [1, 2].map(answer => paper_with([(1, 1), (2, answer)])))
    expect tab.texts(css(".unfinished")) == unfinished("$2,400")
  })
}

test "if nobody votes, there's no job" {
  play(() => {
    b = in_voting()
    tab = b.result_for(b.eli, [])
    expect tab.texts(css(".verdict h2, .verdict strong")) == ["Nothing was decided", "$0"]
    expect tab.count(css(".won, .job-sheet")) == 0
    expect tab.has_text(
      css(".alert"),
      "“Install panels” and “No panels” are tied, since nobody voted.",
    )
    expect tab.texts(css(".unfinished")) == unfinished("$0 to $29,100")
  })
}

test "the chair is asked about a tie only if there is one" {
  set_time_limit(2m)
  (sizes, question): (List<Int>, Text) = each(
    ([1, 1], "Need to vote on new prices?"),
    ([1, 2], "Need to settle a tie, or vote on new prices?"),
    ([], "Need to settle a tie, or vote on new prices?"),
  )

  play(() => {
    b = in_voting()
    tab = b.result_for(b.cath, sizes.map(size => paper_of(1, size, 1, 1)))
    expect tab.texts(css(".next-round p")) == [question]
  })
}

test "every tab fits a phone" {
  set_time_limit(2m)
  play(() => {
    b = in_voting()
    tab = b.result_for(b.cath, [paper_of(1, 2, 1, 1)])
    tab.resize(360, 740)
    for name in ["Your vote", "Quote", "People", "Result"] {
      tab.click(name)
      expect not tab.overflows_horizontally(css("html"))
    }
  })
}

test "on a phone, the heading splits none of its answers" {
  set_time_limit(2m)
  play(() => {
    b = in_voting()
    tab = b.result_for(b.eli, [paper_of(1, 1, 1, 1)])
    tab.resize(390, 800)
    expect tab.texts(css(".verdict h2")) == ["Install panels → 6.6 kW → 10 kWh battery"]
    expect tab.bounding_boxes(css(".verdict h2 span")).map(is_one_line) == [true, true, true]
  })
}

// On a phone, a line of the heading is 29 pixels high.
fn is_one_line(box: BoundingBox) -> Bool { box.height < 40 }

const longest_answer =
  "A 13.2 kW system of 30 panels on the north roof, with a 10 kW inverter by Unit 1"

test "the heading breaks inside an answer only if it's too long for a line" (x: u8, y: u8, z: u8) {
  set_time_limit(2m)
  play(() => {
    sizes = [14, 9, 1 + Int(x) % 25, 1 + Int(y) % 80, 1 + Int(z) % 25]
    b = voting_on(chain_of(sizes.map(size => label_or_no(longest_answer.first_bytes(size)))))
    tab = b.result_for(b.ann, List.filled(3, b.first_answers()))
    for width in 320..=440 by 20 {
      tab.resize(width, 800)
      line = tab.bounding_box(css(".verdict h2"))
      for answer in tab.bounding_boxes(css(".verdict h2 span")) {
        expect is_one_line(answer) or (answer.x, answer.width) == (line.x, line.width)
      }

      expect not tab.overflows_horizontally(css("html"))
    }
  })
}

test "an answer of the longest length wraps, and no tab scrolls sideways" {
  set_time_limit(2m)
  label = each(Text(longest_answer), "W".repeat(80))
  expect label.char_count() == 80
  play(() => {
    b = voting_on(chain_of([label_or_no(label), label_or_no("6.6 kW")]))
    tab = b.result_for(b.ann, List.filled(3, b.first_answers()))
    tab.resize(390, 800)
    expect tab.bounding_boxes(css(".verdict h2 span")).map(is_one_line) == [false, true]
    for name in ["Your vote", "Quote", "Result"] {
      tab.click(name)
      expect not tab.overflows_horizontally(css("html"))
    }
  })
}

test "it also wraps where it's named as tied, or as one that an owner didn't pick" {
  set_time_limit(2m)
  play(() => {
    b = voting_on(chain_of([label_or_no("W".repeat(80)), label_or_no("6.6 kW")]))
    tab = b.result_for(b.ann, [1, 2].map(answer => paper_with([(1, answer), (2, answer)])))
    tab.resize(390, 800)
    for name in ["Result", "Your vote"] {
      tab.click(name)
      expect not tab.overflows_horizontally(css("html"))
    }
  })
}
