// What the page shows of a runoff, against figures that were worked out by hand.
import test_tabs { css }
import server/scenarios
import ../share/outcome { runoff_paper }
import ../share/runoff { first_paper }
import ./banksia { five_owners_voted }
import ./main { play }
import ./vote_screen { choose }
import ./voting

with scenarios, test_tabs

test "a runoff is marked on its page and in the list, and nobody has voted in it" {
  set_time_limit(2m)
  play(() => {
    (b, _) = five_owners_voted()
    _ = b.hold_runoff()
    tab = b.ann.open_tab("/")
    expect tab.texts(css(".buildings li:has(.runoff) h2")) == ["Banksia Court, round 2"]
    tab.click("Banksia Court, round 2")
    expect tab.texts(css(".ballot-heading .badge")) == ["Runoff", "Voting is open"]
    expect tab.is_visible("0 of 5 owners voted so far")
    expect tab.has_text(css(".waiting"), "you must vote again")
    tab.click("See the result of round 1")
    expect tab.texts(css(".ballot-heading .badge")) == ["Voting has closed"]
  })
}

test "its paper shows what's settled, asks the rest, and has the settled prices in every total" {
  set_time_limit(2m)
  play(() => {
    (b, owners) = five_owners_voted()
    (second, gus) = (b.hold_runoff(), owners[4])
    tab = gus.open_tab("/ballots/{second.id}/vote")
    expect tab.count(css("input:checked")) == 0
      and tab.has_text(css(".your-way"), "0 of 3 answered")
    expect tab.texts(css(".settled-steps :is(h3, strong, .added-price)"))
      == ["Settled", "Install panels", "+$2,400"]
    expect tab.texts(css(".option strong"))
      == ["6.6 kW", "13.2 kW", "10 kWh battery", "No battery", "20 kWh battery", "No battery"]
    expect tab.texts(css(".option-words > small")) == [
      "$8,200 so far", "Whole job: $8,200 to $17,100", "$13,600 so far",
      "Whole job: $13,600 to $29,100", "$17,100 in total", "$8,200 in total", "$29,100 in total",
      "$13,600 in total",
    ]
    expect tab.texts(css("legend b")) == ["6.6 kW", "13.2 kW"]
    expect tab.texts(css(".your-way :is(dt, dd)"))
      == ["Install panels", "$2,400", "So far", "$2,400"]

    for (question, answer) in [(2, 2), (3, 2), (4, 1)] { choose(tab, question, answer) }
    expect tab.texts(css(".your-way dd")) == ["$2,400", "$11,200", "$15,500", "$29,100"]
    tab.click("Send my vote")
    expect gus.send(Server.voting.my_paper(second.id)) == runoff_paper(2, 2, 1)

    _ = second.close()
    tab.visit("/ballots/{second.id}/vote")
    expect tab.count(css(".settled-steps")) == 1 and tab.count(css("fieldset:disabled")) == 3
    expect tab.texts(css(".your-way .sum dd")) == ["$29,100"]
  })
}

test "a runoff of the first question has nothing settled, and asks everything" {
  set_time_limit(2m)
  panels: List<Int> = each([], [1, 1, 2, 2])
  play(() => {
    (b, _) = five_owners_voted(panels.map(it => first_paper(it, 1)))
    tab = b.ann.open_tab("/ballots/{b.hold_runoff().id}/vote")
    expect tab.count(css(".settled-steps")) == 0 and tab.count(css("fieldset")) == 5
    expect tab.texts(css("#question-2 .option strong")) == ["6.6 kW", "13.2 kW", "3 kW"]
  })
}
