// What each person is told to do next, and the chair's buttons.
import calls { Edit }
import test_tabs { css }
import server/scenarios { becomes_true }
import ../share/money { dollars }
import ../share/samples { Growths, answer_to, grown, paper_of }
import ../share/usual_quote { usual_quote }
import ./banksia { Banksia, drafting, in_voting, quoted }
import ./main { play }
import ./quotes
import ./voting

with scenarios, test_tabs

// What the list of buildings says to Cath, Eli and Ann.
fn next_steps(b: Banksia) -> List<Text> {
  [copy b.cath, copy b.eli, copy b.ann].flat_map(it => it.open_tab("/").texts(css(".next-step")))
}

test "the list of buildings tells each person what's next for them" {
  play(() => {
    b = drafting()
    expect b.cath.open_tab("/").is_visible("You're the chair and an owner")
    expect next_steps(b) == ["Get ready to vote", "Write the quote", "See where it's up to"]
    b.send_usual_quote()
    expect next_steps(b) == ["Read the quote and open voting", "Read the quote", "Read the quote"]
    b.cath.send(b.opening())
    b.cath.send(b.first_vote(paper_of(1, 1, 1, 1)))
    expect next_steps(b) == ["1 of 3 voted", "1 of 3 voted", "Vote now"]
    _ = b.close()
    expect next_steps(b) == ["See the result", "See the result", "See the result"]
  })
}

test "the chair opens voting, and an owner's screen follows" {
  play(() => {
    b = quoted()
    (cath, ann) = (b.cath.open_tab("/ballots/{b.id}"), b.ann.open_tab("/ballots/{b.id}"))
    expect cath.texts(css(".done h3"))
      == ["Choose an electrician", "List the owners", "Get the quote"]
    expect ann.count(css(".checklist button")) == 0
    cath.click(css("button", text: "Open voting"))
    expect cath.is_visible(
      "3 owners will be emailed, and will vote on 4 questions, with totals of $0 to $29,100."
    )
    cath.type("Ask them to vote by (optional)", "2027-02-14")
    cath.click("Lock it and open")
    expect cath.is_visible("That date has passed.")
    cath.type("Ask them to vote by (optional)", "2027-03-14")
    cath.click("Lock it and open")
    expect becomes_true(5s, () => ann.is_visible("Vote now"))
    expect ann.has_text(css("main"), "votes by 14 March 2027.")
  })
}

test "a price that's raised after the chair has read the quote is shown before it's locked" {
  play(() => {
    b = quoted()
    tab = b.cath.open_tab("/ballots/{b.id}/quote")
    tab.click("Overview")

    // This leaves the cheapest and the dearest jobs as they were.
    was = b.quote().questions[2].wording
    var dearer = copy was
    dearer.answers[0].price = 19_000
    b.eli.send(Server.quotes.take_back(b.id))
    scenarios.wait(5s)
    _ = b.eli.send(Server.quotes.edit_question(b.id, 3, Edit.of(was, dearer)))
    b.send_quote()
    scenarios.wait(5s)

    tab.click(css("button", text: "Open voting"))
    expect tab.has_text(css("dialog"), "+$19,000")
  })
}

test "a quote that changes while the chair is being asked isn't locked by their next press" {
  play(() => {
    b = quoted()
    tab = b.cath.open_tab("/ballots/{b.id}")
    tab.click(css("button", text: "Open voting"))
    tab.hide()  // So the page hears of the new quote, but not that the old one was taken back.
    b.eli.send(Server.quotes.take_back(b.id))
    b.eli.send(Server.quotes.copy_question(b.id, 4, answer_to(3, 1)))
    b.send_quote()
    tab.show()
    scenarios.wait(5s)
    expect tab.count(css("dialog .question")) == 5
    tab.click("Lock it and open")
    expect tab.is_visible("Quote is in")
    scenarios.wait(1s)
    tab.click("Lock it and open")
    expect tab.is_visible("Voting is open")
  })
}

test "the chair is shown everything that opening will lock" (growths: Growths) {
  set_time_limit(2m)
  play(() => {
    b = drafting()
    b.write(if growths.is_empty() { usual_quote() } else { grown(growths) })
    b.send_quote()
    tab = b.cath.open_tab("/ballots/{b.id}")
    tab.click(css("button", text: "Open voting"))

    // A field that's added to a Proposal has to be listed here, and so to be shown.
    voting.Proposal { electrician, owners, quote } =
      b.cath.send(Server.voting.proposal(b.id)) else never
    for text in [electrician?.name else never, electrician?.email else never] {
      expect tab.has_text(css("dialog"), text)
    }

    expect tab.texts(css("dialog .locked-owners li"))
      == owners.map(it => "{it.name}, {it.lot}, {it.email}")
    expect tab.texts(css("dialog .question h3")) == quote.branch(none).map(it => it.wording.text)
    answers = quote.questions.flat_map(it => it.wording.answers)
    expect tab.texts(css("dialog .answer-text")).sorted()
      == answers.map(it => Text("{it.label} +{dollars(it.price)} {it.detail}".trim())).sorted()
  })
}

test "the chair watches the votes come in, and is told who's missing before closing" {
  set_time_limit(2m)
  play(() => {
    b = in_voting()
    tab = b.cath.open_tab("/ballots/{b.id}")
    b.ann.send(b.first_vote(paper_of(1, 1, 1, 1)))
    expect becomes_true(5s, () => tab.is_visible("1 of 3 owners voted so far"))
    expect tab.count(css(".lit")) == 1
      and not b.ann.open_tab("/ballots/{b.id}").is_visible("Close voting")
    tab.click("Close voting")
    expect tab.has_text(css("dialog"), "2 owners haven't voted.")
    tab.click("Close and count")
    expect tab.is_visible("Voting has closed")
  })
}

test "once everyone has voted, the chair has nobody to remind, and is told so before closing" {
  play(() => {
    b = in_voting()
    for owner in [copy b.cath, copy b.ann, copy b.bo] {
      owner.send(b.first_vote(b.first_answers()))
    }

    tab = b.cath.open_tab("/ballots/{b.id}")
    expect tab.is_visible("Close voting") and tab.is_visible("See who has voted")
    expect not tab.is_visible("Remind the rest")
    tab.click("Close voting")
    expect tab.is_visible("Close voting?")
    expect tab.is_visible(
      "Everyone has voted. Everyone will see the result, and voting can't be reopened."
    )
  })
}
