// A question's note keeps the lines that the electrician wrote, wherever it's shown.
import test_tabs { BrowserTab, css }
import server/scenarios
import ../share/quote { Quote, Wording }
import ../share/samples { answer_to, chain_of, paper_with, yes_or_no }
import ./banksia { Banksia, drafting, voting_on }
import ./main { play }
import ./quotes

with scenarios, test_tabs

// A question with a note of one line, to measure another note by.
fn yardstick() -> Wording { Wording { ..yes_or_no("Battery?"), note: "One line" } }

// Has Eli type `note` for the first question.
fn drafted_with(note: Str) -> Banksia {
  b = drafting()
  b.eli.send(Server.quotes.add_question(b.id, none, yes_or_no("Panels?")))
  b.eli.send(Server.quotes.add_question(b.id, answer_to(1, 1), yardstick()))
  tab = b.eli.open_tab("/ballots/{b.id}/quote")
  tab.click("Edit Panels?")
  tab.paste("Note for the owners (optional)", note)
  tab.click("Save the question")
  expect b.quote().questions[0].wording.note == note
  b
}

// How many lines high the note is.
fn height(tab: BrowserTab, note: Str, within: Str = "main") -> Int {
  whole = tab.bounding_box(css("{within} p", text: note.words().list().join(" ")))
  line = tab.bounding_box(css("{within} p", text: "One line"))
  (whole.height / line.height).round().to_int() else panic("a line has a height")
}

// The same in print, on a wide screen and on a phone.
fn heights(tab: BrowserTab, note: Str, within: Str = "main") -> List<Int> {
  [(718, true), (1280, false), (390, false)].map(((width, is_printing)) => {
    tab.resize(width, 800)
    tab.set_printing(is_printing)
    expect not tab.overflows_horizontally(css("{within} p"))
    if not is_printing { expect not tab.overflows_horizontally(css("html")) }
    height(tab, note, within: within)
  })
}

// Takes a note through a vote that ties, and measures it wherever it's shown.
fn heights_everywhere(note: Str) -> List<Int> {
  b = drafted_with(note)
  address = "/ballots/{b.id}"
  var found = heights(b.eli.open_tab("{address}/quote"), note)

  b.send_quote()
  opening = b.cath.open_tab(address)
  opening.click(css("button", text: "Open voting"))
  found += heights(opening, note, within: "dialog")

  b.cath.send(b.opening())
  found += heights(b.ann.open_tab("{address}/vote"), note)
  found += heights(b.ann.open_tab("{address}/quote"), note)

  _ = b.close()
  found += heights(b.ann.open_tab(address), note)
  runoff = b.cath.open_tab(address)
  runoff.click("Hold a runoff")
  found + heights(runoff, note, within: "dialog")
}

test "a note of four lines and a gap is five lines high, wherever it's shown or printed" {
  set_time_limit(2m)
  play(() => {
    note = "Panels: 15\n440 W each\n\nWarranty in years: 10\n2 site visits"
    expect heights_everywhere(note) == List.filled(18, 5)
  })
}

test "the longest note wraps, even with no spaces" {
  set_time_limit(2m)
  play(() => {
    expect heights_everywhere("W".repeat(400)).all(lines => lines > 1)
  })
}

// Each of these fits on a line.
table Line | text: Str {
  blank    | ""
  spaces   | "  "
  figure   | "15"
  words    | "440 W each"
  indented | "  - 2 site visits"
}

type Lines = List<Line> where it.size <= 12

test "on each of an owner's tabs, a note has as many lines as were written" (lines: Lines) {
  set_time_limit(2m)
  note = (lines.map(it => Text(it.text)) + ["The end"]).join("\n")
  play(() => {
    b = voting_on(chain_of([Wording { ..yes_or_no("Panels?"), note }, yardstick()]))
    _ = b.decide([copy b.ann], [paper_with([(1, 1), (2, 1)])])
    tab = b.ann.open_tab("/ballots/{b.id}")
    for name in ["Your vote", "Quote", "Result"] {
      tab.click(name)
      expect height(tab, note) == lines.size + 1
    }
  })
}
