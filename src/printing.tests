// What's printed of a quote or a result. A tab isn't split into sheets, so test/printed_result.py
// checks the page breaks.
import test_tabs { BrowserTab, css }
import server/scenarios
import ../share/money { Price, dollars }
import ../share/quote { Choice, Question, Quote, answer_to, yes_or_no }
import ./banksia { Banksia, voting_on }
import ./main { play }

with scenarios, test_tabs

// What a margin of 1 cm leaves of an A4 sheet, in pixels.
pub const sheet_width = 718
pub const sheet_height = 1046

pub fn print_on_a4(tab: BrowserTab) {
  tab.resize(sheet_width, sheet_height)
  tab.set_printing(true)
}

// Everything that has a question, an answer or a figure in it.
const parts = ".verdict, td, .job-total, .question, .answer, .answer-text, .ending-total"

fn check_nothing_is_cut(tab: BrowserTab) {
  expect not tab.overflows_horizontally(css("html, .tree, {parts}"))
  for part in tab.bounding_boxes(css(parts)) {
    expect 0.0 <= part.x and part.x + part.width <= F64(sheet_width)
  }
}

// Each question follows the last one's "Yes".
fn extras(count: Int, price: Price) -> Quote {
  questions = List.filled_by(count, i => {
    follows: Choice? = if i == 0 { none } else { answer_to(i, 1) }
    Question { id: i + 1, follows, wording: yes_or_no("Add extra {i + 1}?", price: price) }
  })

  Quote { questions, next_id: count + 1 }
}

// Has all three owners choose every first answer, and opens the chair's result.
fn Banksia.agreed_result(self) -> BrowserTab {
  paper = Map.of(@quote().questions, it => (it.id, it.wording.answers[0].id))
  _ = @decide([copy @cath, copy @ann, copy @bo], List.filled(3, paper))
  @cath.open_tab("/ballots/{@id}")
}

test "a long branch prints every price, count and total" {
  set_time_limit(2m)
  (count, price, total, last_no): (Int, Price, Text, Text) = each(
    (12, 1_250, "$15,000", "Would have been $13,750"),
    (40, 1_000_000, "$40,000,000", "Would have been $39,000,000"),
  )

  play(() => {
    tab = voting_on(extras(count, price)).agreed_result()
    print_on_a4(tab)
    check_nothing_is_cut(tab)
    expect tab.texts(css(".verdict strong, .job-total span:last-child")) == [total, total]
    expect tab.texts(css(".won > .answer")) == List.filled(count, "Yes +{dollars(price)} 3 votes")
    expect tab.texts(css("li:not(.won) > .answer")) == List.filled(count, "No +$0 0 votes")

    // The deepest answer comes first in the markup.
    declined = tab.texts(css("li:not(.won) > .ending")).reversed()
    expect declined == List.filled_by(count, i => "Would have been {dollars(price * i)}")
    expect declined.last() == last_no
  })
}
