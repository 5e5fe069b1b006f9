// What's printed of a quote or a result. A tab isn't split into sheets, so test/printed_result.py
// checks the page breaks.
import test_tabs { BrowserTab, css }
import server/scenarios
import ../share/ballot { Building }
import ../share/money { Price, dollars }
import ../share/quote { Answer, Choice, Question, Quote, Wording }
import ../share/samples { answer_to, chain_of, runoff_paper, yes_or_no }
import ../share/usual_quote { usual_quote }
import ./banksia { drafting, email_of, tied, voting_on }
import ./main { play }
import ./screens { print_on_a4, sheet_width }

with scenarios, test_tabs

// Everything that has a question, an answer or a figure in it.
const parts = ".verdict, td, .job-total, .question, .answer > *, .ending-total"

fn check_nothing_is_cut(tab: BrowserTab) {
  expect not tab.overflows_horizontally(css("html, .tree, {parts}"))
  for part in tab.bounding_boxes(css(parts)) {
    expect 0.0 <= part.x and part.x + part.width <= F64(sheet_width)
  }
}

fn long_branch(count: Int, price: Price) -> Quote {
  chain_of(List.filled_by(count, i => yes_or_no("Add extra {i + 1}?", price: price)))
}

test "a long branch prints every price, count and total" {
  set_time_limit(2m)
  (count, price, total, last_no): (Int, Price, Text, Text) = each(
    (12, 1_250, "$15,000", "Would have been $13,750"),
    (40, 1_000_000, "$40,000,000", "Would have been $39,000,000"),
  )

  play(() => {
    b = voting_on(long_branch(count, price))
    tab = b.result_for(b.cath, List.filled(3, b.first_answers()))
    print_on_a4(tab)
    check_nothing_is_cut(tab)
    expect tab.texts(css(".verdict strong, .job-total span:last-child")) == [total, total]
    expect tab.texts(css(".won > .answer")) == List.filled(count, "Yes +{dollars(price)} 3 votes")
    expect tab.texts(css("li:not(.won) > .answer")) == List.filled(count, "No +$0 0 votes")
    declined = as_laid_out(tab, "li:not(.won) > .ending")
    expect declined == List.filled_by(count, i => "Would have been {dollars(price * i)}")
    expect declined.last() == last_no
  })
}

// The texts of these, from the top of the sheet down, and then from left to right.
fn as_laid_out(tab: BrowserTab, selector: Str) -> List<Text> {
  (texts, boxes) = (tab.texts(css(selector)), tab.bounding_boxes(css(selector)))
  List
    .filled_by(texts.size, i => i)
    .sorted_by(i => (boxes[i].y.to_int_clamped(0, 100_000), boxes[i].x.to_int_clamped(0, 100_000)))
    .map(i => texts[i])
}

test "in print, each question has its answers below it, and says which answer it follows" {
  set_time_limit(2m)
  play(() => {
    b = voting_on(usual_quote())
    tab = b.result_for(b.cath, List.filled(3, b.first_answers()))
    expect tab.texts(css(".place, .onward")).is_empty()
    print_on_a4(tab)
    expect as_laid_out(tab, ".question, .answer, .onward, .ending") == [
      "Question 1 Should we install solar panels?",
      "Install panels +$2,400 Roof access, switchboard work and the grid application 3 votes",
      "Leads to question 2",
      "No panels +$0 0 votes",
      "Would have been $0",
      "Question 2, after “Install panels” at question 1 Which size of system? Prices are after the federal STC discount.",
      "6.6 kW +$5,800 15 panels, for the common areas 3 votes",
      "Leads to question 3",
      "13.2 kW +$11,200 30 panels, shared by every lot 0 votes",
      "Leads to question 4",
      "Question 3, after “6.6 kW” at question 2 Should this system get a battery?",
      "10 kWh battery +$8,900 Saves the day's sun for the evening 3 votes",
      "Total $17,100",
      "No battery +$0 0 votes",
      "Would have been $8,200",
      "Question 4, after “13.2 kW” at question 2 Should this system get a battery?",
      "20 kWh battery +$15,500 Saves the day's sun for the evening 3 votes",
      "Would have been $29,100",
      "No battery +$0 0 votes",
      "Would have been $13,600",
    ]
  })
}

test "in a runoff's, what's settled has its own round's count, and what's out has none" {
  set_time_limit(2m)
  play(() => {
    b = tied().hold_runoff()
    tab = b.result_for(b.cath, List.filled(3, runoff_paper(1, 1, 1)))
    print_on_a4(tab)
    expect tab.texts(css(".verdict strong")) == ["$17,100"]
    expect as_laid_out(tab, ".answer, .onward, .ending")[..6] == [
      "Install panels +$2,400 Roof access, switchboard work and the grid application Settled: 2 of 2 in round 1",
      "Leads to question 2",
      "No panels +$0 Out",
      "Would have been $0",
      "6.6 kW +$5,800 15 panels, for the common areas 3 votes",
      "Leads to question 3",
    ]
  })
}

type QuestionCount = Int where 1 <= it <= 40
type AnswerCount = Int where 2 <= it <= 8
type Length = Int where 1 <= it <= 400

// The tree is one long branch, apart from where `forks` moves a question to an earlier answer.
// Each text is one word, of `length` or else as long as it may be.
data Shape {
  questions: QuestionCount,
  answers: AnswerCount,
  forks: List<u8>,
  length: Length,
  price: Price,
}

fn Shape.quote(self) -> Quote {
  word = "W".repeat(@length)
  answers = List.filled_by(@answers, id => {
    Answer { id, label: "{id}{word.first_bytes(79)}", detail: word, price: @price }
  })

  wording = Wording { text: word.first_bytes(160), note: word, answers }
  var questions = List<Question>(), free: List<Choice?> = [none]
  for id in 0..@questions {
    follows = free.remove(Int(@forks.get(id) else 0) % free.size)
    questions.push(Question { id, follows, wording })
    free = answers.map(it => some(answer_to(id, it.id))) + free
  }

  Quote { questions, next_id: @questions }
}

fn check_prints_whole(shape: Shape) {
  b = drafting()
  word = "W".repeat(shape.length)
  b.rename(Building { name: word.first_bytes(100), address: word.first_bytes(200) })
  b.appoint(word.first_bytes(100), email_of("eli"))
  b.open_on(shape.quote())

  tab = b.result_for(b.cath, List.filled(3, b.first_answers()))
  figures = css(".verdict, .job-total, .question :is(h3, .note), .answer, .ending-total")
  on_screen = tab.texts(figures)
  print_on_a4(tab)
  expect tab.texts(figures) == on_screen
  check_nothing_is_cut(tab)
}

test "a result of any shape prints all that its screen has, inside the margins" (shape: Shape) {
  set_time_limit(2m)
  play(() => check_prints_whole(shape))
}

test "so does the largest" {
  set_time_limit(2m)
  largest = Shape { questions: 40, answers: 8, forks: [], length: 400, price: 999_999.99 }
  play(() => check_prints_whole(largest))
}

fn check_dialog(tab: BrowserTab, button: Str) {
  tab.click(css("button", text: button))
  print_on_a4(tab)
  check_nothing_is_cut(tab)
  tab.set_printing(false)
  tab.click("Not yet")
}

test "a long branch also prints whole from the Quote tab, and from both dialogs" {
  set_time_limit(2m)
  play(() => {
    b = drafting()
    b.write(long_branch(12, 1_000_000))
    b.send_quote()
    tab = b.cath.open_tab("/ballots/{b.id}")
    check_dialog(tab, "Open voting")
    b.cath.send(b.opening())
    _ = b.close()
    tab.reload()
    check_dialog(tab, "Hold a runoff")
    tab.click("Quote")
    print_on_a4(tab)
    check_nothing_is_cut(tab)
  })
}
