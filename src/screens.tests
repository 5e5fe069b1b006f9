// What scenes share for working the page and reading it.
import test_tabs { BrowserTab, css }

// ## A paper

pub fn radio(question: Int, answer: Int) -> Text {
  css("#question-{question} input[value='{answer}']")
}

pub fn choose(tab: BrowserTab, question: Int, answer: Int) { tab.click(radio(question, answer)) }

// The answers are to the questions whose ids count up from 1.
pub fn choose_all(tab: BrowserTab, answers: [Int]) {
  for i, answer in answers { choose(tab, i + 1, answer) }
}

// ## A result

// What a tied result says of the whole jobs that could follow.
pub fn unfinished(range: Str) -> List<Text> {
  ["This isn't a whole job yet. With one of the tied answers, the whole job would cost {range}."]
}

// ## Printing

// What a margin of 1 cm leaves of an A4 sheet, in pixels.
pub const sheet_width = 718
pub const sheet_height = 1046

pub fn print_on_a4(tab: BrowserTab) {
  tab.resize(sheet_width, sheet_height)
  tab.set_printing(true)
}
