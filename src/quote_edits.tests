import ../share/quote { Answer }
import ../share/samples { Growths, answer_to, grown, yes_or_no }
import ../share/usual_quote { usual_quote }

test "a question is only added after an answer that leads nowhere yet" {
  var edited = usual_quote()
  expect add(edit edited, answer_to(3, 1), yes_or_no("Backup power?")) == 5
  expect add(edit edited, answer_to(3, 1), yes_or_no("Again?")) fails e
    and e.message == "“Backup power?” is already asked there."
  expect add(edit edited, none, yes_or_no("A second start?")) fails _
  expect add(edit edited, answer_to(3, 9), yes_or_no("Lost?")) fails _
}

test "a quote has a limit" {
  var edited = Quote {}, last = add(edit edited, none, yes_or_no("First?"))
  for _ in 2..=40 {
    last = add(edit edited, answer_to(last, 1), yes_or_no("More?"))
  }

  expect add(edit edited, answer_to(last, 1), yes_or_no("More?")) fails e
    and e.message == "A quote can have at most 40 questions."
}

test "two answers can't read the same" {
  answers = [Answer { id: 1, label: "Yes", price: 1 }, Answer { id: 2, label: "YES", price: 2 }]
  var edited = usual_quote()
  expect reword(edit edited, 3, Wording { text: "Battery?", answers }) fails e
    and e.message.starts_with("Two answers are called")
}

type Way = added | edited | copied

// Offers a question with these two answers. If it's accepted, they're saved as they were typed.
fn add_answers(first: Str, second: Str, way: Way = :added) {
  answers: List<Answer> = [
    Answer { id: 1, label: first, price: 0 },
    Answer { id: 2, label: second, price: 0 },
  ]
  wording = Wording { text: "Battery?", answers }
  var edited = Quote {}
  match way {
    :added => _ = add(edit edited, none, wording)
    :edited => {
      id = add(edit edited, none, yes_or_no("Battery?"))
      reword(edit edited, id, wording)
    }
    :copied => graft(edit edited, none, [Question { id: 7, follows: none, wording }])
  }

  expect edited.questions.map(it => it.wording) == [wording]
}

test "nor can they differ only in what a browser doesn't show" {
  twin = each("No  battery", "No\u{a0}battery", "No bat\u{200b}tery")
  expect add_answers("No battery", twin) fails e and e.message.starts_with("Two answers are called")
}

table Word | text: Str {
  no       | "No"
  battery  | "battery"
  size     | "6.6"
  unit     | "kW"
}

table Gap  | text: Str {
  joined   | ""
  space    | " "
  two      | "  "
  tab      | "\t"
  line     | "\n"
  no_break | "\u{a0}"
}

table Unseen  | text: Str {
  nothing     | ""
  soft_hyphen | "\u{ad}"
  zero_width  | "\u{200b}"
  direction   | "\u{200e}"
  variation   | "\u{fe0f}"
  control     | "\u{1}"
  braille     | "\u{2800}"
}

// A word, and the parts of how it was typed that an owner wouldn't notice.
data Typed { word: Word, is_upper: Bool, inside: Unseen, after: Unseen, gap: Gap }
type Phrase = List<Typed> where 1 <= it.size <= 3

fn spelled(phrase: [Typed]) -> Text {
  phrase
    .map(typed => {
      word = if typed.is_upper { typed.word.text.upper_ascii() } else { Text(typed.word.text) }
      Text("{word[..1]}{typed.inside.text}{word[1..]}{typed.gap.text}{typed.after.text}")
    })
    .join("")
}

test "two answers are refused just if they have the same words" (
  first: Phrase,
  second: Phrase,
  way: Way,
) {
  retyped =
    List.filled_by(first.size, i => Typed { ..second[i % second.size], word: first[i].word })
  expect add_answers(spelled(first), spelled(retyped), way: way) fails _
  if first.map(it => it.word) != second.map(it => it.word) {
    add_answers(spelled(first), spelled(second), way: way)
  }
}

test "no white space or control character tells two answers apart, and any Braille dot does" {
  controls = List.filled_by(0x20, n => n) + List.filled_by(0x21, n => 0x7f + n)
  spaces = List.filled_by(11, n => 0x2000 + n)
    + [0x20, 0xa0, 0x1680, 0x2028, 0x2029, 0x202f, 0x205f, 0x3000]
  for code in controls + spaces + [0x2800] {
    expect add_answers("6.6kW", "6.6{Char(code)}kW") fails _
  }

  for code in 0x2801..=0x28ff { add_answers("6.6kW", "6.6{Char(code)}kW") }
}

test "an answer isn't dropped while a question follows it" {
  answers = [Answer { id: 2, label: "13 kW", price: 1 }, Answer { id: 3, label: "20 kW", price: 2 }]
  var edited = usual_quote()
  expect reword(edit edited, 2, Wording { text: "Size?", answers }) fails e
    and e.message == "“6.6 kW” leads to another question. Remove that question first."
  remove(edit edited, 3)
  reword(edit edited, 2, Wording { text: "Size?", answers })
  expect edited.possible_totals() == [0, 2_402, 17_901, 2_401]
}

test "removing a question removes its branches, and their ids aren't used again" {
  var edited = usual_quote()
  remove(edit edited, 2)
  expect edited.questions.map(it => it.id) == [1]
  expect add(edit edited, answer_to(1, 1), yes_or_no("Another?")) == 5
}

test "a branch can be copied whole, even to the end of itself" {
  var edited = usual_quote()
  graft(edit edited, answer_to(3, 2), usual_quote().branch(answer_to(1, 1)))
  expect edited.questions[4..].map(it => (it.id, it.follows))
    == [(5, answer_to(3, 2)), (6, answer_to(5, 1)), (7, answer_to(5, 2))]
}

type Position = Int where 0 <= it < 8
type Change = add(Position, Bool) | remove(Position) | graft(Position, Position)

test "after any edits, every question can be reached from the first" (changes: List<Change>) {
  var edited = usual_quote()
  for change in changes {
    var next = copy edited
    apply(edit next, change) catch _ { continue }
    edited = next
    expect edited.branch(none).map(it => it.id).sorted() == edited.questions.map(it => it.id)
  }
}

test "removing a question takes just those that are reached through it" (
  growths: Growths,
  pick: u8,
) {
  was = grown(growths)
  removed = was.questions.get(Int(pick) % max(was.questions.size, 1)) else return
  var edited = copy was
  remove(edit edited, removed.id)
  expect edited.questions == was.questions.filter(it => {
    it != removed and was.route_to(it).all(step => step.question != removed)
  })
}

test "a copy of a quote has the same jobs, at the same prices" (growths: Growths) {
  source = grown(growths)
  var copied = Quote {}
  graft(edit copied, none, source.branch(none))
  expect copied.branch(none).map(it => it.wording) == source.branch(none).map(it => it.wording)
  expect copied.possible_totals().sorted() == source.possible_totals().sorted()
}

fn apply(edit edited: Quote, change: Change) {
  match change {
    :add(id, is_yes) =>
      _ = add(edit edited, answer_to(id, if is_yes { 1 } else { 2 }), yes_or_no("More?"))
    :remove(id) => remove(edit edited, id)
    :graft(from, to) => {
      branch = edited.branch(answer_to(from, 1))
      graft(edit edited, answer_to(to, 2), branch)
    }
  }
}
