// The changes that an electrician can make to a quote. Each leaves it a tree, or is refused.
import calls
import unicode
import ../share/quote { Choice, Question, Quote, Wording, max_questions }

// Adds a question after an answer, or as the first if `follows` is none. Returns its id.
pub fn add(edit quote: Quote, follows: Choice?, wording: Wording) -> Int {
  claim if succeeds {
    quote.questions == (old quote).questions + [Question { id: result, follows, wording }]
  }

  check_is_free(quote, follows)
  check_labels(wording)
  if quote.questions.size >= max_questions {
    fail calls.invalid("A quote can have at most {max_questions} questions.")
  }

  id = quote.next_id
  quote = Quote {
    questions: quote.questions + [Question { id, follows, wording }],
    next_id: id + 1,
  }

  id
}

pub fn reword(edit quote: Quote, id: Int, wording: Wording) {
  // That question says just what was sent, and no other price changes.
  claim if succeeds {
    quote.question(id)?.wording == wording
      and quote.questions.size == (old quote).questions.size
      and every i, earlier in (old quote).questions {
        quote.questions[i]
          == if earlier.id == id { Question { ..earlier, wording } } else { earlier }
      }
  }

  was = find(quote, id)
  check_labels(wording)
  for answer in was.wording.answers {
    is_dropped = wording.answers.all(kept => kept.id != answer.id)
    if is_dropped and quote.after(was.choice(answer)) is not none {
      fail calls.invalid("“{answer.label}” leads to another question. Remove that question first.")
    }
  }

  questions = quote.questions.map(it => if it.id == id { Question { ..it, wording } } else { it })
  quote = Quote { ..quote, questions }
}

// Removes a question, and all that hang from it.
pub fn remove(edit quote: Quote, id: Int) {
  gone = branch_from(quote, id).map(it => it.id)

  // allow(slow-guard): a quote has at most 40 questions.
  quote = Quote { ..quote, questions: quote.questions.filter(it => not gone.has(it.id)) }
}

// Adds copies of the questions in `branch`, which is from `Quote.branch`, after `follows`.
pub fn graft(edit quote: Quote, follows: Choice?, branch: [Question]) {
  var new_ids = Map<Int, Int>()
  for original in branch {
    place = if original.follows is some(choice) and new_ids.get(choice.question) is some(parent) {
      some(Choice { ..choice, question: parent })
    } else {
      follows
    }

    new_ids[original.id] = add(edit quote, place, original.wording)
  }
}

pub fn find(quote: Quote, id: Int) -> Question {
  quote.question(id) else fail calls.invalid("That question has been removed.")
}

// Returns a question, and all that hang from it.
pub fn branch_from(quote: Quote, id: Int) -> List<Question> {
  quote.branch(find(quote, id).follows)
}

fn check_is_free(quote: Quote, follows: Choice?) {
  if follows is some(choice) and quote.step_of(choice) is none {
    fail calls.invalid("The answer that this would follow has been removed.")
  }

  if quote.after(follows) is some(other) {
    fail calls.invalid("“{other.wording.text}” is already asked there.")
  }
}

// Two answers that read the same would split the owners who want the same thing. This isn't a rule
// of the type, since a quote that's already saved may have such a pair.
fn check_labels(wording: Wording) {
  names = wording.answers.map(answer => as_it_reads(answer.label))
  for i, name in names {
    if names[..i].has(name) {
      fail calls.invalid("Two answers are called “{wording.answers[i].label}”. Rename one of them.")
    }
  }
}

// Leaves out the case, and all that puts no ink on the page.
fn as_it_reads(label: Str) -> Text {
  unicode.name_key(unicode.split_where(label, is_unseen).join(""))
}

const blank_braille_cell = '\u{2800}'

fn is_unseen(c: Char) -> Bool {
  c.is_space()
    or unicode.category(c) is :control
    or unicode.is_default_ignorable(c)
    or c == blank_braille_cell
}
