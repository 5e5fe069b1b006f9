// Draws a quote as a tree. The electrician edits it there, and the result is shown on it.
import ../../share/agenda { Agenda }
import ../../share/money { dollars }
import ../../share/quote { Choice, Question }
import ./answer_text { AnswerText }
import ./question_numbers { QuestionNumbers }

// It has the agenda's whole quote, and marks what's settled and what's out. `path` has the answers
// to light up, and is none until there's a result. `question_extra` adds to each question's box,
// `answer_extra` to that of each answer on offer, and `ending_extra` goes wherever the job ends.
pub view QuoteTree(
  agenda: Agenda,
  path: List<Choice>? = none,
  question_extra: view(Question) = view(_question) {},
  answer_extra: view(Choice) = view(_choice) {},
  ending_extra: view(Choice) = view(_choice) {},
) {
  live tree = Tree { agenda, path, numbers: QuestionNumbers(agenda.quote) }

  if agenda.quote.after(none) is some(first) {
    <div class="tree">
      <Branch
        tree={@tree}
        question={first}
        question_extra={question_extra}
        answer_extra={answer_extra}
        ending_extra={ending_extra}
      />
    </div>
  }
}

// What every branch is drawn from.
data Tree { agenda: Agenda, path: List<Choice>?, numbers: QuestionNumbers }

// Until there's a result, an answer has neither won nor been passed by.
fn Tree.has_won(self, choice: Choice) -> Bool { @path?.has(choice) == true }
fn Tree.passes_by(self, choice: Choice) -> Bool { @path?.has(choice) == false }

view Branch(
  tree: Tree,
  question: Question,
  question_extra: view(Question),
  answer_extra: view(Choice),
  ending_extra: view(Choice),
) {
  live is_passed_by = question.follows is some(choice) and tree.passes_by(choice)

  quote = tree.agenda.quote

  <div
    class="branch"
    class.passed-by={@is_passed_by}
    style.--number={tree.numbers.number(question)}
  >
    <div class="question">
      <div>
        <small class="place">{tree.numbers.place_of(quote, question)}</small>
        <h3>{question.wording.text}</h3>
        if not question.wording.note.is_blank() { <p class="note">{question.wording.note}</p> }
      </div>
      question_extra(question)
    </div>
    <ul>
      for answer in question.wording.answers {
        choice = question.choice(answer)
        standing = tree.agenda.standing(choice)
        <li
          class.won={tree.has_won(choice)}
          class.settled={standing is :settled(_)}
          class.out={standing is :out}
        >
          <div class="answer">
            <AnswerText answer={answer}/>
            match standing {
              :on_offer => answer_extra(choice)
              :settled(earlier) => <span class="badge success mark">
                "Settled: {earlier.votes_in_round()}"
              </span>
              :out => <span class="badge mark">"Out"</span>
            }
          </div>
          if quote.after(choice) is some(next) {
            <small class="onward">{tree.numbers.way_to(next)}</small>
            <Branch
              key={next.id}
              tree={tree}
              question={next}
              question_extra={question_extra}
              answer_extra={answer_extra}
              ending_extra={ending_extra}
            />
          } else {
            <div class="ending">
              <span class="ending-total">
                if tree.passes_by(choice) { "Would have been " } else { "Total " }
                <b>{dollars(quote.cost_before(question) + answer.price)}</b>
              </span>
              ending_extra(choice)
            </div>
          }
        </li>
      }
    </ul>
  </div>
}
