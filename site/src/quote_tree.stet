// Draws a quote as a tree. The electrician edits it there, and the result is shown on it.
import ../../share/agenda { Runoff }
import ../../share/money { dollars }
import ../../share/quote { Choice, Question, Quote }
import ./answer_text { AnswerText }

// `runoff` marks what's settled and what's out. `path` has the answers to light up, and is none
// until there's a result. `question_extra` and `answer_extra` add to those boxes, and
// `ending_extra` goes wherever an answer ends the job.
pub view QuoteTree(
  quote: Quote,
  runoff: Runoff? = none,
  path: List<Choice>? = none,
  question_extra: view(Question) = view(_question) {},
  answer_extra: view(Choice) = view(_choice) {},
  ending_extra: view(Choice) = view(_choice) {},
) {
  live reading_order = quote.branch(none).map(it => it.id)

  if quote.after(none) is some(first) {
    <div class="tree">
      <Branch
        quote={quote}
        reading_order={@reading_order}
        runoff={runoff}
        question={first}
        path={path}
        question_extra={question_extra}
        answer_extra={answer_extra}
        ending_extra={ending_extra}
      />
    </div>
  }
}

view Branch(
  quote: Quote,
  reading_order: List<Int>,
  runoff: Runoff?,
  question: Question,
  path: List<Choice>?,
  question_extra: view(Question),
  answer_extra: view(Choice),
  ending_extra: view(Choice),
) {
  live is_passed_by = path is some(won) and question.follows is some(choice) and not won.has(choice)
  live number = number_of(question, reading_order)

  <div class="branch" class.passed-by={@is_passed_by} style.--number={@number}>
    <div class="question">
      <div>
        <small class="place">
          "Question {@number}"
          if quote.route_to(question).last() is some(step) {
            ", after “{step.name()}” at question {number_of(step.question, reading_order)}"
          }
        </small>
        <h3>{question.wording.text}</h3>
        if not question.wording.note.is_blank() { <p class="note">{question.wording.note}</p> }
      </div>
      question_extra(question)
    </div>
    <ul>
      for answer in question.wording.answers {
        choice = question.choice(answer)
        settled = runoff?.settled.first_where(it => it.choice == choice)
        is_out = settled is none and runoff?.offered.has(choice) == false
        <li
          class.won={path?.has(choice) == true}
          class.settled={settled is not none}
          class.out={is_out}
        >
          <div class="answer">
            <AnswerText answer={answer}/>
            if settled is some(earlier) {
              <span class="badge success mark">"Settled: {earlier.votes_in_round()}"</span>
            } else if is_out {
              <span class="badge mark">"Out"</span>
            } else {
              answer_extra(choice)
            }
          </div>
          if quote.after(choice) is some(next) {
            <small class="onward">"Leads to question {number_of(next, reading_order)}"</small>
            <Branch
              key={next.id}
              quote={quote}
              reading_order={reading_order}
              runoff={runoff}
              question={next}
              path={path}
              question_extra={question_extra}
              answer_extra={answer_extra}
              ending_extra={ending_extra}
            />
          } else {
            <div class="ending">
              <span class="ending-total">
                if path is some(won) and not won.has(choice) {
                  "Would have been "
                } else {
                  "Total "
                }
                <b>{dollars(quote.cost_before(question) + answer.price)}</b>
              </span>
              ending_extra(choice)
            </div>
          }
        </li>
      }
    </ul>
  </div>
}

// In print, questions are numbered, since no lines join them there.
fn number_of(question: Question, reading_order: [Int]) -> Int {
  1 + (reading_order.find(question.id) else panic("every question is in the tree"))
}
