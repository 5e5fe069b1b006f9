// One question on an owner's paper, with the answers that have to win for it to be reached.
import icons { Icon }
import ../../share/agenda { Agenda }
import ../../share/money { Dollars, dollars, price_range }
import ../../share/outcome { Paper, is_answered }
import ../../share/quote { Choice, Question, Quote, Step }
import ./answer_text { AnswerText }

pub view VoteQuestion(
  agenda: Agenda,
  question: Question,
  paper: Paper,
  is_locked: Bool = false,
  shows_gap: Bool = false,
  on.choose: Int,
) {
  // A settled step isn't a condition, since it has already won.
  live route = agenda.quote.route_to(question).filter(step => agenda.asks(step.question))
  live is_missing = shows_gap and not is_answered(paper, question)
  live cost_before = agenda.quote.cost_before(question)

  <fieldset
    id="question-{question.id}"
    class="card"
    class.missing={@is_missing}
    style.--depth={min(@route.size, 4)}
    tabindex="-1"
    disabled={is_locked}
  >
    <legend>
      if not @route.is_empty() { <Condition route={@route}/> }
      <h3>{question.wording.text}</h3>
    </legend>
    if not question.wording.note.is_blank() { <p class="muted note">{question.wording.note}</p> }
    <div class="options">
      for answer in agenda.answers_to(question) {
        <label class="option">
          <input
            type="radio"
            name="question-{question.id}"
            value="{answer.id}"
            checked={paper.get(question.id) == answer.id}
            on.change={on.choose(answer.id)}
          />
          <span class="option-words">
            <AnswerText answer={answer}/>
            <Totals
              quote={agenda.quote}
              choice={question.choice(answer)}
              so_far={@cost_before + answer.price}
            />
          </span>
        </label>
      }
    </div>
    if @is_missing {
      <p class="danger" role="alert">"Choose an answer here too."</p>
    }
    if @route.first_where(step => is_opposed(paper, step)) is some(opposed) {
      <p class="reassurance">
        <Icon name={icons.scale}/>
        "You didn't pick “{opposed.name()}”. If it wins, your answer here counts as much as anyone's."
      </p>
    }
  </fieldset>
}

fn is_opposed(paper: Paper, step: Step) -> Bool {
  paper.get(step.question.id) is some(chosen) and chosen != step.answer.id
}

view Totals(quote: Quote, choice: Choice, so_far: Dollars) {
  if quote.after(choice) is none {
    <small class="running-total">"{dollars(so_far)} in total"</small>
  } else {
    <small class="running-total">"{dollars(so_far)} so far"</small>
    <small class="whole-job">
      "Whole job: {price_range(quote.totals_through(choice, so_far))}"
    </small>
  }
}

view Condition(route: List<Step>) {
  <span class="condition">
    <Icon name={icons.corner_down_right}/>
    "If the building picks "
    for step in route key step.question.id { <b>{step.name()}</b> }
  </span>
}
