// The dialogs in which the electrician writes a question and prices its answers.
import editing { Draft }
import icons { Icon }
import widgets/dialog
import ../../share/quote { Choice, Question, Wording, max_answers }
import ../../src/quotes
import ./layout { Field }

pub view NewQuestionDialog(id: Text, follows: Choice?, heading: Str, on.close) {
  var draft = Draft<Wording>.blank().preset((edit new) => {
    for answer_id in 1..=2 { new.answers.add().id.set(answer_id) }
  })

  <dialog.AlertDialog class="question-dialog" aria-label={heading} on.close={on.close()}>
    <form
      edits={edit @draft}
      key={follows}
      on.submit={
        await Server.quotes.add_question(id, follows, form)
        await on.close()
      }
    >
      <h2>{heading}</h2>
      <WordingFields wording={edit @draft} on.cancel={on.close()}/>
    </form>
  </dialog.AlertDialog>
}

pub view EditQuestionDialog(id: Text, question: Question, on.close) {
  var draft = Draft.of(question.wording)

  <dialog.AlertDialog class="question-dialog" aria-label="Edit the question" on.close={on.close()}>
    <form
      edits={edit @draft}
      key={question.id}
      on.submit={
        await Server.quotes.edit_question(id, question.id, form)
        await on.close()
      }
    >
      <h2>"Edit the question"</h2>
      <WordingFields wording={edit @draft} on.cancel={on.close()}/>
    </form>
  </dialog.AlertDialog>
}

view WordingFields(edit wording: Draft<Wording>, on.cancel) {
  <Field label="Question" value={edit @wording.text} required autofocus/>
  <label>
    "Note for the owners (optional)" <textarea rows="2" value={edit @wording.note}></textarea>
  </label>
  <div class="answer-heads" aria-hidden="true">
    <span>"Answers"</span><span>"Added price, with GST"</span>
  </div>
  for i, _answer in @wording.answers {
    number = i + 1
    <div class="answer-fields">
      <div>
        <input
          aria-label="Answer {number}"
          placeholder="Answer {number}"
          value={edit @wording.answers[i].label}
          required
        />
      </div>
      <div>
        <div class="input">
          <span>"$"</span>
          <input
            aria-label="Price of answer {number}"
            inputmode="decimal"
            value={edit @wording.answers[i].price}
            required
          />
        </div>
      </div>
      <button
        type="button"
        class="ghost icon"
        aria-label="Remove answer {number}"
        disabled={@wording.answers.size <= 2}
        on.click={_ = @wording.answers.remove(i)}
      >
        <Icon name={icons.x}/>
      </button>
      <div class="answer-detail">
        <input
          aria-label="What answer {number} includes"
          placeholder="What's included (optional)"
          value={edit @wording.answers[i].detail}
        />
      </div>
    </div>
  }
  <button
    type="button"
    class="ghost"
    disabled={@wording.answers.size >= max_answers}
    on.click={@wording.answers.add().id.set(Random.below(1 << 50))}
  >
    <Icon name={icons.plus}/>
    "Add an answer"
  </button>
  <footer>
    <button type="button" on.click={on.cancel()}>"Cancel"</button>
    <button class="primary">"Save the question"</button>
  </footer>
}
