// The electrician's view of a draft: the tree, with buttons to grow and prune it.
import calls
import icons { Icon }
import widgets/dialog
import widgets/menus
import ../../share/agenda { Agenda }
import ../../share/ballot { ballot_title }
import ../../share/quote { Choice, Question, Quote }
import ../../src/quotes
import ./question_form { EditQuestionDialog, NewQuestionDialog }
import ./quote_tree { QuoteTree }

type OpenForm = first_question | follow_up(Choice) | editing(Int)

pub view QuoteEditor(id: Text, quote: Quote) {
  var open_form: OpenForm? = none

  if quote.is_empty() {
    <BlankQuote id={id} on.write={@open_form = :first_question}/>
  }
  <QuoteTree agenda={Agenda { quote }}>
    view question_extra(question) {
      <QuestionTools
        id={id}
        quote={quote}
        question={question}
        on.edit={@open_form = :editing(question.id)}
      />
    }
    view ending_extra(choice) {
      <FollowUpMenu
        id={id}
        quote={quote}
        choice={choice}
        on.write={@open_form = :follow_up(choice)}
      />
    }
  </QuoteTree>
  match @open_form {
    some(:first_question) => <NewQuestionDialog
      id={id}
      follows={none}
      heading="The first question"
      on.close={@open_form = none}
    />
    some(:follow_up(choice)) => <NewQuestionDialog
      id={id}
      follows={choice}
      heading="If “{quote.step_of(choice)?.name() else "that answer"}” wins…"
      on.close={@open_form = none}
    />
    some(:editing(question_id)) => if quote.question(question_id) is some(question) {
      <EditQuestionDialog
        key={question.id}
        id={id}
        question={question}
        on.close={@open_form = none}
      />
    }
    none => {}
  }
}

// Describes a question by where it's asked, since the same one is often on several branches.
fn title_of(quote: Quote, question: Question) -> Text {
  last = quote.route_to(question).last() else return question.wording.text
  "{question.wording.text} (after {last.name()})"
}

view BlankQuote(id: Text, on.write) {
  live earlier = Server.quotes.earlier()

  <div class="empty">
    <Icon name={icons.git_fork}/>
    <h2>"Write the quote as a tree of questions"</h2>
    <p>
      "Each answer adds a price, and can lead to another question. The usual ones cover panels, size and a battery, with example prices for you to replace."
    </p>
    <div class="row">
      <button class="primary" on.click={await Server.quotes.start_from_usual(id)}>
        "Start from the usual questions"
      </button>
      if @earlier is some(choices) and not choices.is_empty() {
        <menus.Menu>
          view label() { "Copy an earlier quote" }
          for choice in choices {
            <menus.MenuItem on.click={await Server.quotes.start_from_earlier(id, choice.id)}>
              {ballot_title(choice.building, choice.round)}
            </menus.MenuItem>
          }
        </menus.Menu>
      }
      <button on.click={on.write()}>"Write my own"</button>
    </div>
  </div>
}

view QuestionTools(id: Text, quote: Quote, question: Question, on.edit) {
  // Branches overlap, so `calls.deciding_on` would take the removal of one for someone else's
  // change to those above it. This sends the branch as it was when the electrician was asked about
  // it.
  fn remove() {
    branch = quote.branch(question.follows)
    following = branch.size - 1
    detail: Text = if following == 0 {
      ""
    } else {
      "That also removes {following.with_noun("question", "questions")} after it."
    }

    if await dialog.confirm(
      "Remove “{question.wording.text}”",
      detail: detail,
      accept: "Remove",
      is_destructive: true,
    ) {
      // allow(unchecked-edit): `branch` was read before the question was put.
      await Server.quotes.remove_question(id, question.id, calls.Seen.of(branch))
    }
  }

  <div class="question-tools">
    <button
      class="ghost icon small"
      aria-label="Edit {title_of(quote, question)}"
      on.click={on.edit()}
    >
      <Icon name={icons.pencil}/>
    </button>
    <button
      class="ghost icon small"
      aria-label="Remove {title_of(quote, question)}"
      on.click={await remove()}
    >
      <Icon name={icons.trash_2}/>
    </button>
  </div>
}

// A follow-up is often the same on several branches, so it can be copied and then repriced.
view FollowUpMenu(id: Text, quote: Quote, choice: Choice, on.write) {
  live others = quote.branch(none).filter(it => it.follows is not none and it.id != choice.question)
  live answer = quote.step_of(choice)?.answer.label else "that answer"

  <menus.Menu class="ghost small" aria-label="Add a follow-up to {@answer}">
    view label() { <Icon name={icons.plus}/> "Follow-up" }
    <menus.MenuItem on.click={on.write()}>"Write a new question"</menus.MenuItem>
    for other in @others {
      <menus.MenuItem on.click={await Server.quotes.copy_question(id, other.id, choice)}>
        "Copy: {title_of(quote, other)}"
      </menus.MenuItem>
    }
  </menus.Menu>
}

pub view SendButton(id: Text, quote: Quote, chair: Str) {
  live decision = calls.deciding_on(quote)

  fn send() {
    is_sure = await dialog.confirm(
      "Send this quote to {chair}?",
      detail: "The owners will see it too. You can take it back until voting opens, and after that your prices are locked.",
      accept: "Send",
    )

    if is_sure { await Server.quotes.send(id, @decision.seen) }
  }

  <button class="primary" on.click={await send()}>
    <Icon name={icons.send}/>"Send to the chair"
  </button>
}
