// An owner's paper: every question on every branch, on one screen.
import calls
import icons { Icon }
import router
import widgets/toasts
import ../../share/agenda { Agenda }
import ../../share/money { dollars }
import ../../share/outcome { Paper, is_answered, trace }
import ../../src/ballots
import ../../src/quotes
import ../../src/voting
import ./answer_text { AnswerText }
import ./ballot_frame { BallotFrame }
import ./unsent_vote { UnsentWarning }
import ./vote_question { VoteQuestion }

view VoteScreen(id: Text) at "/ballots/{id}/vote" in BallotFrame {
  live ballot = await Server.ballots.summary(id)
  live visible = await Server.quotes.get(id)
  live runoff = await Server.voting.runoff(id)
  live saved = await Server.voting.my_paper(id)
  live shown = @visible.map(quote => Agenda { quote, runoff: @runoff })

  if @ballot.allowed.has(:vote) and @shown is some(agenda) {
    <PaperForm id={id} agenda={agenda} saved={@saved}/>
  } else if @saved is some(paper) and @shown is some(agenda) {
    <p class="alert">"Voting has closed. These are your answers, as they were counted."</p>
    <div class="with-aside">
      <div class="stack">
        <SettledSteps agenda={agenda}/>
        for question in agenda.asked() {
          <VoteQuestion agenda={agenda} question={question} paper={paper} is_locked={true}/>
        }
      </div>
      <aside class="card stack your-way"><YourWay agenda={agenda} paper={paper}/></aside>
    </div>
  } else {
    <div class="empty">
      <Icon name={icons.vote}/>
      <h2>
        if not @ballot.my_parts.has(:owner) {
          "Only the owners can vote"
        } else if @ballot.stage is :closed {
          "Voting closed without a vote from you"
        } else {
          "Voting hasn't opened yet"
        }
      </h2>
    </div>
  }
}

view PaperForm(id: Text, agenda: Agenda, saved: Paper?) {
  live paper = unsent_vote.current_paper(id, saved)
  var shows_gaps = false
  live decision = calls.deciding_on(saved)
  live questions = agenda.asked()
  live answered = @questions.count(question => is_answered(@paper, question))

  fn send() {
    if @questions.first_where(question => not is_answered(@paper, question)) is some(gap) {
      @shows_gaps = true
      Window.focus("question-{gap.id}")
      return
    }

    await Server.voting.cast(id, @decision.seen, @paper)
    unsent_vote.forget(id)
    toasts.show("Your vote is in.", kind: :success)
    router.push("/ballots/{id}")
  }

  <form class="with-aside" data-never-store="" on.submit={await send()}>
    <div class="stack">
      <hgroup>
        <h2>"Answer every question, even the ones you hope won't be reached"</h2>
        <p>
          "If your neighbours take the building another way, you still have a full say in what happens next."
        </p>
      </hgroup>
      <SettledSteps agenda={agenda}/>
      for question in @questions {
        <VoteQuestion
          agenda={agenda}
          question={question}
          paper={@paper}
          shows_gap={@shows_gaps}
          on.choose={unsent_vote.choose(id, saved, question.id, value)}
        />
      }
    </div>
    <aside class="card stack your-way">
      <YourWay agenda={agenda} paper={@paper}/>
      <label>
        "{@answered} of {@questions.size} answered"
        <progress value={@answered} max={@questions.size}></progress>
      </label>
      <button class="primary">
        if saved is none { "Send my vote" } else { "Replace my vote" }
      </button>
      if unsent_vote.has_unsent(id, saved) { <UnsentWarning/> }
      <small class="muted">
        "You can change it until the chair closes voting. Everyone then sees the count for each answer, with no names. If few vote, or all agree, that can give yours away."
      </small>
    </aside>
  </form>
}

view SettledSteps(agenda: Agenda) {
  live steps = agenda.settled_steps()

  if not @steps.is_empty() {
    <div class="card stack settled-steps">
      <hgroup>
        <h3>"Settled"</h3>
        <p>"This was decided before the tie, so it isn't asked again. It's in every total."</p>
      </hgroup>
      for step in @steps key step.question.id {
        <div>
          <small class="muted">{step.question.wording.text}</small>
          <AnswerText answer={step.answer}/>
        </div>
      }
    </div>
  }
}

// The job that would win if this were the only paper.
view YourWay(agenda: Agenda, paper: Paper) {
  live job = trace(agenda, [paper])

  <h3>"Your first choice"</h3>
  if @job.steps.is_empty() {
    <p class="muted">"The job that you'd pick builds up here as you answer."</p>
  } else {
    <dl>
      for step in @job.steps key step.question.id {
        <div><dt>{step.name()}</dt><dd>{dollars(step.answer.price)}</dd></div>
      }
      <div class="sum">
        <dt>
          if @job.tie is none { "Total" } else { "So far" }
        </dt>
        <dd>{dollars(@job.total)}</dd>
      </div>
    </dl>
  }
}
