// A ballot's first screen shows where it has got to, and what this person can do next.
import icons { Icon }
import ../../src/ballots
import ../../src/roll
import ../../src/voting
import ./ballot_frame { BallotFrame }
import ./building_settings { BuildingSettings }
import ./preparation { Preparation }
import ./result { BallotResult }
import ./turnout { Turnout }

view OverviewScreen(id: Text) at "/ballots/{id}" in BallotFrame {
  live ballot = await Server.ballots.summary(id)
  live proposal = await Server.voting.proposal(id)
  live closed = await Server.voting.tally(id)
  live owners = await Server.roll.owners(id)
  live links = await Server.ballots.round_links(id)
  live may_start = await Server.ballots.may_start()

  if @closed is some(tally) {
    <BallotResult
      ballot={@ballot}
      tally={tally}
      owners={@owners}
      next_round={@links.next}
      may_start={@may_start}
    />
  } else {
    <div class="with-aside">
      <div class="stack">
        if @ballot.stage.has_opened() {
          <Turnout ballot={@ballot}/>
        } else {
          <Preparation ballot={@ballot} proposal={@proposal}/>
        }
        if @ballot.allowed.has(:arrange) { <BuildingSettings ballot={@ballot}/> }
      </div>
      <HowItWorks is_runoff={@ballot.is_runoff}/>
    </div>
  }
}

view HowItWorks(is_runoff: Bool) {
  <aside class="stack">
    <h2>"How it's decided"</h2>
    <ul class="principles">
      <li>
        <Icon name={icons.git_fork}/>
        if is_runoff {
          "The steps before the tie are settled. Every owner chooses among the tied answers, and answers every question below them."
        } else {
          "Every owner answers every question, on every branch."
        }
      </li>
      <li>
        <Icon name={icons.route}/>
        "The answer with the most votes wins, and leads to the next question."
      </li>
      <li><Icon name={icons.scale}/>"Lose one question, and you still count fully at the next."</li>
      <li><Icon name={icons.equal}/>"A tie stops the path where it is."</li>
      <li><Icon name={icons.receipt}/>"The total has only the prices on that path."</li>
    </ul>
  </aside>
}
