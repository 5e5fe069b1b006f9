// The heading and the tabs that go around each of a ballot's screens.
import icons { Icon }
import router
import widgets/tabs
import ../../share/ballot { ballot_title }
import ../../src/ballots
import ../../src/voting
import ./layout { Shell }
import ./stage_badge { StageBadge }
import ./unsent_vote { UnsentWarning, has_unsent }

table Section | label: Str {
  overview    | "Overview"
  vote        | "Your vote"
  quote       | "Quote"
  people      | "People"
}

pub view BallotFrame(id: Text, children: view()) at "/ballots/{id}" in Shell {
  live ballot = await Server.ballots.summary(id)
  live links = await Server.ballots.round_links(id)
  live saved = await Server.voting.my_paper(id)
  live section = Section.from_name(router.segments().get(2) else "") else Section.overview
  live is_voter = @ballot.my_parts.has(:owner) and @ballot.stage.has_opened()
  live sections = Section.all.filter(it => it is not :vote or @is_voter or it == @section)

  fn open(chosen: Section) {
    if chosen is :overview {
      router.push("/ballots/{id}")
    } else {
      router.push("/ballots/{id}/{chosen.name}")
    }
  }

  <title>{@ballot.building.name}</title>
  <header class="ballot-heading">
    <hgroup>
      <a class="back" href="/"><Icon name={icons.chevron_left}/>"Your buildings"</a>
      <h1>{ballot_title(@ballot.building.name, @ballot.round)}</h1>
      <p>{@ballot.building.address}</p>
      if @links.previous is some(previous) {
        <p class="previous-round">
          <a href="/ballots/{previous}">"See the result of round {@ballot.round - 1}"</a>
        </p>
      }
    </hgroup>
    <div class="row"><StageBadge stage={@ballot.stage} is_runoff={@ballot.is_runoff}/></div>
  </header>
  <tabs.Tabs
    id="ballot"
    aria-label="Sections"
    items={@sections}
    selected={@section}
    on.select={open(value)}
  >
    view label(tab) {
      if tab is :overview and @ballot.stage is :closed { "Result" } else { {tab.label} }
    }
  </tabs.Tabs>
  <tabs.Panel id="ballot" class="stack ballot-body">
    // The paper has this beside its button, where it doesn't move the questions as it appears.
    if @section is not :vote and @ballot.allowed.has(:vote) and has_unsent(id, @saved) {
      <UnsentWarning/>
    }
    children()
  </tabs.Panel>
}
