// The job that won and its total, who voted, and then how every question went.
import ../../share/tally { Tally }
import ../../src/ballots { Summary }
import ../../src/roll { ListedOwner }
import ./every_question { EveryQuestion }
import ./job_sheet { JobSheet }
import ./next_round { NextRound }
import ./result_words { words_for }
import ./verdict { TieNotice, Verdict }
import ./who_voted { WhoVoted }

pub view BallotResult(
  ballot: Summary,
  tally: Tally,
  owners: List<ListedOwner>?,
  next_round: Text?,
  may_start: Bool,
) {
  live words = words_for(tally)

  <Verdict ballot={ballot} tally={tally} words={@words}/>
  if tally.outcome.tie is some(tied) { <TieNotice tally={tally} tied={tied}/> }
  <NextRound
    ballot={ballot}
    tally={tally}
    prompt={@words.next_round_prompt}
    owners={owners}
    next_round={next_round}
    may_start={may_start}
  />
  if not tally.outcome.steps.is_empty() {
    <JobSheet ballot={ballot} tally={tally} words={@words}/>
  }
  if ballot.allowed.has(:see_roll) and owners is some(listed) { <WhoVoted owners={listed}/> }
  <EveryQuestion tally={tally}/>
}
