// What each part may do on a ballot, and when.
import ../share/ballot { Ballot, Part, Stage }

// The page is sent these names, in a ballot's summary. So `run_again` keeps its own, though it
// covers `ballots.hold_runoff` as well as `ballots.run_again`.
pub type Action =
  | view
  | see_owners
  | see_roll  // the owners' email addresses, and which of them have voted
  | arrange   // change the building or its people, or delete the ballot
  | write_quote
  | take_back_quote
  | open
  | vote
  | remind
  | close
  | run_again  // start a result's next round, whether that's an ordinary one or a runoff

// Returns why someone may not do `action`, or none if they may.
pub fn refusal(ballot: Ballot, email: Str, action: Action) -> Str? {
  // The rules in state.stet would all hold if everyone were refused, so these say who never is.
  claim if action is :vote {
    (result is none)
      == (ballot.stage is :voting and any owner in ballot.owners { owner.email == email })
  }

  claim if action is :close {
    (result is none) == (ballot.stage is :voting and ballot.chair.email == email)
  }

  has_say = Part.all.any(part => ballot.has_part(email, part) and may(part, action))
  if has_say { bad_timing(action, ballot.stage) } else { who_may(action) }
}

pub fn allowed_for(ballot: Ballot, email: Str) -> List<Action> {
  Action.all.filter(action => refusal(ballot, email, action) is none)
}

table may(part: Part, action: Action) -> Bool {
  _                | :view                                    => true
  :chair or :owner | :see_owners                              => true
  :chair           | :see_roll or :arrange                    => true
  :chair           | :open or :remind or :close or :run_again => true
  :owner           | :vote                                    => true
  :electrician     | :write_quote or :take_back_quote         => true
  _                | _                                        => false
}

table who_may(action: Action) -> Str {
  :write_quote or :take_back_quote => "Only the electrician can change the quote."
  :vote                            => "Only the owners can vote."
  else                             => "Only the chair can do that."
}

// Says why it's too early or too late for an action. The first row that matches wins.
table bad_timing(action: Action, stage: Stage) -> Str? {
  :arrange                         | :voting or :closed   => people_are_locked
  :write_quote or :take_back_quote | :voting or :closed   => prices_are_locked
  :write_quote                     | :quoted              => quote_is_sent
  :take_back_quote                 | :drafting            => "The quote is already back with you."
  :open                            | :drafting            => quote_is_unsent
  :open                            | :voting              => "Voting is already open."
  :vote or :remind or :close       | :drafting or :quoted => "Voting hasn't opened yet."
  :vote                            | :closed              => vote_is_late
  :open or :remind or :close       | :closed              => "Voting has already closed."
  :run_again                       | :closed              => none
  :run_again                       | _                    => "This round has to close first."
  _                                | _                    => none
}

const people_are_locked = "Voting has opened, so the building and its people can't change."
const prices_are_locked = "Voting has opened, so the questions and prices are locked."
const quote_is_sent = "The quote is with the chair. Take it back to change it."
const quote_is_unsent = "The electrician is still working on the quote."
const vote_is_late = "Voting has closed, so this vote wasn't counted."
