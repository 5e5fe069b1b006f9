// Who may see and do what. Queries and mutations get their rows from these functions, and don't
// test the user themselves.
import calls
import server/backend { User }
import server/private_rows
import ../share/ballot { Ballot, Part, Stage }
import ../share/outcome { Paper }
import ../share/quote { Quote }
import ../share/tally { Tally }
import ./state { Account, State }

pub fn account(db: State, user: User) -> Account {
  db.accounts.get(user.id) else panic("every way of joining saves an account")
}

// Returns the ballots that the user has a place on, with their ids, newest first.
pub fn ballots(db: State, user: User) -> List<(Text, Ballot)> {
  db.ballots.all_with_key(it => it.person, account(db, user).email).to_list().reversed()
}

pub type Action =
  | view
  | see_owners
  | see_roll
  | arrange
  | write_quote
  | take_back_quote
  | open
  | vote | remind
  | close | run_again

table may(part: Part, action: Action) -> Bool {
  _                | :view                                    => true
  :chair or :owner | :see_owners                              => true
  :chair           | :see_roll or :arrange or :open or :remind or :close or :run_again => true
  :owner           | :vote                                    => true
  :electrician     | :write_quote or :take_back_quote         => true
  _                | _                                        => false
}

table who_may(action: Action) -> Str {
  :write_quote or :take_back_quote => "Only the electrician can change the quote."
  :vote                            => "Only the owners can vote."
  else                             => "Only the chair can do that."
}

// Says why it's too early or too late for an action, or gives none. The first row that matches
// wins.
table bad_timing(action: Action, stage: Stage) -> Str? {
  :arrange                         | :voting or :closed   => "Voting has opened, so the building and its people can't change."
  :write_quote or :take_back_quote | :voting or :closed   => "Voting has opened, so the questions and prices are locked."
  :write_quote                     | :quoted              => "The quote is with the chair. Take it back to change it."
  :take_back_quote                 | :drafting            => "The quote is already back with you."
  :open                            | :drafting            => "The electrician is still working on the quote."
  :open                            | :voting              => "Voting is already open."
  :vote or :remind or :close                  | :drafting or :quoted => "Voting hasn't opened yet."
  :vote                            | :closed              => "Voting has closed, so this vote wasn't counted."
  :open or :remind or :close                  | :closed              => "Voting has already closed."
  :run_again | :drafting or :quoted or :voting => "This round has to close before another can start."
  _ | _ => none
}

// Returns why someone may not do `action`, or none if they may.
fn refusal(ballot: Ballot, email: Str, action: Action) -> Str? {
  has_say = Part.all.any(part => ballot.has_part(email, part) and may(part, action))
  if has_say { bad_timing(action, ballot.stage) } else { who_may(action) }
}

// The page is sent this, so that it offers only what the server would allow.
pub fn allowed(db: State, user: User, ballot: Ballot) -> List<Action> {
  email = account(db, user).email
  Action.all.filter(action => refusal(ballot, email, action) is none)
}

// Returns the ballot if the user may do `action` to it. A stranger can't tell that it exists.
pub fn ballot(db: State, user: User, id: Str, action: Action) -> Ballot {
  email = account(db, user).email
  saved = db.ballots.get(id) else fail calls.not_found(not_yours)
  if saved.parts_of(email).is_empty() { fail calls.not_found(not_yours) }
  if refusal(saved, email, action) is some(reason) { fail calls.forbidden(reason) }
  saved
}

const not_yours = "That vote doesn't exist, or its chair hasn't listed your email address."

// Returns none while the quote is a draft, to anyone but its electrician.
pub fn quote(db: State, user: User, id: Str) -> Quote? {
  saved = ballot(db, user, id, :view)
  if saved.stage is :drafting and not saved.has_part(account(db, user).email, :electrician) {
    return none
  }

  saved.quote
}

// Returns the ballots that the user has written a quote for, with their ids, newest first.
pub fn own_quotes(db: State, user: User) -> List<(Text, Ballot)> {
  email = account(db, user).email
  ballots(db, user).filter(((_, it)) => it.has_part(email, :electrician) and not it.quote.is_empty())
}

// Returns none if the user hasn't voted.
pub fn own_paper(db: State, user: User, id: Str) -> Paper? {
  claim if succeeds and result is not none {
    db.accounts.row(user.id) is some(own) and db.papers.row((id, own.email))?.owner == own.email
  }

  _ = ballot(db, user, id, :view)
  email = account(db, user).email
  stored = try db.papers.get((id, email))
  stored.read(private_rows.read_as(email))?.paper
}

// Returns none until voting has closed. The papers themselves never leave this function.
pub fn tally(db: State, user: User, id: Str) -> Tally? {
  claim if succeeds {
    (result is not none) == (db.ballots.row(id)?.stage == :closed)
  }

  saved = ballot(db, user, id, :view)
  if saved.stage is not :closed { return none }
  papers = db.papers.all().under(id).values().map(stored => {
    stored.read(private_rows.read_as(stored.owner))?.paper else panic("its owner can read it")
  })

  Tally(saved.quote, papers)
}

// Everyone on a ballot may know how many have voted.
pub fn paper_count(db: State, id: Str) -> Int { db.papers.count_under(id) }

// Returns none unless the user is that owner, or the chair.
pub fn has_voted(db: State, user: User, id: Str, ballot: Ballot, owner_email: Str) -> Bool? {
  email = account(db, user).email
  if email != owner_email and not ballot.has_part(email, :chair) { return none }
  db.papers.has((id, owner_email))
}
