// Who may see and do what. Queries and mutations get their rows from these functions, and don't
// test the user themselves.
import calls
import server/backend { User }
import server/private_rows
import ../share/ballot { Ballot }
import ../share/outcome { Paper }
import ../share/quote { Quote }
import ../share/tally { Tally }
import ./permissions { Action, refusal }
import ./state { Account, State }

pub fn account(db: State, user: User) -> Account {
  db.accounts.get(user.id) else panic("every way of joining saves an account")
}

// Returns the ballots that the user has a place on, with their ids, newest first.
pub fn ballots(db: State, user: User) -> List<(Text, Ballot)> {
  db.ballots.all_with_key(it => it.person, account(db, user).email).to_list().reversed()
}

// The page is sent this, so that it offers only what the server would allow.
pub fn allowed(db: State, user: User, ballot: Ballot) -> List<Action> {
  email = account(db, user).email
  Action.all.filter(action => refusal(ballot, email, action) is none)
}

// Returns the ballot if the user may do `action` to it. A stranger can't tell that it exists.
pub fn ballot(db: State, user: User, id: Str, action: Action) -> Ballot {
  email = account(db, user).email
  saved = db.ballots.get(id) else fail calls.not_found(not_yours)
  if saved.parts_of(email).is_empty() { fail calls.not_found(not_yours) }
  if refusal(saved, email, action) is some(reason) { fail calls.forbidden(reason) }
  saved
}

const not_yours = "That vote doesn't exist, or its chair hasn't listed your email address."

// Returns none while the quote is a draft, to anyone but its electrician.
pub fn quote(db: State, user: User, id: Str) -> Quote? {
  saved = ballot(db, user, id, :view)
  if saved.stage is :drafting and not saved.has_part(account(db, user).email, :electrician) {
    return none
  }

  saved.quote
}

// Returns the ballots that the user has written a quote for, with their ids, newest first.
pub fn own_quotes(db: State, user: User) -> List<(Text, Ballot)> {
  email = account(db, user).email
  ballots(db, user)
    .filter(((_, it)) => it.has_part(email, :electrician) and not it.quote.is_empty())
}

// Returns none if the user hasn't voted.
pub fn own_paper(db: State, user: User, id: Str) -> Paper? {
  claim if succeeds and result is not none {
    db.accounts.row(user.id) is some(own) and db.papers.row((id, own.email))?.owner == own.email
  }

  _ = ballot(db, user, id, :view)
  email = account(db, user).email
  stored = try db.papers.get((id, email))
  stored.read(private_rows.read_as(email))?.paper
}

// Returns none until voting has closed. The papers themselves never leave this function.
pub fn tally(db: State, user: User, id: Str) -> Tally? {
  claim if succeeds {
    (result is not none) == (db.ballots.row(id)?.stage == :closed)
  }

  saved = ballot(db, user, id, :view)
  if saved.stage is not :closed { return none }
  papers = db.papers.all().under(id).values().map(stored => {
    stored.read(private_rows.read_as(stored.owner))?.paper else panic("its owner can read it")
  })

  Tally(saved.quote, papers)
}

// Everyone on a ballot may know how many have voted.
pub fn paper_count(db: State, id: Str) -> Int { db.papers.count_under(id) }

// Returns none unless the user is that owner, or the chair.
pub fn has_voted(db: State, user: User, id: Str, ballot: Ballot, owner_email: Str) -> Bool? {
  email = account(db, user).email
  if email != owner_email and not ballot.has_part(email, :chair) { return none }
  db.papers.has((id, owner_email))
}
