// Who may see and do what. Queries and mutations get their rows from these functions, and don't
// test the user themselves.
import calls
import settings { Given }
import server/backend { User }
import server/private_rows { Private }
import ../share/agenda { Agenda }
import ../share/ballot { Ballot }
import ../share/outcome { Paper }
import ../share/quote { Quote }
import ../share/tally { Tally, is_count_of }
import ./chairs { Chairs }
import ./permissions { Action, allowed_for, refusal }
import ./state { Account, Cast, State }

pub fn account(db: State, user: User) -> Account {
  db.accounts.get(user.id) else panic("every way of joining saves an account")
}

// Returns the ids of the ballots that the user has a place on, newest first. There may be too many
// to hold in memory, so read one at a time.
pub fn ballot_ids(db: State, user: User) -> List<Text> {
  claim every id: Text { result.has(id) == is_on_ballot(db, user, id) }

  db.ballots.all_with_key(it => it.person, account(db, user).email).keys().reversed()
}

// Whether a new ballot may have this address as its chair.
pub fn may_chair(email: Str) -> Bool { Given<Chairs>.get().approves(email) }

// The page is sent this, so that it offers only what the server would allow.
pub fn allowed(db: State, user: User, ballot: Ballot) -> List<Action> {
  allowed_for(ballot, account(db, user).email)
}

// Returns the ballot if the user may do `action` to it. A stranger can't tell that it exists.
pub fn ballot(db: State, user: User, id: Str, action: Action) -> Ballot {
  email = account(db, user).email
  saved = db.ballots.get(id) else fail calls.not_found(not_yours)
  if saved.parts_of(email).is_empty() { fail calls.not_found(not_yours) }
  if refusal(saved, email, action) is some(reason) { fail calls.forbidden(reason) }
  saved
}

const not_yours = "That vote doesn't exist, or its chair hasn't listed your email address."

// Returns the id of the round that was started from this ballot's result, whoever is on it.
pub fn next_round_id(db: State, id: Str) -> Text? {
  (next_id, _) = try db.ballots.find(it => it.previous_round, id)
  next_id
}

// Returns the id of a ballot to link to, or none if the user isn't on it.
pub fn link_to(db: State, user: User, id: Text?) -> Text? {
  saved = try db.ballots.get(try id)
  if saved.parts_of(account(db, user).email).is_empty() { none } else { id }
}

// Returns none while the quote is a draft, to anyone but its electrician.
pub fn quote(db: State, user: User, id: Str) -> Quote? {
  saved = ballot(db, user, id, :view)
  if saved.stage is :drafting and not saved.has_part(account(db, user).email, :electrician) {
    return none
  }

  saved.quote
}

// Returns the ballot if the user has written a quote for it.
pub fn quoted_ballot(db: State, user: User, id: Str) -> Ballot? {
  email = account(db, user).email
  saved = try db.ballots.get(id)
  if saved.has_part(email, :electrician) and not saved.quote.is_empty() { saved } else { none }
}

// Returns none if the user hasn't voted.
pub fn own_paper(db: State, user: User, id: Str) -> Paper? {
  claim if succeeds and result is not none {
    db.accounts.row(user.id) is some(own) and db.papers.row((id, own.email))?.owner == own.email
  }

  claim if succeeds { identical(result, paper_of_user(db, user, id)) }

  _ = ballot(db, user, id, :view)
  email = account(db, user).email
  stored = try db.papers.get((id, email))
  stored.read(private_rows.read_as(email))?.paper
}

// Returns none until voting has closed. The papers themselves never leave this function.
pub fn tally(db: State, user: User, id: Str) -> Tally? {
  claim succeeds == is_on_ballot(db, user, id)
  claim if succeeds { is_tally_of(result, db, id) }

  saved = ballot(db, user, id, :view)
  if saved.stage is not :closed { return none }
  count(db, id, saved.agenda())
}

fn count(db: State, id: Str, on: Agenda) -> Tally {
  claim result.agenda == on and is_count_of(result, papers_on(db, id))
  claim result.paper_count == db.papers.count_in(:under(id))

  papers = db.papers.all().under(id).to_list().map(((_, stored)) => {
    stored.read(private_rows.read_as(stored.owner))?.paper else panic("its owner can read it")
  })

  Tally(on, papers)
}

// Everyone on a ballot may know how many have voted.
pub fn paper_count(db: State, id: Str) -> Int { db.papers.count_under(id) }

// Returns none unless the user is that owner, or the chair.
pub fn has_voted(db: State, user: User, id: Str, ballot: Ballot, owner_email: Str) -> Bool? {
  email = account(db, user).email
  if email != owner_email and not ballot.has_part(email, :chair) { return none }
  db.papers.has((id, owner_email))
}

// ## What the claims mean

// Whether the address on the user's account is the chair's, the electrician's or an owner's.
pub spec fn is_on_ballot(db: State, user: User, id: Str) -> Bool {
  db.accounts.row(user.id) is some(own) and db.ballots.row(id)?.lists(own.email) == true
}

pub spec fn paper_of_user(db: State, user: User, id: Str) -> Paper? {
  own = try db.accounts.row(user.id)
  stored = try db.papers.row((id, own.email))
  if stored.owner == own.email { paper_in(stored) } else { none }
}

// There's a tally just when voting has closed, and it counts this ballot's papers on its own
// agenda.
pub spec fn is_tally_of(found: Tally?, db: State, id: Str) -> Bool {
  saved = db.ballots.row(id) else return false
  shown = found else return saved.stage is not :closed
  saved.stage is :closed
    and shown.agenda == Agenda { quote: saved.quote, runoff: saved.runoff }
    and is_count_of(shown, papers_on(db, id))
    and shown.paper_count == db.papers.count_in(:under(id))
}

// Every paper that's saved for this ballot, once each, and no other.
pub spec fn papers_on(db: State, id: Str) -> [Paper] {
  rows_on(db, id).map(((_, stored)) => paper_in(stored))
}

spec fn rows_on(db: State, id: Str) -> [((Text, Text), Private<Cast>)] {
  claim every (key, stored) in result {
    key.0 == id and identical(db.papers.row(key), some(stored))
  }

  claim every email: Text {
    db.papers.row((id, email)) is none or any (key, _) in result { key.1 == email }
  }

  claim every i in 0..result.size {
    every j in 0..i { result[i].0 != result[j].0 }
  }

  claim result.size == db.papers.count_in(:under(id))

  db.papers.all().under(id).to_list()
}

// A row's owner can always read it, so the result is never the blank.
pub spec fn paper_in(stored: Private<Cast>) -> Paper {
  claim stored.read(private_rows.read_as(stored.owner))?.paper == result

  stored.read(private_rows.read_as(stored.owner))?.paper else blank
}

const blank: Paper = Map()
