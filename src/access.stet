// Who may see and do what. Queries and mutations get their rows from these functions, and don't
// test the user themselves.
import calls
import server/backend { User }
import ../share/ballot { Ballot, Part }
import ./state { Account, State }

pub fn account(db: State, user: User) -> Account {
  db.accounts.get(user.id) else panic("every way of joining saves an account")
}

// Returns the ballots that the user has a place on, with their ids, newest first.
pub fn ballots(db: State, user: User) -> List<(Text, Ballot)> {
  db.ballots.all_with_key(it => it.person, account(db, user).email).to_list().reversed()
}

pub type Action = view | see_owners | see_roll | arrange

table may(part: Part, action: Action) -> Bool {
  _                | :view                 => true
  :chair or :owner | :see_owners           => true
  :chair           | :see_roll or :arrange => true
  _                | _                     => false
}

table who_may(action: Action) -> Str {
  :see_owners => "Only the chair and the owners can see who the owners are."
  else        => "Only the chair can do that."
}

// Returns why someone may not do `action`, or none if they may.
fn refusal(ballot: Ballot, email: Str, action: Action) -> Str? {
  if ballot.parts_of(email).any(part => may(part, action)) { none } else { who_may(action) }
}

// The page is sent this, so that it offers only what the server would allow.
pub fn allowed(db: State, user: User, ballot: Ballot) -> List<Action> {
  email = account(db, user).email
  Action.all.filter(action => refusal(ballot, email, action) is none)
}

// Returns the ballot if the user may do `action` to it. A stranger can't tell that it exists.
pub fn ballot(db: State, user: User, id: Str, action: Action) -> Ballot {
  email = account(db, user).email
  saved = db.ballots.get(id) else fail calls.not_found(not_yours)
  if saved.parts_of(email).is_empty() { fail calls.not_found(not_yours) }
  if refusal(saved, email, action) is some(reason) { fail calls.forbidden(reason) }
  saved
}

const not_yours = "That vote doesn't exist, or its chair hasn't listed your email address."
