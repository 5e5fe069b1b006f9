// Who may see and do what. Queries and mutations get their rows from these functions, and don't
// test the user themselves.
import server/backend { User }
import ../share/ballot { Ballot, Contact }
import ./state { State }

pub fn account(db: State, user: User) -> Contact {
  db.accounts.get(user.id) else panic("every way of joining saves an account")
}

// Returns the ballots that the user has a place on, with their ids, newest first.
pub fn ballots(db: State, user: User) -> List<(Text, Ballot)> {
  db.ballots.all_with_key(it => it.person, account(db, user).email).to_list().reversed()
}
