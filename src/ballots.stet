// Starting a ballot, and finding one's own.
import server/backend { Tx, User }
import ../share/ballot { Ballot, Building }
import ./access
import ./state { State }

pub data Summary { key id: Text, building: Building }

export query list(user: User, db: State) -> List<Summary> {
  access.ballots(db, user).map(((id, ballot)) => Summary { id, building: ballot.building })
}

// Returns the new ballot's id.
export mutation start(user: User, edit db: State, edit tx: Tx, building: Building) -> Text {
  id = tx.new_id()
  db.ballots.insert(id, Ballot { building, chair: access.account(db, user) })
  id
}
