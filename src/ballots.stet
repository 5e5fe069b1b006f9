// Starting a ballot, and what everyone on it is told about it.
import calls { Edit }
import settings { Given }
import time
import server/backend { Tx, User }
import ../share/ballot { Ballot, Building, Contact, Part, Stage }
import ../share/runoff { is_runoff_of, runoff_of }
import ./access
import ./chairs { Chairs }
import ./notices
import ./permissions { Action }
import ./state { Account, State }
import ./voting

pub data Summary {
  key id: Text,
  building: Building,
  round: Int,
  is_runoff: Bool,
  stage: Stage,
  chair: Contact,
  electrician: Contact?,
  owner_count: Int,
  paper_count: Int,
  vote_by: time.Date?,
  closed_at: Moment?,
  has_voted: Bool,
  my_parts: List<Part>,
  allowed: List<Action>,
}

fn summarize(db: State, user: User, id: Str, ballot: Ballot) -> Summary {
  email = access.account(db, user).email
  Summary {
    id,
    building: ballot.building,
    round: ballot.round,
    is_runoff: ballot.runoff is not none,
    stage: ballot.stage,
    chair: ballot.chair,
    electrician: ballot.electrician,
    owner_count: ballot.owners.size,
    paper_count: access.paper_count(db, id),
    vote_by: ballot.vote_by,
    closed_at: ballot.closed_at,
    has_voted: access.has_voted(db, user, id, ballot, email) == true,
    my_parts: ballot.parts_of(email),
    allowed: access.allowed(db, user, ballot),
  }
}

export query list(user: User, db: State) -> List<Summary> {
  // It has just the user's ballots, and says no more of each than `summary` does.
  claim succeeds and every listed in result {
    db.ballots.row(listed.id) is some(saved) and listed == summarize(db, user, listed.id, saved)
  }

  claim succeeds and every id: Text {
    access.is_on_ballot(db, user, id) == any listed in result { listed.id == id }
  }

  access.ballot_ids(db, user).map(id => summary(user, db, id))
}

export query summary(user: User, db: State, id: Text) -> Summary {
  claim succeeds == access.is_on_ballot(db, user, id)
  claim if succeeds {
    result.paper_count == db.papers.count_in(:under(id))
      and result.owner_count == db.ballots.row(id)?.owners.size
  }

  summarize(db, user, id, access.ballot(db, user, id, :view))
}

// The ids of the rounds on each side of a ballot.
pub data RoundLinks { previous: Text?, next: Text? }

export query round_links(user: User, db: State, id: Text) -> RoundLinks {
  claim succeeds == access.is_on_ballot(db, user, id)

  // There's a link just if one round was started from the other, and the user is on both.
  claim if succeeds {
    every other: Text {
      is_on_other = access.is_on_ballot(db, user, other)
      (result.previous == other) == (is_on_other and db.ballots.row(id)?.previous_round == other)
        and (result.next == other) == (is_on_other and db.ballots.row(other)?.previous_round == id)
    }
  }

  ballot = access.ballot(db, user, id, :view)
  RoundLinks {
    previous: access.link_to(db, user, ballot.previous_round),
    next: access.link_to(db, user, access.next_round_id(db, id)),
  }
}

// Whether the user may start a vote, a new round or a runoff.
export query may_start(user: User, db: State) -> Bool {
  claim succeeds
    and any Given<Chairs>.get() returned setting {
      db.accounts.row(user.id) is some(own) and result == setting.approves(own.email)
    }

  access.may_chair(access.account(db, user).email)
}

// Returns the new ballot's id.
export mutation start(user: User, edit db: State, edit tx: Tx, building: Building) -> Text {
  Account { name, email } = access.account(db, user)
  add(edit db, edit tx, Ballot { building, chair: Contact { name, email } })
}

// Returns the id of a result's next round, and starts that with the same people if there isn't one.
// The old result stands, and the electrician quotes afresh.
export mutation run_again(user: User, edit db: State, edit tx: Tx, id: Text) -> Text {
  claim if succeeds { db.ballots.row(result)?.previous_round == id }

  // A chair who asks again is never refused, and nothing is saved or sent.
  claim if is_asking_again(old db, user, id) {
    succeeds and identical(db, old db) and notices.queue never called
  }

  Ballot { building, round, chair, electrician, owners, .. } =
    access.ballot(db, user, id, :run_again)
  if access.next_round_id(db, id) is some(existing) { return existing }

  next = Ballot { building, round: round + 1, chair, electrician, owners, previous_round: id }
  new_id = add(edit db, edit tx, next)
  if electrician is some(asked) {
    notices.queue(edit db, edit tx, new_id, :quote_wanted, [asked.email])
  }

  new_id
}

// Returns the id of a result's next round, and if there isn't one, opens a runoff of its tie. A
// closed ballot never changes, so the chair's screen can't have an older quote or list of owners.
export mutation hold_runoff(
  user: User,
  edit db: State,
  edit tx: Tx,
  id: Text,
  vote_by: time.Date?,
) -> Text {
  claim if succeeds { db.ballots.row(result)?.previous_round == id }
  claim if is_asking_again(old db, user, id) {
    succeeds and identical(db, old db) and notices.queue never called
  }

  // Otherwise it saves the runoff of that result's own count.
  claim if succeeds and not is_asking_again(old db, user, id) {
    db.ballots.row(result) is some(added)
      and added.runoff is some(saved)
      and any access.tally(id: counted) returned found {
        counted == id and found is some(tie) and is_runoff_of(saved, tie, added.round - 1)
      }
  }

  // No vote is carried over, and no other ballot changes.
  claim if succeeds {
    identical(db.papers, (old db).papers) and db.ballots.differs_only_at((old db).ballots, result)
  }

  tied = access.ballot(db, user, id, :run_again)
  if access.next_round_id(db, id) is some(existing) { return existing }

  tally = access.tally(db, user, id) else panic("voting has closed")
  runoff = runoff_of(tally, tied.round) else fail calls.invalid(
    "This result didn't stop at a tie, so there's nothing for a runoff to settle."
  )
  voting.check_can_open(tied, vote_by, tx.now)

  next = Ballot {
    ..tied,
    round: tied.round + 1,
    stage: :voting,
    vote_by,
    asked_at: tx.now,
    closed_at: none,
    previous_round: id,
    runoff,
  }

  new_id = add(edit db, edit tx, next)
  notices.queue(edit db, edit tx, new_id, :voting_opened, next.owners.map(owner => owner.email))
  new_id
}

spec fn is_asking_again(db: State, user: User, id: Str) -> Bool {
  db.ballots.row(id) is some(saved)
    and saved.stage is :closed
    and db.accounts.row(user.id)?.email == saved.chair.email
    and any next_id: Text { db.ballots.row(next_id)?.previous_round == id }
}

// This limits what one account can leave unfinished, but not how many ballots it opens.
const max_unopened = 20

fn add(edit db: State, edit tx: Tx, ballot: Ballot) -> Text {
  claim if succeeds {
    db.ballots.row(result) == ballot
      and any Given<Chairs>.get() returned setting { setting.approves(ballot.chair.email) }
  } else {
    identical(db, old db)
  }

  if not access.may_chair(ballot.chair.email) {
    fail calls.forbidden("Only approved chairs can start a vote on this site.")
  }

  unopened = db.ballots.count_by(it => it.preparing_chair, ballot.chair.email)
  if not ballot.stage.has_opened() and unopened >= max_unopened {
    fail calls.invalid(
      "You're chairing {max_unopened} votes that haven't opened. Open or delete one first."
    )
  }

  id = tx.new_id()
  db.ballots.insert(id, ballot)
  id
}

export mutation rename(user: User, edit db: State, id: Text, change: Edit<Building>) -> Building {
  ballot = access.ballot(db, user, id, :arrange)
  building = change.over(ballot.building)
  db.ballots.put(id, Ballot { ..ballot, building })
  building
}

export mutation delete(user: User, edit db: State, id: Text) {
  _ = access.ballot(db, user, id, :arrange)
  db.ballots.remove(id)
}
