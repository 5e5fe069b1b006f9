// The chair opens voting, each owner hands in a paper, and the chair closes it.
import calls { Seen }
import time
import server/backend { Tx, User }
import server/private_rows { Private }
import ../share/agenda { Runoff }
import ../share/ballot { Ballot, Contact, Owner }
import ../share/outcome { Paper, answers_it_all, is_complete }
import ../share/quote { Quote }
import ../share/tally { Tally }
import ./access
import ./notices
import ./state { Cast, State }

// All that opening the vote will lock.
pub data Proposal { electrician: Contact?, owners: List<Owner>, quote: Quote }

fn proposal_in(ballot: Ballot) -> Proposal {
  Proposal { electrician: ballot.electrician, owners: ballot.owners, quote: ballot.quote }
}

// Returns none unless the user may open voting now.
export query proposal(user: User, db: State, id: Text) -> Proposal? {
  claim if succeeds and db.ballots.row(id) is some(saved) {
    may_open = saved.stage is :quoted and db.accounts.row(user.id)?.email == saved.chair.email
    result == if may_open { some(proposal_in(saved)) } else { none }
  }

  ballot = access.ballot(db, user, id, :view)
  if access.allowed(db, user, ballot).has(:open) { proposal_in(ballot) } else { none }
}

// `vote_by` is only a request. Voting stays open until the chair closes it.
export mutation open(
  user: User,
  edit db: State,
  edit tx: Tx,
  id: Text,
  seen: Seen<Proposal>,
  vote_by: time.Date?,
) {
  // What's locked is what the chair was looking at.
  claim if succeeds {
    db.ballots.row(id) is some(opened)
      and opened.stage is :voting
      and opened.quote == seen.value.quote
      and opened.owners == seen.value.owners
      and opened.electrician == seen.value.electrician
  }

  ballot = access.ballot(db, user, id, :open)
  seen.check_unchanged(proposal_in(ballot), message: changed_message)
  check_can_open(ballot, vote_by, tx.now)
  db.ballots.put(id, Ballot { ..ballot, stage: :voting, vote_by, asked_at: tx.now })
  notices.queue(edit db, edit tx, id, :voting_opened, ballot.owners.map(owner => owner.email))
}

pub fn check_can_open(ballot: Ballot, vote_by: time.Date?, now: Moment) {
  if ballot.quote.is_empty() { fail calls.invalid("The quote has no questions.") }
  if ballot.owners.is_empty() {
    fail calls.invalid("List the owners before you open voting.")
  }

  if vote_by is some(day) and day < today_in_perth(now) {
    fail calls.invalid("That date has passed.", field: "vote_by")
  }
}

const changed_message = "The quote or the owners have changed since you saw them. Check them again."

// Perth is the last of the capitals to finish each day, and it has no daylight saving.
fn today_in_perth(now: Moment) -> time.Date { time.date(now + 8h) }

// Returns none for an ordinary round.
export query runoff(user: User, db: State, id: Text) -> Runoff? {
  claim succeeds == access.is_on_ballot(db, user, id)
  claim if succeeds { result == db.ballots.row(id)?.runoff }

  access.ballot(db, user, id, :view).runoff
}

export query my_paper(user: User, db: State, id: Text) -> Paper? {
  claim succeeds == access.is_on_ballot(db, user, id)
  claim if succeeds { identical(result, access.paper_of_user(db, user, id)) }

  access.own_paper(db, user, id)
}

// `previous` is the paper that this one replaces, so a vote that's delayed can't undo a later one.
export mutation cast(user: User, edit db: State, id: Text, previous: Seen<Paper?>, paper: Paper) {
  claim succeeds
    == (is_valid_vote(old db, user, id, paper)
      and previous.value == access.paper_of_user(old db, user, id))

  // It's saved exactly as it was sent, and nothing else changes.
  claim if succeeds {
    identical(access.paper_of_user(db, user, id), some(paper))
      and db.accounts.row(user.id) is some(own)
      and db.papers.differs_only_at((old db).papers, (id, own.email))
      and identical(db, State { ..old db, papers: db.papers })
  }

  claim never panics except [access.account]

  ballot = access.ballot(db, user, id, :vote)
  previous.check_unchanged(
    access.own_paper(db, user, id),
    message: "You've voted on another screen since you opened this one. Send this vote again to replace that.",
  )
  if not is_complete(paper, ballot.agenda()) {
    if ballot.runoff is not none {
      fail calls.invalid("Answer just what this runoff asks, and all of it.")
    }

    fail calls.invalid(
      "Answer every question, even on the branches that you hope won't be reached."
    )
  }

  email = access.account(db, user).email
  db.papers.put((id, email), Private(email, Cast { paper }))
}

// A listed owner is handing in a complete paper, while voting is open.
spec fn is_valid_vote(db: State, user: User, id: Str, paper: Paper) -> Bool {
  db.accounts.row(user.id) is some(own)
    and db.ballots.row(id) is some(ballot)
    and ballot.stage is :voting
    and answers_it_all(paper, ballot.agenda())
    and any owner in ballot.owners { owner.email == own.email }
}

// Emails the owners who haven't voted, and returns how many that is.
export mutation remind(user: User, edit db: State, edit tx: Tx, id: Text) -> Int {
  ballot = access.ballot(db, user, id, :remind)
  if ballot.asked_at is some(asked_at) and tx.now - asked_at < 24h {
    fail calls.invalid("The owners were emailed less than a day ago. Give them a little longer.")
  }

  missing = ballot.owners
    .map(owner => owner.email)
    .filter(email => access.has_voted(db, user, id, ballot, email) == false)
  db.ballots.put(id, Ballot { ..ballot, asked_at: tx.now })
  notices.queue(edit db, edit tx, id, :reminder, missing)
  missing.size
}

export mutation close(user: User, edit db: State, edit tx: Tx, id: Text) {
  claim succeeds
    == ((old db).ballots.row(id) is some(was)
      and was.stage is :voting
      and (old db).accounts.row(user.id)?.email == was.chair.email)

  claim if succeeds {
    db.ballots.row(id)?.stage == :closed and identical(db.papers, (old db).papers)
  }

  ballot = access.ballot(db, user, id, :close)
  db.ballots.put(id, Ballot { ..ballot, stage: :closed, closed_at: tx.now })
  notices.queue(edit db, edit tx, id, :voting_closed, ballot.everyone())
}

// Returns none until voting has closed.
export query tally(user: User, db: State, id: Text) -> Tally? {
  claim succeeds == access.is_on_ballot(db, user, id)
  claim if succeeds { access.is_tally_of(result, db, id) }

  access.tally(db, user, id)
}
