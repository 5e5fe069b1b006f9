// The electrician writes the quote, and sends it to the chair.
import calls { Edit, Seen }
import server/backend { Tx, User }
import ../share/ballot { Ballot }
import ../share/quote { Choice, Question, Quote, Wording }
import ../share/usual_quote { usual_quote }
import ./access
import ./notices
import ./quote_edits
import ./state { State }

// Returns none if the quote is a draft, and the user isn't its electrician.
export query get(user: User, db: State, id: Text) -> Quote? { access.quote(db, user, id) }

export mutation start_from_usual(user: User, edit db: State, id: Text) {
  var ballot = access.ballot(db, user, id, :write_quote)
  quote_edits.graft(edit ballot.quote, none, usual_quote().branch(none))
  db.ballots.put(id, ballot)
}

pub data EarlierQuote { key id: Text, building: Text, round: Int }

export query earlier(user: User, db: State) -> List<EarlierQuote> {
  claim succeeds and every listed in result {
    is_electrician(db, user, listed.id)
      and db.ballots.row(listed.id) is some(saved)
      and listed
        == EarlierQuote { id: listed.id, building: saved.building.name, round: saved.round }
  }

  claim succeeds and every id: Text {
    has_questions = db.ballots.row(id)?.quote.is_empty() == false
    (has_questions and is_electrician(db, user, id)) == any listed in result { listed.id == id }
  }

  access.ballot_ids(db, user).filter_map(id => {
    ballot = try access.quoted_ballot(db, user, id)
    EarlierQuote { id, building: ballot.building.name, round: ballot.round }
  })
}

export mutation start_from_earlier(user: User, edit db: State, id: Text, earlier_id: Text) {
  // Nobody can read another's prices by copying them.
  claim if succeeds { is_electrician(old db, user, earlier_id) }

  var ballot = access.ballot(db, user, id, :write_quote)
  source = access.quoted_ballot(db, user, earlier_id)
    else fail calls.not_found("That isn't one of your quotes any more.")
  quote_edits.graft(edit ballot.quote, none, source.quote.branch(none))
  db.ballots.put(id, ballot)
}

export mutation add_question(
  user: User,
  edit db: State,
  id: Text,
  follows: Choice?,
  wording: Wording,
) {
  var ballot = access.ballot(db, user, id, :write_quote)
  _ = quote_edits.add(edit ballot.quote, follows, wording)
  db.ballots.put(id, ballot)
}

export mutation edit_question(
  user: User,
  edit db: State,
  id: Text,
  question_id: Int,
  change: Edit<Wording>,
) -> Wording {
  var ballot = access.ballot(db, user, id, :write_quote)
  wording = change.over(quote_edits.find(ballot.quote, question_id).wording)
  quote_edits.reword(edit ballot.quote, question_id, wording)
  db.ballots.put(id, ballot)
  wording
}

// `seen` has the question and all that hang from it, since those are removed too.
export mutation remove_question(
  user: User,
  edit db: State,
  id: Text,
  question_id: Int,
  seen: Seen<List<Question>>,
) {
  var ballot = access.ballot(db, user, id, :write_quote)
  seen.check_unchanged(quote_edits.branch_from(ballot.quote, question_id))
  quote_edits.remove(edit ballot.quote, question_id)
  db.ballots.put(id, ballot)
}

// Asks a question again after another answer, along with all that hang from it.
export mutation copy_question(
  user: User,
  edit db: State,
  id: Text,
  question_id: Int,
  follows: Choice,
) {
  var ballot = access.ballot(db, user, id, :write_quote)
  branch = quote_edits.branch_from(ballot.quote, question_id)
  quote_edits.graft(edit ballot.quote, follows, branch)
  db.ballots.put(id, ballot)
}

export mutation send(user: User, edit db: State, edit tx: Tx, id: Text, seen: Seen<Quote>) {
  ballot = access.ballot(db, user, id, :write_quote)
  seen.check_unchanged(ballot.quote)
  if ballot.quote.is_empty() { fail calls.invalid("Write at least one question first.") }
  db.ballots.put(id, Ballot { ..ballot, stage: :quoted })
  notices.queue(edit db, edit tx, id, :quote_sent, [ballot.chair.email])
}

export mutation take_back(user: User, edit db: State, id: Text) {
  ballot = access.ballot(db, user, id, :take_back_quote)
  db.ballots.put(id, Ballot { ..ballot, stage: :drafting })
}

spec fn is_electrician(db: State, user: User, id: Str) -> Bool {
  db.accounts.row(user.id) is some(own) and db.ballots.row(id)?.electrician?.email == own.email
}
