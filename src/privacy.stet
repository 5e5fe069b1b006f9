// Proves that what's hidden from someone makes no difference to what they're sent. Each function
// asks a query, changes a secret, and asks again. Nothing calls them.
import calls { CallError }
import error
import server/backend { User }
import server/private_rows { Private }
import ../share/agenda { Runoff }
import ../share/ballot { Ballot, Owner, Part }
import ../share/outcome { Paper }
import ../share/quote { Quote }
import ../share/tally { Tally }
import ./access
import ./ballots { RoundLinks, Summary }
import ./permissions { Action, allowed_for, refusal }
import ./quotes
import ./roll { ListedOwner }
import ./state { Cast, State }
import ./voting { Proposal }

// Every query that takes a ballot's id. Add a case for each new one. `permission` is the test that
// each mutation of a ballot begins with.
pub type Kind =
  | summary
  | round_links
  | owners
  | quote
  | proposal
  | runoff
  | my_paper
  | tally
  | permission(Action)

// The id may be any ballot's, and not just that of the one with the secret.
pub data Query { user: User, kind: Kind, id: Text }

type Reply =
  | summary(Summary)
  | round_links(RoundLinks)
  | owners(List<ListedOwner>?)
  | quote(Quote?)
  | proposal(Proposal?)
  | runoff(Runoff?)
  | my_paper(Paper?)
  | tally(Tally?)
  | permitted
  | refused(CallError)
  | failed(error.Error)

fn reply_to(db: State, query: Query) -> Reply {
  answer(db, query) catch failure {
    match failure {
      CallError(reason) => :refused(reason)
      error.Error(fault) => :failed(fault)
    }
  }
}

fn answer(db: State, query: Query) -> Reply {
  Query { user, kind, id } = query
  match kind {
    :summary => :summary(ballots.summary(user, db, id))
    :round_links => :round_links(ballots.round_links(user, db, id))
    :owners => :owners(roll.owners(user, db, id))
    :quote => :quote(quotes.get(user, db, id))
    :proposal => :proposal(voting.proposal(user, db, id))
    :runoff => :runoff(voting.runoff(user, db, id))
    :my_paper => :my_paper(voting.my_paper(user, db, id))
    :tally => :tally(voting.tally(user, db, id))
    :permission(action) => {
      _ = access.ballot(db, user, id, action)
      :permitted
    }
  }
}

// Someone who isn't on a ballot can't tell it from one that doesn't exist.
pub fn hides_ballot(edit db: State, query: Query, id: Text) -> ProofOnly<Bool> fails nothing {
  claim result

  email = db.accounts.get(query.user.id)?.email else return proof_only(true)
  ballot = db.ballots.get(id) else return proof_only(true)
  if ballot.chair.email == email or ballot.electrician?.email == email { return proof_only(true) }
  if ballot.owners.any(owner => owner.email == email) { return proof_only(true) }

  before = reply_to(db, query)
  db.ballots.remove(id)
  after = reply_to(db, query)
  proof agree_for_each_kind(query.kind, before, after)
  proof_only(identical(before, after))
}

// Only the electrician can tell what's in a draft.
pub fn hides_draft(edit db: State, query: Query, id: Text, other: Quote) -> ProofOnly<Bool>
    fails nothing {
  claim result

  email = db.accounts.get(query.user.id)?.email else return proof_only(true)
  ballot = db.ballots.get(id) else return proof_only(true)
  if ballot.stage is not :drafting or ballot.electrician?.email == email { return proof_only(true) }

  before = reply_to(db, query)
  db.ballots.put(id, Ballot { ..ballot, quote: other })
  after = reply_to(db, query)
  proof agree_for_each_kind(query.kind, before, after)
  proof_only(identical(before, after))
}

// The electrician can tell how many owners there are, and nothing else about them.
pub fn hides_owners(edit db: State, query: Query, id: Text, others: List<Owner>) -> ProofOnly<Bool>
    fails nothing {
  claim result

  email = db.accounts.get(query.user.id)?.email else return proof_only(true)
  ballot = db.ballots.get(id) else return proof_only(true)
  if ballot.electrician?.email != email or others.size != ballot.owners.size {
    return proof_only(true)
  }

  // allow(slow-guard): this never runs.
  changed = Ballot { ..copy ballot, owners: others }
  proof has_same_rights(ballot, changed, email)

  before = reply_to(db, query)
  db.ballots.put(id, changed)
  after = reply_to(db, query)
  proof agree_for_each_kind(query.kind, before, after)
  proof_only(identical(before, after))
}

// Only the chair can tell what another owner's email address is.
pub fn hides_address(
  edit db: State,
  query: Query,
  id: Text,
  number: Int,
  other: Text,
) -> ProofOnly<Bool> fails nothing {
  claim result

  email = db.accounts.get(query.user.id)?.email else return proof_only(true)
  ballot = db.ballots.get(id) else return proof_only(true)
  owner = ballot.owners.get(number) else return proof_only(true)
  if email == ballot.chair.email or email == owner.email or email == other {
    return proof_only(true)
  }

  var owners = copy ballot.owners
  owners[number].email = other

  // allow(slow-guard): this never runs.
  changed = Ballot { ..copy ballot, owners }
  proof has_same_rights(ballot, changed, email)

  before = reply_to(db, query)
  db.ballots.put(id, changed)
  after = reply_to(db, query)
  proof agree_for_each_kind(query.kind, before, after)
  proof_only(identical(before, after))
}

// Nobody else can tell what an owner answered, except from a count.
pub fn hides_answers(
  edit db: State,
  query: Query,
  id: Text,
  voter: Text,
  other: Paper,
) -> ProofOnly<Bool> fails nothing {
  claim result

  email = db.accounts.get(query.user.id)?.email else return proof_only(true)
  if email == voter or not db.papers.has((id, voter)) { return proof_only(true) }
  if is_for_a_count(db, query) { return proof_only(true) }

  before = reply_to(db, query)
  db.papers.put((id, voter), Private(voter, Cast { paper: other }))
  after = reply_to(db, query)
  proof agree_for_each_kind(query.kind, before, after)
  proof_only(identical(before, after))
}

// Only the chair can tell which of two other owners has voted.
pub fn hides_who_voted(
  edit db: State,
  query: Query,
  id: Text,
  voter: Text,
  absent: Text,
  other: Paper,
) -> ProofOnly<Bool> fails nothing {
  claim result

  email = db.accounts.get(query.user.id)?.email else return proof_only(true)
  if db.ballots.get(id)?.chair.email == email or email == voter or email == absent {
    return proof_only(true)
  }

  if not db.papers.has((id, voter)) or db.papers.has((id, absent)) { return proof_only(true) }
  if is_for_a_count(db, query) { return proof_only(true) }

  before = reply_to(db, query)
  db.papers.remove((id, voter))
  db.papers.put((id, absent), Private(absent, Cast { paper: other }))
  after = reply_to(db, query)
  proof agree_for_each_kind(query.kind, before, after)
  proof_only(identical(before, after))
}

// A closed ballot's tally is meant to depend on its papers. `voting.tally` claims what's in it.
fn is_for_a_count(db: State, query: Query) -> Bool {
  query.kind is :tally and db.ballots.get(query.id)?.stage == :closed
}

// Each `require` is a search of its own, and one search for them all takes too long.
proof fn agree_for_each_kind(kind: Kind, before: Reply, after: Reply) {
  require if kind is :summary { identical(before, after) }
  require if kind is :round_links { identical(before, after) }
  require if kind is :owners { identical(before, after) }
  require if kind is :quote { identical(before, after) }
  require if kind is :proposal { identical(before, after) }
  require if kind is :runoff { identical(before, after) }
  require if kind is :my_paper { identical(before, after) }
  require if kind is :tally { identical(before, after) }
  require if kind is :permission(_) { identical(before, after) }

  claim identical(before, after)
}

proof fn has_same_rights(a: Ballot, b: Ballot, email: Str) {
  require a.stage == b.stage, a.chair == b.chair, a.electrician == b.electrician
  require a.has_part(email, :owner) == b.has_part(email, :owner)

  claim identical(a.parts_of(email), b.parts_of(email))
  claim identical(allowed_for(a, email), allowed_for(b, email))

  prove every part: Part { a.has_part(email, part) == b.has_part(email, part) }
  prove every action: Action { refusal(a, email, action) == refusal(b, email, action) }

  filter_same(Part.all, it => a.has_part(email, it), it => b.has_part(email, it))
  filter_same(Action.all, it => refusal(a, email, it) is none, it => refusal(b, email, it) is none)
}
