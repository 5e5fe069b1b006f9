// The chair's list of who takes part: one electrician, and the owners who may vote.
import calls { Seen }
import email { Email }
import fields
import server/backend { Tx, User }
import ../share/ballot { Ballot, Contact, Lot, Name, Owner, max_owners }
import ../share/quote { Quote }
import ./access
import ./notices
import ./state { State }

// `number` is their place in the list. The last two fields are none if the user may not know them.
pub data ListedOwner { number: Int, lot: Text, name: Text, email: Text?, has_voted: Bool? }

pub ListedOwner is fields.Fields

// Returns none for the electrician, who isn't told who the owners are.
export query owners(user: User, db: State, id: Text) -> List<ListedOwner>? {
  ballot = access.ballot(db, user, id, :view)
  allowed = access.allowed(db, user, ballot)
  if not allowed.has(:see_owners) { return none }

  var listed = List<ListedOwner>()
  for number, owner in ballot.owners {
    email: Text? = if allowed.has(:see_roll) { owner.email } else { none }
    has_voted = access.has_voted(db, user, id, ballot, owner.email)
    listed.push(ListedOwner { number, lot: owner.lot, name: owner.name, email, has_voted })
  }

  listed
}

export mutation add_owner(
  user: User,
  edit db: State,
  id: Text,
  lot: Lot,
  name: Name,
  email: Email,
) {
  ballot = access.ballot(db, user, id, :arrange)
  owner = Owner { lot, name, email: "{email}" }
  if ballot.has_part(owner.email, :owner) {
    fail calls.invalid("That owner is already listed. Each owner has one vote.", field: "email")
  }

  if ballot.has_part(owner.email, :electrician) {
    fail calls.invalid("That's the electrician, who can't vote on their own quote.", field: "email")
  }

  if ballot.owners.size >= max_owners {
    fail calls.invalid("A vote can have at most {max_owners} owners.")
  }

  db.ballots.put(id, Ballot { ..ballot, owners: ballot.owners + [owner] })
}

export mutation remove_owner(user: User, edit db: State, id: Text, email: Text) {
  ballot = access.ballot(db, user, id, :arrange)
  db.ballots.put(id, Ballot { ..ballot, owners: ballot.owners.filter(it => it.email != email) })
}

// `current` is the electrician whom the chair means to replace, if there is one.
export mutation appoint(
  user: User,
  edit db: State,
  edit tx: Tx,
  id: Text,
  current: Seen<Contact?>,
  name: Name,
  email: Email,
) {
  ballot = access.ballot(db, user, id, :arrange)
  current.check_unchanged(ballot.electrician)
  electrician = Contact { name, email: "{email}" }
  if ballot.has_part(electrician.email, :chair) or ballot.has_part(electrician.email, :owner) {
    fail calls.invalid("The electrician can't be the chair or an owner.", field: "email")
  }

  if ballot.has_part(electrician.email, :electrician) {
    db.ballots.put(id, Ballot { ..ballot, electrician })
  } else {
    // One electrician's prices aren't shown to another, or passed off as theirs.
    db.ballots.put(id, Ballot { ..ballot, electrician, quote: Quote {}, stage: :drafting })
    notices.queue(edit db, edit tx, id, :quote_wanted, [electrician.email])
  }
}
