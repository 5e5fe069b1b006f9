// The chair's list of who takes part: one electrician, and the owners who may vote.
import calls { Seen }
import email { Email }
import fields
import server/backend { Tx, User }
import ../share/ballot { Ballot, Contact, Lot, Name, Owner, max_owners }
import ../share/quote { Quote }
import ./access
import ./notices
import ./state { State }

// `number` is their place in the list. The last two fields are none if the user may not know them.
pub data ListedOwner { number: Int, lot: Text, name: Text, email: Text?, has_voted: Bool? }

pub ListedOwner is fields.Fields

// Returns none for the electrician, who isn't told who the owners are.
export query owners(user: User, db: State, id: Text) -> List<ListedOwner>? {
  claim if succeeds { is_roll_for(result, db, user, id) }

  ballot = access.ballot(db, user, id, :view)
  allowed = access.allowed(db, user, ballot)
  if not allowed.has(:see_owners) { return none }

  List.filled_by(ballot.owners.size, number => {
    owner = ballot.owners[number]
    email: Text? = if allowed.has(:see_roll) { owner.email } else { none }
    has_voted = access.has_voted(db, user, id, ballot, owner.email)
    ListedOwner { number, lot: owner.lot, name: owner.name, email, has_voted }
  })
}

spec fn is_roll_for(found: List<ListedOwner>?, db: State, user: User, id: Str) -> Bool {
  ballot = db.ballots.row(id) else return false
  own = db.accounts.row(user.id) else return false
  listed = found else return ballot.electrician?.email == own.email
  is_chair = own.email == ballot.chair.email
  ballot.electrician?.email != own.email
    and listed.size == ballot.owners.size
    and every i, owner in ballot.owners {
      has_voted = db.papers.row((id, owner.email)) is not none
      listed[i] == ListedOwner {
        number: i,
        lot: owner.lot,
        name: owner.name,
        email: if is_chair { some(owner.email) } else { none },
        has_voted: if is_chair or own.email == owner.email { some(has_voted) } else { none },
      }
    }
}

export mutation add_owner(
  user: User,
  edit db: State,
  id: Text,
  lot: Lot,
  name: Name,
  email: Email,
) {
  ballot = access.ballot(db, user, id, :arrange)
  owner = Owner { lot, name, email: "{email}" }
  if ballot.has_part(owner.email, :owner) {
    fail calls.invalid("That owner is already listed. Each owner has one vote.", field: "email")
  }

  if ballot.has_part(owner.email, :electrician) {
    fail calls.invalid("That's the electrician, who can't vote on their own quote.", field: "email")
  }

  if ballot.owners.size >= max_owners {
    fail calls.invalid("A vote can have at most {max_owners} owners.")
  }

  db.ballots.put(id, Ballot { ..ballot, owners: ballot.owners + [owner] })
}

export mutation remove_owner(user: User, edit db: State, id: Text, email: Text) {
  ballot = access.ballot(db, user, id, :arrange)
  db.ballots.put(id, Ballot { ..ballot, owners: ballot.owners.filter(it => it.email != email) })
}

// `current` is the electrician whom the chair means to replace, if there is one.
export mutation appoint(
  user: User,
  edit db: State,
  edit tx: Tx,
  id: Text,
  current: Seen<Contact?>,
  name: Name,
  email: Email,
) {
  ballot = access.ballot(db, user, id, :arrange)
  current.check_unchanged(ballot.electrician)
  electrician = Contact { name, email: "{email}" }
  if ballot.has_part(electrician.email, :chair) or ballot.has_part(electrician.email, :owner) {
    fail calls.invalid("The electrician can't be the chair or an owner.", field: "email")
  }

  if ballot.has_part(electrician.email, :electrician) {
    db.ballots.put(id, Ballot { ..ballot, electrician })
  } else {
    // One electrician's prices aren't shown to another, or passed off as theirs.
    db.ballots.put(id, Ballot { ..ballot, electrician, quote: Quote {}, stage: :drafting })
    notices.queue(edit db, edit tx, id, :quote_wanted, [electrician.email])
  }
}
