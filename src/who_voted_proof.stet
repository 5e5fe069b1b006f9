// Proves that the roll, from which the page lists who voted, agrees with the result's turnout.
// Nothing calls this. who_voted.tests checks the lists on the page.
import server/backend { User }
import ./roll
import ./state { State }
import ./voting

// The chair is told of every owner whether they voted, and as many did as the result says. This
// takes it that every paper is a listed owner's, since `State.rules` lets nobody else save one, and
// locks the list before then.
pub fn agrees_with_turnout(db: State, user: User, id: Text) -> ProofOnly<Bool> fails nothing {
  claim result

  email = db.accounts.get(user.id)?.email else return proof_only(true)
  ballot = db.ballots.get(id) else return proof_only(true)
  if email != ballot.chair.email or ballot.stage is not :closed { return proof_only(true) }

  signed = db.papers.keys_in(:under(id)).map(key => key.1)
  if not signed.all(it => ballot.has_part(it, :owner)) { return proof_only(true) }

  listed = (roll.owners(user, db, id) catch _ { none }) else return proof_only(false)
  tally = (voting.tally(user, db, id) catch _ { none }) else return proof_only(false)

  voters = ballot.owners.filter(it => db.papers.has((id, it.email))).map(it => it.email)
  prove listed.count(it => it.has_voted == true) == voters.size by {
    counts_alike(
      listed,
      ballot.owners,
      it => it.has_voted == true,
      it => db.papers.row((id, it.email)) is not none,
    )
  }

  // Each list has the other's addresses, once each, so they're the same size.
  proof pigeonhole(voters, it => it, signed)
  proof pigeonhole(signed, it => it, voters)

  proof_only(
    listed.all(it => it.has_voted is not none)
      and listed.count(it => it.has_voted == true) == tally.paper_count
  )
}

proof fn counts_alike<A: Exact, B: Exact>(xs: [A], ys: [B], f: fn(A) -> Bool, g: fn(B) -> Bool) {
  require xs.size == ys.size, every i in 0..xs.size { f(xs[i]) == g(ys[i]) }

  claim xs.count(f) == ys.count(g)

  if xs.size > 0 { counts_alike(xs[1..], ys[1..], f, g) }
}
