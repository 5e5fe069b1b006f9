# Notes

A *ballot* is one building's vote on one *quote*, which is the electrician's tree of questions. A *paper* is one owner's answers to all of them. A ballot goes from *drafting* to *quoted*, *voting* and *closed*.

## Open questions
- **Does someone who owns two lots get two votes?** The brief counts owners, so each owner has one, and lot entitlements aren't used.
- **Is there a quorum?** The brief has none. The chair may close at any turnout, and the result says how many voted.
- **Is "the majority" more than half?** The brief's rule is "the most supported answer", so 3 votes beat 2 and 2.
- **May an owner skip a question?** The brief says that they vote on every branch, so a paper with a gap is refused.
- **Can a price be negative, as a rebate is?** The brief says "an added price", so it's $0 or more, after any rebate.

## Rules that must always hold
The result:
- The result follows the most supported answer at each question, starting from the first.
- It stops at a tie for first place. None of the tied answers, and nothing after them, is in the job.
- The total is the sum of the prices on that path, and of no others.
- Every paper counts in full at every question, whatever it said at the others.

The quote:
- Only the electrician writes the questions and prices.
- Once voting opens, nobody can change a question, a price, the electrician or who may vote, or delete the ballot.
- Voting opens on just the quote and the owners that the chair was looking at.

Voting:
- Only the chair opens and closes voting, and a closed ballot never reopens.
- Only a listed owner votes, only for themselves, and only while voting is open.
- An owner has one paper, which answers every question. Voting again replaces it.
- The electrician is never the chair or an owner on the same ballot. The chair may be an owner.

Who sees what:
- Only its chair, its electrician and its owners can see a ballot. The site's admins and staff can't.
- Nobody is shown another person's paper, and nobody sees a count of answers until voting has closed.
- Only the electrician sees the quote while it's being drafted.
- Only the chair sees the owners' email addresses, and which of them have voted. Owners see each other's names and lots, and the electrician sees only how many there are.

## Other rules
- Anyone who is signed in can start a ballot, and is its chair.
- The chair lists people by email address. Whoever has confirmed that address has the place, even if they join later.
- Prices are in Australian dollars, and include GST.
