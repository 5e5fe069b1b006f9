# Notes

A *ballot* is one building's vote on one *quote*, which is the electrician's tree of questions. A *paper* is one owner's answers to all of them. A ballot goes from *drafting* to *quoted*, *voting* and *closed*.

## Open questions
- **Who may use the site?** Anyone can join and start a ballot, and one that has opened is kept for good. Two accounts can save 70 MB a day that way, so a few can fill a small server and stop it for everyone. A quota wouldn't help while accounts are free. Before it's public, consider joining by invitation (share/joining.stet).
- **Should the result show its counts?** The brief asks only for the job and its total. Everyone is shown every count, so a lone vote or a unanimous one gives away whole papers, and the chair sees who has voted and chooses when to close. Owners are warned. Hiding the counts would still leave the winning path.
- **What if the chair goes?** Nobody else can close voting, so it stays open for good. Staff can cause that by disabling the chair's account, and can stop an owner from voting in the same way. A ballot could have a second chair, or close on its date.
- **May a result have more than one next round?** "Start another round" works each time that it's pressed, so there can be two called "round 2", each with its own result. The chair can delete one that hasn't opened.
- **May someone take themselves off a ballot?** No, and being listed needs no consent, so a stranger can clutter anyone's list of buildings.
- **Does someone who owns two lots get two votes?** The brief counts owners, so each owner has one, and lot entitlements aren't used.
- **Is there a quorum?** The brief has none. The chair may close at any turnout, and the result says how many voted.
- **Is "the majority" more than half?** The brief's rule is "the most supported answer", so 3 votes beat 2 and 2.
- **May an owner skip a question?** The brief says that they vote on every branch, so a paper with a gap is refused.
- **Can an owner's mistyped address be corrected once voting opens?** No, since that would let the chair give someone's vote away. The chair can close the round and start another.
- **Should the turnout be hidden in a very small building?** Everyone sees how many have voted, so with two owners each can tell whether the other has.
- **Can a price be negative, as a rebate is?** The brief says "an added price", so it's $0 or more, after any rebate.

## Rules that must always hold
The result:
- The result follows the most supported answer at each question, starting from the first.
- It stops at a tie for first place. None of the tied answers, and nothing after them, is in the job.
- The total is the sum of the prices on that path, and of no others.
- Every paper counts in full at every question, whatever it said at the others.
- The total that's shown beside an answer is what the result would be if its path ended there.

The quote:
- Only the electrician writes the questions and prices.
- Once voting opens, nobody can change a question, a price, the electrician or who may vote, or delete the ballot.
- Voting doesn't open from a screen that has an older quote, or an older list of owners. The chair is shown all of both as they open it.

Voting:
- Only the chair opens and closes voting, and sets its dates. It doesn't open without an owner and a question.
- A closed ballot never reopens, or changes in any other way. A ballot's round never changes.
- Only a listed owner votes, only for themselves, and only while voting is open.
- An owner has one paper, which answers every question and is saved as it was sent. Voting again replaces it.
- The electrician is never the chair or an owner on the same ballot. The chair may be an owner.

Who sees what:
- An account has the address that was confirmed when it was made, and that never changes. An invited one can't be used until it's confirmed, and ADMIN_EMAIL is taken on trust.
- Only its chair, its electrician and its owners can see a ballot. The site's admins and staff can't.
- Nobody is shown another person's paper, and nobody sees a count of answers until voting has closed. The counts may then give a paper away (see the open questions).
- Only the electrician sees the quote while it's being drafted.
- Only the chair sees the other owners' email addresses, and which of them have voted. Owners see each other's names and lots, and the electrician sees only how many there are.

## Other rules
- Anyone who is signed in can start a ballot, and is its chair.
- The chair lists people by email address. Whoever has confirmed that address has the place, even if they join later.
- Prices are in Australian dollars, and include GST.
- Everyone on a ballot sees the chair's and the electrician's names and email addresses, and how many owners have voted.
- The electrician can take a quote back until voting opens. Changing the electrician deletes the quote.
- An answer can't be removed while a question follows it. Removing a question removes all that follow it.
- Two answers to one question can't differ only in case, spacing or invisible characters.
- The chair's "vote by" date is a request, and doesn't close voting. It can't be a day that has ended in Perth.
- Answers that haven't been sent last while the owner is on any of that ballot's tabs, and each tab says that they don't count yet. They aren't kept on the device, so the page asks before a reload or a link to elsewhere drops them. A phone may not ask at a reload.
- If nobody votes, nothing is decided, and the total is $0.
- The share per owner is the total split evenly among all the listed owners, to the nearest dollar.
- Another round is a new ballot with the same people and no quote. The electrician can copy any quote of their own into it.
- Emails go to the electrician when they're asked, the chair when the quote is sent, the owners when voting opens, and everyone when it closes. The chair can remind those who haven't voted, a day after they were last asked. An email that's held up is dropped if it no longer applies, as when its reader has voted since a reminder.
- A ballot has at most 60 owners and 40 questions. A question has 2 to 8 answers, and a price is at most $1,000,000.
- One person can chair at most 20 ballots that haven't opened, and cause at most 200 emails in a day (UTC), apart from those about a result.
