# Notes

README.md explains the words that are used here, such as *ballot*, *paper* and *runoff*.

## Open questions
None.

## Rules that must always hold
The result:
- It follows the most supported answer at each question, starting from the first that's asked. It stops at a tie for first place, and none of the tied answers, or anything after them, is in the job.
- The total is the sum of the prices on that path, each once, and of no others.
- Every paper counts in full at every question that's asked, whatever it said at the others.
- The total that's shown beside an answer is what the result would be if its path ended there. Where a question follows an answer, the paper also shows the lowest and highest totals of the whole jobs through it.
- The two lists in "Who voted" have each listed owner exactly once between them, and "Voted" has as many as that round's turnout.
- A printed result has every question, note, answer, price, count and total that its screen has, whole.

A runoff:
- It has the same building, people, wording and prices as the result before it. Its path begins with exactly that result's steps, and goes on only through an answer that tied there.
- It asks the tied question, with only the answers that shared first place, and every question below those, with all of its answers.
- Only its own papers decide what it asks. No vote carries over.
- In a runoff of a runoff, what's settled stays settled, and what's out stays out.

The quote:
- Only the electrician writes the questions and prices.
- No question is added, edited or copied with two answers that differ only in case, white space, control characters, blank Braille cells or Unicode's default ignorable characters. A quote that was saved with such a pair can still be sent, voted on and run off.
- Once voting opens, nobody can change a question, a price, the electrician, who may vote or their addresses, or delete the ballot.
- Voting doesn't open from a screen that has an older quote, or an older list of owners. The chair is shown all of both as they open it, or hold a runoff.

Voting:
- Only the chair opens and closes voting, and sets its dates. It doesn't open without an owner and a question.
- A closed ballot never reopens, or changes in any other way. Nothing that's done to a later round, such as starting or deleting it, changes its job, counts or total.
- Only a listed owner votes, only for themselves, and only while voting is open.
- An owner has one paper, however many lots they own. It answers exactly what's asked, and is saved as it was sent. Voting again replaces it.
- The electrician is never the chair or an owner on the same ballot. The chair may be an owner.

Starting a ballot:
- A ballot's round never changes, and a result never has two next rounds, of either kind.
- With CHAIRS set, no new ballot is made for a chair who isn't on it, whatever their role on the site.

Who sees what:
- An account has the address that was confirmed when it was made, and that never changes. An invited one can't be used until it's confirmed, and ADMIN_EMAIL is taken on trust.
- Only its chair, its electrician and its owners can see a ballot. The site's admins and staff can't, and a link between rounds tells nobody about a ballot that they aren't on, not even that it exists.
- Nobody is shown the list in CHAIRS.
- Nobody is shown another person's paper, and nobody sees a count of answers until voting has closed.
- Only the electrician sees the quote while it's being drafted.
- Only the chair sees the other owners' email addresses, and which of them have voted. Owners see each other's names and lots. Everyone on a ballot sees its round's number, the chair's and the electrician's names and addresses, how many owners there are and how many have voted.

## Other rules
People:
- Whoever has confirmed a listed address has that place on the ballot, even if they join later. Only the chair can take them off it.
- CHAIRS ignores case and the spaces around each address. An empty entry, as after a last comma, isn't an address, and a server that won't start says why.
- Someone who isn't in CHAIRS isn't offered a vote, a new round or a runoff to start, and is refused with "Only approved chairs can start a vote on this site." They still run the ballots that they have.

The quote:
- Prices are in Australian dollars, and include GST. A range of totals is shown as one figure if its ends are equal.
- The electrician can take a quote back until voting opens. Changing the electrician deletes the quote.
- An answer is saved as it was typed, and can't be removed while a question follows it. Removing a question removes all that follow it.
- Wherever a question's note is shown or printed, its lines are as they were written, and long ones wrap.
- A "Yes" or "No" gets its question first whatever its case and the spaces around it. That's in a paper's conditions, "You didn't pick", "Your first choice", the result's heading, the settled steps in "Hold a runoff?", and where the editor says what a question follows.

Voting:
- There's no quorum, and the most votes wins even under half.
- The chair's "vote by" date is a request, and doesn't close voting. It can't be a day that has ended in Perth.
- The paper warns owners that the result's counts can give their answers away.
- Answers that haven't been sent last while the owner is on any of that ballot's tabs, and each tab says that they don't count yet. They aren't kept on the device, so the page asks before a reload or a link to elsewhere drops them. A phone may not ask at a reload.

The result:
- If nobody votes, the answers on offer at the first question asked are all tied. The total is $0, or in a runoff, that of the settled steps.
- A tied result says "Agreed so far" in place of "The job" and "Total", and that it isn't a whole job yet. It gives the lowest and highest totals of the whole jobs through the tied answers. Its chair is asked "Need to settle a tie, or vote on new prices?", and any other result's is asked "Need to vote on new prices?"
- The heading breaks between answers, and inside one only if it's too long for a line.
- The share per owner is split among all the listed owners, whether or not they voted. It isn't shown for a total of $0, or for a lone owner.
- The chair's result has "Who voted" just before "How every question went", even after a tie or if nobody voted. Its lists are headed as "Voted (3)" and "Didn't vote (2)", and an empty one says "Nobody". An entry reads "Unit 2 (Ann)", with no email address, in the order that the owners were listed.
- In print, the site's bar is left out, and "How every question went" begins a new page. The tree is a numbered list, in which each question has its answers right below it, and says which one it follows: "Question 3, after “6.6 kW” at question 2". Each answer has its total, or "Leads to question 3".

Next rounds:
- An ordinary next round is a new ballot with the same people, no quote and nothing settled. The electrician can copy any quote of their own into it, and gets all of a runoff's.
- Once a result has a next round, asking for either kind takes the chair to it. That makes nothing, emails nobody and isn't refused for CHAIRS, a limit, a date or the lack of a tie. Deleting an ordinary one before it opens lets the chair start either afresh.
- A result's link to its next round takes the place of the chair's buttons, and that round links back from all of its tabs.
- A round that was saved with no record of its result has no link back, and isn't any result's next round. So the result that it came from can still be given one, which has the same number.
- "Hold a runoff?" has its warning and its date above the tree, and both buttons stay in view while the rest scrolls.
- A runoff is marked "Runoff" on its page and in the list. Its paper shows the settled steps with their prices, and every total and range includes them. Its Quote tab has the whole quote, marks what's settled and what's out, and gives the possible totals of only the jobs that can still win.
- A runoff's result shows each settled step with the round that decided it, and that round's votes and turnout.

Emails:
- They go to the electrician when they're asked, the chair when the quote is sent, the owners when voting opens, and everyone when it closes. A runoff's opening email says that it's a runoff, and that they must vote again.
- The chair can remind those who haven't voted, a day after they were last asked.

Limits:
- A ballot has at most 60 owners and 40 questions. A question has 2 to 8 answers, and a price is from $0 to $1,000,000.
- One person can chair at most 20 ballots that haven't opened, and cause at most 200 emails in a day (UTC), apart from those about a result. A runoff opens at once, so the first of those limits doesn't apply to it.
