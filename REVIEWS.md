# Reviews

## 2027-01-09, at 88269c9
I found two small bugs, and no wrong job, count or total, no lost vote and no leak.

### What I tried
I used the built server and Chromium, and a scene where a day had to pass.
- **The figures:** 39 rounds on random quotes with cents, 15 of them runoffs, against a model of my own. The papers, ranges, ties, counts, shares and "Who voted" all agreed with it.
- **The server:** a stranger and an admin calling about a ballot, votes racing the close and then a kill, and odd addresses, prices, dates, names and answer ids.
- **The page:** two tabs, Back, a reload, a double click, a slow network, and a quote that changed under "Open voting?". With 60 owners and 40 questions of 8 answers, no screen took over two seconds.
- **Print and mail:** A4 PDFs of jobs, ties and runoffs, also in dark mode. A relay that refused some addresses, or was down across a restart.

### Bugs
1. **The printed result cuts off prices and counts from the tenth question of a branch.**
   - Input: a quote of 12 questions, each "Yes" at $1,250 or "No" at $0, and each following the last one's "Yes". Three owners say yes to all. The chair closes it, and prints on A4.
   - Right: "How every question went" prints every price and count whole. NOTES.md says "The result shows every count, so that owners can check it", and allows 40 questions. Paper can't be scrolled.
   - Seen: question 10's price prints as "+$1,25", and question 11's as "+$1". Question 12 has no price and no count. "Would have been $11,250" prints as "Would have been $11,2". Nothing warns of it. A branch of nine questions prints whole, and one of 40 has whole questions missing. The job's own table isn't cut.
2. **Two answers to one question can differ only in spacing.**
   - Input: the electrician writes "Which size?", with the answers "6.6 kW" and "6.6kW".
   - Right: it's refused. NOTES.md says "Two answers to one question can't differ only in case, spacing or invisible characters", and owners who want that size would be split between the two.
   - Seen: it's saved, sent and opened with both. "No battery" is also accepted beside the same words followed by U+2800, a blank Braille cell, or by the control character U+0001.

### For the owner to decide
I saw each of these. They look deliberate, or no rule forbids them, but they could hurt someone.
- **The printout can give an owner's answers away.** If only Cath and Ann vote, the counts less Cath's own answers are Ann's whole paper, and "Who voted" names her. After a lone or unanimous vote, anyone who reads the minutes can tell. The paper warns of the counts, but says that they come "with no names".
- **A mistyped address costs an owner their vote, and the minutes say that they didn't vote.** Bo, listed as boo@example.com, can't see the ballot, and once it's open the chair can't correct or delete it. She isn't told when the relay refuses an address.
- **The chair can decide alone.** With votes asked for by 1 February, she voted and closed it on 9 January. The result says "The owners have decided", above "1 of 4 owners voted". She can also list a second address of her own under another owner's name, and only she sees that address.
- **Without CHAIRS, a stranger can imitate a building's vote.** One who joined as "Cath" started a second "Banksia Court". An owner's list had two identical cards, and the site emailed them "Cath asks you to vote". The chair's address, on the People tab, tells the two apart.
- **If the chair's account is disabled or lost, the votes that are in are never counted.** Neither an owner nor an admin can close the ballot.
- **A runoff's emails can mislead.** Its reminder doesn't mention the runoff, and tells someone who voted in round 1 "you haven't voted on solar yet", so they may ignore it. If its opening email is held up, it still says "you must vote again" to an owner who has voted in the runoff since.
