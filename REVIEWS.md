# Reviews

## 2027-01-09, at 88269c9
I found two small bugs, and no wrong job, count or total, no lost vote and no leak.

### What I tried
I used the built server and Chromium, and a scene where a day had to pass.
- **The figures:** 39 rounds on random quotes with cents, 15 of them runoffs, against a model of my own. The papers, ranges, ties, counts, shares and "Who voted" all agreed with it.
- **The server:** a stranger and an admin calling about a ballot, votes racing the close and then a kill, and odd addresses, prices, dates, names and answer ids.
- **The page:** two tabs, Back, a reload, a double click, a slow network, and a quote that changed under "Open voting?". With 60 owners and 40 questions of 8 answers, no screen took over two seconds.
- **Print and mail:** A4 PDFs of jobs, ties and runoffs, also in dark mode. A relay that refused some addresses, or was down across a restart.

### Bugs
1. **The printed result cuts off prices and counts from the tenth question of a branch.**
   - Input: a quote of 12 questions, each "Yes" at $1,250 or "No" at $0, and each following the last one's "Yes". Three owners say yes to all. The chair closes it, and prints on A4.
   - Right: "How every question went" prints every price and count whole. NOTES.md says "The result shows every count, so that owners can check it", and allows 40 questions. Paper can't be scrolled.
   - Seen: question 10's price prints as "+$1,25", and question 11's as "+$1". Question 12 has no price and no count. "Would have been $11,250" prints as "Would have been $11,2". Nothing warns of it. A branch of nine questions prints whole, and one of 40 has whole questions missing. The job's own table isn't cut.
2. **Two answers to one question can differ only in spacing.**
   - Input: the electrician writes "Which size?", with the answers "6.6 kW" and "6.6kW".
   - Right: it's refused. NOTES.md says "Two answers to one question can't differ only in case, spacing or invisible characters", and owners who want that size would be split between the two.
   - Seen: it's saved, sent and opened with both. "No battery" is also accepted beside the same words followed by U+2800, a blank Braille cell, or by the control character U+0001.

### For the owner to decide
I saw each of these. They look deliberate, or no rule forbids them, but they could hurt someone.
- **The printout can give an owner's answers away.** If only Cath and Ann vote, the counts less Cath's own answers are Ann's whole paper, and "Who voted" names her. After a lone or unanimous vote, anyone who reads the minutes can tell. The paper warns of the counts, but says that they come "with no names".
- **A mistyped address costs an owner their vote, and the minutes say that they didn't vote.** Bo, listed as boo@example.com, can't see the ballot, and once it's open the chair can't correct or delete it. She isn't told when the relay refuses an address.
- **The chair can decide alone.** With votes asked for by 1 February, she voted and closed it on 9 January. The result says "The owners have decided", above "1 of 4 owners voted". She can also list a second address of her own under another owner's name, and only she sees that address.
- **Without CHAIRS, a stranger can imitate a building's vote.** One who joined as "Cath" started a second "Banksia Court". An owner's list had two identical cards, and the site emailed them "Cath asks you to vote". The chair's address, on the People tab, tells the two apart.
- **If the chair's account is disabled or lost, the votes that are in are never counted.** Neither an owner nor an admin can close the ballot.
- **A runoff's emails can mislead.** Its reminder doesn't mention the runoff, and tells someone who voted in round 1 "you haven't voted on solar yet", so they may ignore it. If its opening email is held up, it still says "you must vote again" to an owner who has voted in the runoff since.

## 2027-01-09, at a9dbe83
A second look at the same code, where the review above didn't go. I found two more small bugs, and no wrong job, count or total, no lost vote and no leak. The two bugs above aren't fixed.

### What I tried
I used the built server and Chromium, and a scene where a week had to pass.
- **An upgrade** from the build at 5690b15, with a closed, an open and a quoted ballot, and a page left open across it. Every count was kept, the old page's vote went in, and an old tie could have a runoff.
- **Accounts:** invitations, resets, disabling, staff acting on an admin, guessed passwords, and CHAIRS. A session that ended, or changed hands, over a half-filled paper.
- **The electrician's editor:** one question edited in two tabs, an answer removed among bad prices, and prices typed in five browser languages. "2,400" was never misread.
- **The page:** a double click on "Remove", a jump through history under "Close voting?", voting offline, and an owner removed or a ballot deleted while on screen. At 390 pixels, the overview and the result scroll sideways if names and texts are at their limits with no spaces.
- **Print and mail:** the text on each page of A4 PDFs, up to 60 owners and a wide tree of 40 questions, where nothing was missing. A relay that put off ten addresses, line breaks in names, and the daily limit.
- **The released server's data:** missing, linked, in use, with a bit flipped, and cut short. A log that's cut short loses the votes in the missing part, and the server warns of it as it starts.

I couldn't try `out/backup`, since `stet deploy docker` needs a tool that isn't on this machine. I used no browser but Chromium.

### Bugs
1. **A note's lines are run together, which garbles its figures.**
   - Input: in "Note for the owners", which takes several lines, the electrician writes "Panels: 15", "440 W each", a blank line, "Warranty in years: 10" and "2 site visits", each on its own line.
   - Right: the owners see those lines apart. The form takes them and the server saves them, and they're part of the quote that's voted on.
   - Seen: the paper and the Quote tab both say "Panels: 15 440 W each Warranty in years: 10 2 site visits".
2. **A dozen owners on the usual quote don't always print on one page.**
   - Input: the building is "The Owners – Strata Plan No. 48213, Banksia Court Apartments", at "14 Wattle Street, Brunswick VIC". It has Units 1 to 12, with names of about 20 characters, such as "Margaret Papadopoulos". Two vote for panels and 13.2 kW, and split on the battery. The chair closes it, and prints on A4 with 1 cm margins.
   - Right: one page. NOTES.md says "A small building's job and both lists print on one A4 page, as for a dozen owners on the usual quote."
   - Seen: the first page has nine entries under "Didn't vote (10)", and "Unit 12 (Smith Family Super Fund)" is alone on a second. It fits if the building's name takes one line.

### For the owner to decide
I saw each of these, and no rule forbids them.
- **A result that has been replaced still reads as final.** Round 1 chose a $29,100 job, and round 2, with another electrician, chose no panels. Round 1's printout doesn't mention a later round, even for the chair. The first electrician still sees "The owners have decided" and "The job", with no sign that it's off.
- **Yes and No answers lose their questions.** With "Install panels?", "Add a battery?" and "Add an EV charger?", the paper introduces the third with "If the building picks Yes No". "Your first choice" lists "Yes $1,000" and "Yes $2,000", and the result's heading is "Yes → No → Yes".
- **An expired invitation keeps an owner from voting.** Once staff's invitation is a week old, its link fails, joining is refused, and "Forgot your password?" sends nothing. They're told to ask for another, which a chair who isn't staff can't give. Staff can also disable an owner while a vote is open.
- **The example prices can be sent as a real quote.** After "Start from the usual questions", nothing marks them as examples, and "Send this quote to Cath?" doesn't say which are unchanged.
- **A tie at the first question has no Print button,** though its chair has "Who voted" to print for the minutes. She has to use the browser's own menu.
- **A page break can part an answer from its figures.** On the usual quote's runoff, the last page begins with "Would have been $13,600", just above "No panels". On a large tree, several pages begin with the count of an answer from the page before.
