# If We Go Solar

This is a web app for a small Australian building that is deciding on solar for its shared roof. The owners answer a whole tree of an electrician's questions in one sitting, and the app follows their majorities to one job and its price.

1. **The chair** starts a vote, asks an electrician to quote, and lists the owners by email address.
2. **The electrician** writes the questions: panels or not, which size, and whether that size gets a battery. Each answer adds a price.
3. The chair opens voting, which locks the prices. **Each owner** answers every question, on every branch.
4. The chair closes voting. Everyone sees the winning path, its total and the count at each question. The chair also sees who voted and who didn't, to print for the minutes.
5. After a tie, the chair can hold a **runoff**, at the same prices. The steps before the tie are settled, and the owners vote again on the tied answers and the questions below them. There's no casting vote, so a tie lasts until the votes change.

After any result, the chair can instead start an ordinary round, for which the electrician quotes afresh. A result has one next round at most, of either kind, and the two link to each other.

Only the chair can close voting. If the chair goes, someone else starts a fresh vote.

## Try it
You need Stet, which is the language that it's written in, and Node 22.15 or later. Start the server from this folder:

    stet run --watch

It serves the app at http://127.0.0.1:8081, saves in data/, and prints each email instead of sending it. In this example, Cath is the chair and the only owner, and Eli is the electrician. Open that address in an ordinary window for Cath, and in a private one for Eli.

1. In each window, press **Create an account**. Enter the email `cath@example.com` or `eli@example.com`, the name `Cath` or `Eli`, and the password `a-long-password`, and press **Join**. Copy the code that the server prints into **Code**, and press **Join** again.
2. As Cath, press **Start a vote**, call the building `Banksia Court`, and press **Start**.
3. On the **People** tab, enter `Cath`, `Unit 1` and `cath@example.com`, and press **Add owner**. Then press **Ask an electrician**, enter `Eli` and `eli@example.com`, and press **Ask them to quote**.
4. As Eli, open **Banksia Court**, and press **Write the quote** and **Start from the usual questions**. Then press **Send to the chair** and **Send**.
5. As Cath, go to the **Overview** tab, and press **Open voting** and **Lock it and open**.
6. Press **Vote now**, pick the first answer to each of the four questions, and press **Send my vote**.
7. Press **Close voting** and **Close and count**.

The result is headed "Install panels → 6.6 kW → 10 kWh battery", and it lists this job:

| Chosen | Votes | Price |
|-|-|-|
| Install panels | 1 of 1 | $2,400 |
| 6.6 kW | 1 of 1 | $5,800 |
| 10 kWh battery | 1 of 1 | $8,900 |
| Total | | $17,100 |

Cath also picked a battery for the 13.2 kW system, but that branch wasn't reached, so its price isn't in the total. Press Ctrl-C to stop the server.

## Words that it uses
A *ballot* is one building's vote on one *quote*, which is the electrician's tree of questions, and a *paper* is one owner's answers. A ballot goes from *drafting* to *quoted*, *voting* and *closed*. A *next round* is a ballot that was started from a closed one's result. A *runoff* is the kind that settles a tie, and it begins at *voting*. The steps before its tie are *settled*, and whatever is neither settled nor asked is *out*.

NOTES.md has the rules that must always hold, and the details that this file leaves out, such as the largest ballot that's allowed.

## Writing answers
An answer is often named away from its question, as in the result's heading. One that's just "Yes" or "No" then has its question first: "Add a battery? No". No other answer does, not even "Yes please", so **write the others to make sense alone,** as "No battery" does.

Two answers to one question are refused if they differ only in case, spacing or invisible characters, as "6.6 kW" and "6.6kW" do. Letters that only look alike, such as a Latin "o" and a Cyrillic one, aren't caught.

## Printing a result
On A4 with 1 cm margins, the job and both lists of who voted fit on the first page for **up to 12 owners on the usual quote,** whatever the result, and in a runoff too. That allows for names of 100 characters for the building and the electrician, an address of 80, and entries of 40, where "Unit 12 (Smith Family Super Fund)" has 33. It's measured with ordinary words, in Chromium. A larger result runs on to more pages, and nothing is lost.

## What's proved, and what's only tested
`stet prove` checks the proofs, which hold for every input. `stet test --scripts` runs the tests, which try many inputs but not all.

**The count and the server's main rules are proved.** The result follows the most supported answers, stops at a tie and totals only that path, and every paper counts at every question that's asked. Only listed owners vote, prices and people are locked once voting opens, and a closed ballot never changes. No query about a ballot tells anyone how another owner answered, except through the final counts.

**Everything that the page shows or prints is only tested.** So are signing in, sending email, the limits on size, and most of the editing of a quote.

The proofs are about the server, and the arithmetic that it shares with the page. They trust the store to save and read rows, and sign-in to say who is calling. They don't rule out a call that panics, unless they say so.

### Only tested
- **The page** is only tested. That includes the questions on a paper, the two lists in "Who voted", how each figure is put together and written, and which answers a tie's or a runoff's range of prices is for.
- **About the quote,** only tests show that the paper and the Quote tab are sent the ballot's own, with its saved prices, and that two answers can't read the same.
- **About rounds,** only tests show that a listed chair can start a vote, that a ready ballot opens, that a tied result's chair can hold a runoff, and that nothing below a tie comes back once it's out.
- **About privacy,** only tests show that each mutation asks for its permission first, that the rest of its reply gives nothing away, and that the counts don't say whose vote is whose.
- **About CHAIRS,** only tests show that the setting is read rightly, and that nobody is sent its list.
- **About emails,** only tests show that they're queued, that who has voted is looked up rightly, and that just those that are due are sent.

The tests include plain models of a vote and of runoff after runoff, and scenes that are played twice with different secrets. They try stale screens, races, lost replies and crashes. They also run the largest ballot that's allowed, print results to PDF in Chromium, and list one address on 220 of the largest quotes.

### Checked on every save, but not proved
A new account has the address that its member confirmed, that address never changes, and only staff set up someone else's account. A quote is a tree, no owner is listed twice, and the electrician is neither the chair nor an owner.

### Not promised
The vote isn't anonymous. A lone vote or a unanimous count shows how each voter answered, and if just two vote, each can work out the other's answers. The turnout can show who voted, the chair's printout names them, and whoever runs the server can read its files. A round's number shows that there were earlier ones.

The chair is trusted to list the real owners. Nothing limits how many people join, or the data that chairs can save between them, and without CHAIRS anyone can be a chair.

### The proofs in full
**The result,** for every quote and every set of papers (share/outcome.stet, share/tally.stet and `voting.tally`):
- The path begins at the first question, takes any settled steps, and then takes the answer on offer with the most votes at each question. Every paper counts at every question that's asked, whatever it said at the others.
- It always ends: at a tie for first place, or else at the end of a branch, and nowhere else.
- The total is the sum of the prices on that path, and nothing that nobody voted for is added to the settled steps.
- Everyone on a ballot is sent its result once voting has closed, and not before. It counts each paper that's saved for that ballot once, and no others, on that ballot's quote and what it asks.
- The turnout, each answer's count and the answers that are named in a tie all agree with those papers. An answer that's settled or out has no count.

**Who voted** (`roll.owners` and src/who_voted_proof.stet):
- The chair is sent each listed owner once, in the order that they were listed. Those who have a paper in that round are marked as having voted, and no others.
- The number who are marked is the result's turnout. This proof assumes that every paper is a listed owner's, which is one of the rules under "Every change".

**A runoff** (share/runoff.stet and `ballots.hold_runoff`):
- It's made only from a result that stopped at a tie, by that result's own count. Making it changes no paper and no other ballot.
- It settles exactly that result's steps. Each has the round that decided it, with that round's votes and turnout.
- It offers just the answers that shared first place, and all the answers to the questions below them.
- Whatever its papers say, its path begins with exactly that result's steps, and goes on only through an answer that tied there. Its total is that result's, plus the prices of the steps that it adds.

These are proved of `hold_runoff`, and aren't checked again when a runoff is saved.

**The prices that owners vote by,** for any quote (share/quote.stet, share/money.stet and `costs_what_was_shown`):
- The cost before a question, plus an answer's price, is the total that the result has if its path ends at that answer.
- A quote's possible totals are those of its whole branches, and no others. A result that doesn't stop at a tie has one of them.
- An answer's range comes from the totals of all the whole jobs that go through it, and no others.
- So does the range for any given answers to one question.
- The share per owner is the total split evenly, to the nearest dollar.

**Voting** (src/voting.stet):
- While voting is open, a listed owner's vote is accepted if it picks an answer on offer at every question that's asked, has nothing else, and says which earlier vote it replaces, if any. Every other vote is refused.
- A vote is saved exactly as it was sent, and changes nothing else. It can't panic if the caller has an account.
- The chair can always close a vote that's open, and that changes no paper.
- When voting opens, it locks the quote, the owners and the electrician that the chair's screen sent.

**Starting a vote or a round** (src/ballots.stet):
- A chair who asks again for a next round, of either kind, is always given the one that exists. No row changes, and no email is queued.
- With CHAIRS set, `ballots.add` refuses a new ballot whose chair isn't on it, and the page is told truly who may start one.
- The compiler checks that only `ballots.add` asks the store for a new id. Code that made up an id of its own could still get round CHAIRS.

**Every change,** by any mutation, and checked again on each save (src/state.stet and src/rules.stet):
- Once voting opens, the questions, the prices and the people can't change, and the ballot can't be deleted.
- Only the electrician writes the quote, though the chair clears it by changing the electrician, and a runoff begins with its result's.
- Only the chair changes the building, its people and its dates, opens voting and closes it.
- A quote isn't sent without a question, and voting doesn't open without a question and an owner.
- A ballot's round never changes, its closing time is when it closed, and after that nothing in it changes.
- A result never has two next rounds at once.
- A new ballot is round 1, or else the round after a closed ballot with the same chair. Which ballot it follows never changes.
- A runoff begins with voting open, and with the same building, people, wording and prices as the ballot that it follows. What it settles and asks never changes.
- A paper is saved only by the listed owner whose it is, only while voting is open, and only if it answers exactly what's asked. It's never removed.

So starting or deleting a round can't change a result. These cover this build's changes, and not rows that were saved some other way.

**The emails** (`notices.is_due`): a queued email is due for as long as its reader is allowed to do what it asks. A reminder also stops being due once they've voted, but the email that says voting has opened doesn't. One about a result is due to everyone on that closed ballot.

**Who sees what** (src/privacy.stet). From the replies to the eight queries about a ballot, or from being refused a permission:
- A stranger can't tell whether the ballot exists, whatever their role on the site.
- Only the electrician can tell what's in a draft.
- The electrician can tell nothing about the owners, apart from how many there are and how many have voted.
- Only the chair can tell which of the other owners have voted, or what their email addresses are. The chair's own address is shown to everyone on the ballot.
- Nobody can tell what another owner answered.

The last two don't cover a closed ballot's counts, which can give a vote away, as "Not promised" explains.

It's also proved that:
- Someone is sent a link between two rounds if one was started from the other and they're on both, and never otherwise.
- A person's list has all of their ballots and no others, and says no more of each than its own summary does.
- An electrician can list and copy only their own quotes.
- Only three pieces of code can open a paper: the count, the rules on each save, and the function that fetches one's own.

## Finding your way
- share/ has what the server and the page both use: the quote's tree, the ballot, its agenda (what it asks), the count and the runoff that a tie leaves.
- src/ is the server. Start with state.stet for what's saved, and permissions.stet for who may do what. ballots, roll, quotes and voting.stet have what the page calls.
- site/src/ is the page, which starts in app.stet.
- The tests are the .tests files, and the scripts in test/. AGENTS.md says which helpers they share.

The page uses Stet's look, data_table, dialog, menus, tabs, toasts, avatar and icons. The tree is drawn by hand, since extra/tree_view is an outline of rows to fold and select, and here every branch has to stay in view with its prices and counts. It wraps to fit the window, and prints as a numbered list, so it doesn't use extra/zoomable. Answers stay in the order that they were written, so there's no use for extra/sortable. The lists of who voted aren't tables: their entries run across the page, to fit on the job's sheet.

## Putting it online
Stet's pages are experimental.

For a hosting service, run `stet release --verify --target x86_64-linux-gnu` and then `stet deploy docker`, which adds a Dockerfile and out/backup. Ship everything in out/, and give it these settings. `stet doc DEPLOY BACKUPS` has the rest.
- HOST=0.0.0.0 serves other machines, and PORT is 8080 by default. HOSTS lists the names that people call it by, separated by commas, such as notes.example.com or a router's nas.lan or nas.fritz.box. The server refuses any other, apart from an address or a local name such as localhost.
- STET_BEHIND_PROXY=https says that a proxy in front of it handles TLS. With no proxy, as on a local network, set it to `none`. Passwords and cookies then travel unencrypted.
- DATA is the folder that it saves in, which has to be on a disk that lasts. After the first start, set DATA_THERE=1, so that it won't start empty if that disk is missing. Back it up with `out/backup --from FOLDER --to NEW_FOLDER`, and never with cp.
- CHAIRS lists the only people who may start a vote, a new round or a runoff, as email addresses separated by commas. **Set it on a public site.** Without it, anyone who joins can put ballots on anyone's list of buildings, and can fill the server: two accounts can save 140 MB a day that's never freed, so a few can stop a small server for everyone. Owners and electricians needn't be listed, and admins and staff get no exception. If it's blank, or an entry isn't an address, the server doesn't start. Restart it after a change.
- ADMIN_EMAIL and ADMIN_PASSWORD add an admin, which is optional. Admins and staff invite and disable accounts at /people, and any admin can demote or disable another. They aren't shown anyone's ballots. Use an address that's yours, since its mail can reset the password. If no admin can sign in, a new address adds another.
- SMTP is the mail relay's HOST:PORT, and SMTP_LOGIN is user:password@HOST if it needs a login. MAIL_FROM is the sender's address, and SITE_URL is where a mail's links lead. The server starts without these, but nobody can join until it can send mail. SMTP=log prints the mail instead.
