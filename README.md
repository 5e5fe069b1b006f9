# If We Go Solar

The owners of a small building answer a whole tree of questions about solar in one sitting, and the app follows their majorities to one job and its price.

1. **The chair** starts a vote, asks an electrician to quote, and lists the owners by email address.
2. **The electrician** writes the questions: panels or not, which size, and whether that size gets a battery. Each answer adds a price.
3. The chair opens voting, which locks the prices. **Each owner** answers every question, on every branch.
4. The chair closes voting. Everyone sees the winning path, its total and the count at each question. After a tie, the chair can start another round.

NOTES.md has the rules in full, and the questions that the brief left open.

## Running it
It's written in Stet, and needs Node 22.15 or later.

    stet run --watch    # serves it at http://127.0.0.1:8081, and prints each email
    stet prove          # proves the claims
    stet test --scripts # runs the tests, and tries the built server

To try it alone, create two accounts in two browser profiles, with the codes that it prints. Make one the chair and an owner, and the other the electrician.

## What's proved
For every quote and every set of papers (share/outcome.stet):
- The path begins at the first question, and takes the answer with the most votes at each. Every paper counts at every question, whatever it said at the others.
- It stops at a tie for first place, or else at the end of a branch, and nowhere else.
- The total is the sum of the prices on that path, and nothing is on it that nobody voted for.

Fetching the right papers for that count, and drawing its result, are only tested.

For every mutation, and checked again on each save (src/state.stet and src/rules.stet):
- Once voting opens, the questions, the prices and the people can't change, and the ballot can't be deleted.
- Only the electrician writes the quote, though the chair clears it by changing the electrician.
- Only the chair changes the building and its people, opens voting and closes it. A closed ballot never reopens.
- A paper is saved only by the listed owner whose it is, only while voting is open, and only if it answers every question. It's never removed.

About access (src/permissions.stet and src/access.stet):
- A listed owner always has permission to vote while voting is open, and the chair to close it. That the vote is then saved is only tested.
- The function that counts the papers gives nothing until voting has closed. The compiler checks that the only other code that can open a paper is the rules, and the function that fetches one's own.

## What isn't proved
- **Checked on every save:** a quote is a tree, no owner is listed twice, the electrician is neither the chair nor an owner, and an account's address never changes.
- **Only tested:** who sees what, the emails, the editing of a quote and everything on the page. The tests include stale screens, races, lost replies, crashes and the largest ballot that's allowed.
- **Not promised:** an anonymous vote. A unanimous count shows how everyone voted, and whoever runs the server can read its files. The chair is trusted to list the real owners.

## Finding your way
- share/ has what the server and the page both use: the quote's tree, the ballot and the count.
- src/ is the server. Start with state.stet for what's saved, and permissions.stet for who may do what. ballots, roll, quotes and voting.stet have what the page calls.
- site/src/ is the page, which starts in app.stet.

The page uses Stet's look, data_table, dialog, menus, tabs, toasts, avatar and icons. The tree is drawn by hand, since extra/tree_view is an outline of rows to fold and select, and here every branch has to stay in view with its prices and counts. It wraps to fit the window, so it doesn't use extra/zoomable. Answers stay in the order that they were written, so there's no use for extra/sortable.

## Putting it online
Stet's pages are experimental.

For a hosting service, run `stet release --verify --target x86_64-linux-gnu` and then `stet deploy docker`, which adds a Dockerfile and out/backup. Ship everything in out/, and give it these settings. `stet doc DEPLOY BACKUPS` has the rest.
- HOST=0.0.0.0 serves other machines, and PORT is 8080 by default. HOSTS lists the names that people call it by, separated by commas, such as notes.example.com or a router's nas.lan or nas.fritz.box. The server refuses any other, apart from an address or a local name such as localhost.
- STET_BEHIND_PROXY=https says that a proxy in front of it handles TLS. With no proxy, as on a local network, set it to `none`. Passwords and cookies then travel unencrypted.
- DATA is the folder that it saves in, which has to be on a disk that lasts. After the first start, set DATA_THERE=1, so that it won't start empty if that disk is missing. Back it up with `out/backup --from FOLDER --to NEW_FOLDER`, and never with cp.
- ADMIN_EMAIL and ADMIN_PASSWORD add an admin, which is optional. Admins and staff invite and disable accounts at /people, and any admin can demote or disable another. They aren't shown anyone's ballots. Use an address that's yours, since its mail can reset the password. If no admin can sign in, a new address adds another.
- SMTP is the mail relay's HOST:PORT, and SMTP_LOGIN is user:password@HOST if it needs a login. MAIL_FROM is the sender's address, and SITE_URL is where a mail's links lead. The server starts without these, but nobody can join until it can send mail. SMTP=log prints the mail instead.
