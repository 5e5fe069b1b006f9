// What the server saves, and the rules that every change has to follow. Rows are held in memory,
// and each change is synced to a log on disk before the reply is sent.
import time
import server/members
import server/private_rows { Private }
import server/saved_state
import server/store
import ../share/ballot { Ballot, Name }
import ../share/outcome { Paper }
import ./roles { Role }
import ./rules

// `email` is the address that they confirmed, in lower case.
pub data Account { name: Name, email: Text }

pub data Cast { paper: Paper }

// How many emails someone has caused, on the last day that they caused any.
pub data MailCount { day: time.Date, count: Int }

pub data BallotIndexes {
  person: store.Index<Text>,           // by email address
  preparing_chair: store.Index<Text>,  // by email address, until voting opens
  previous_round: store.Index<Text>,
}

pub BallotIndexes is store.Indexes<Text, Ballot> {
  fn add_keys(edit self, _id: Text, ballot: Ballot) {
    claim every email: Text {
      @person.has(email) == ((old @person).has(email) or ballot.lists(email))
    }

    claim every id: Text {
      @previous_round.has(id) == ((old @previous_round).has(id) or ballot.previous_round == id)
    }

    for email in ballot.everyone() { @person.add(email) }
    if not ballot.stage.has_opened() { @preparing_chair.add(ballot.chair.email) }
    if ballot.previous_round is some(previous) { @previous_round.add_unique(previous) }
  }
}

// Queries and mutations get their rows from access.stet.
pub type State {
  pub accounts: store.Table<Text, Account> = store.Table(),  // by user id
  pub ballots: store.Table<Text, Ballot, store.InMemory, BallotIndexes> = store.Table(),  // by id

  // The key is the ballot's id and the owner's email address, so an owner can only have one paper.
  pub papers: store.Table<(Text, Text), Private<Cast>> = store.Table(),
  pub mail_counts: store.Table<Text, MailCount> = store.Table(),  // by user id
}

pub State is store.Tables

pub const database = saved_state.Database<State>.new()

// Users sign in with an email address that they've shown is theirs. Their session is in a cookie.
pub const store_options: saved_state.Options = saved_state.Options {
  members: members.Options {
    token_transport: :cookie,
    names: :confirmed_emails,
    // This lets an admin who leaves be removed by another.
    top_role: Role.admin.rank(),
  },
}

pub State is saved_state.Stored {
  keeps_members = true
  keeps_jobs = true
  staff_role = Role.staff.rank()  // The lowest rank for an export that takes `Staff`.

  // This runs after every change, whichever mutation, job or sign-up made it. If a rule is broken,
  // nothing is saved. The rules are in four groups, and rules.stet says what they mean.
  //
  // Each `proved require` has the prover show that no mutation breaks that rule, which needs:
  // - The name `kept`, since that line never runs, and so can't make the check itself.
  // - Such a line in this function too, or its helpers' lines aren't passed on to the mutations.
  //   That's why the last group has no helper.
  fn rules(before: State, after: State, edit tx: saved_state.Tx) {
    // A new table won't compile until it's listed here.
    State { accounts, ballots, papers, mail_counts: _ } = after
    caller = before.accounts.get(tx.user_id)?.email

    check_accounts(before.accounts, accounts, edit tx)
    check_new_ballots(before.ballots, ballots, edit tx, caller)
    check_ballot_changes(before.ballots, ballots, edit tx, caller)

    // Papers.
    var kept = tx.keeps_rule(
      "an owner votes for themselves, while voting is open",
      papers.all_changes(before.papers, ((id, voter), _, now) => {
        rules.is_cast_by_owner(now, voter, ballots.get(id), caller)
      }),
    )
    proved require kept

    kept = tx.keeps_rule(
      "a paper answers exactly what's asked",
      papers.all_changes(before.papers, ((id, voter), _, now) => {
        rules.answers_what_is_asked(now, voter, ballots.get(id))
      }),
    )
    proved require kept
  }
}

type Accounts = store.Table<Text, Account>
pub type Ballots = store.Table<Text, Ballot, store.InMemory, BallotIndexes>

// These are checked on each save, and aren't proved.
fn check_accounts(before: Accounts, after: Accounts, edit tx: saved_state.Tx) {
  tx.guard_rule(
    "only staff can set up someone else's account",
    after.all_changes(before, (id, _, _) => id == tx.user_id) or tx.role >= Role.staff.rank(),
  )

  tx.guard_rule(
    "an account's email address never changes",
    after.all_changes(before, (_, was, now) => rules.keeps_address(was, now)),
  )

  tx.guard_rule(
    "an account has the address that its member confirmed",
    after.all_changes(
      before,
      (id, _, now) => rules.is_confirmed_by(tx.members.get(id), now?.email),
    ),
  )
}

// A proof starts from any saved rows at all. So a rule that an untouched field could break uses
// `all_new_values`, which tests just the values that this change gives it.
fn check_new_ballots(before: Ballots, after: Ballots, edit tx: saved_state.Tx, caller: Text?) {
  var kept = tx.keeps_rule(
    "whoever starts a ballot is its chair",
    after.all_new_values(before, it => it.chair.email, email => caller == email),
  )
  proved require kept

  kept = tx.keeps_rule(
    "a ballot begins as round 1, or as the round or the runoff after its chair's result",
    after.all_changes(before, (_, was, now) => rules.begins_rightly(was, now, before)),
  )
  proved require kept

  kept = tx.keeps_rule(
    "a result has at most one next round",
    after.all_new_values(before, it => it.previous_round, id => rules.is_only_next(id, after)),
  )
  proved require kept
}

fn check_ballot_changes(before: Ballots, after: Ballots, edit tx: saved_state.Tx, caller: Text?) {
  var kept = tx.keeps_rule(
    "only the chair changes the building and its people",
    after.all_changes(before, (_, was, now) => rules.is_arranged_by_chair(was, now, caller)),
  )
  proved require kept

  kept = tx.keeps_rule(
    "only the electrician writes the quote",
    after.all_changes(before, (_, was, now) => rules.is_quoted_by_electrician(was, now, caller)),
  )
  proved require kept

  kept = tx.keeps_rule(
    "the electrician sends, and the chair opens and closes",
    after.all_changes(before, (_, was, now) => rules.moves_in_order(was, now, caller)),
  )
  proved require kept

  kept = tx.keeps_rule(
    "prices and people are locked once voting opens",
    after.all_changes(before, (_, was, now) => rules.stays_locked(was, now)),
  )
  proved require kept

  kept = tx.keeps_rule(
    "a quote is sent with questions, and opens with owners",
    after.all_changes(before, (_, was, now) => rules.is_ready_to_move(was, now)),
  )
  proved require kept

  kept = tx.keeps_rule(
    "a ballot's round never changes",
    after.all_changes(before, (_, was, now) => rules.keeps_round(was, now)),
  )
  proved require kept

  kept = tx.keeps_rule(
    "only the chair sets a date, or asks the owners again",
    after.all_changes(before, (_, was, now) => rules.is_dated_by_chair(was, now, caller)),
  )
  proved require kept

  kept = tx.keeps_rule(
    "the closing time is when voting closed",
    after.all_changes(before, (_, was, now) => rules.has_true_closing_time(was, now, tx.now)),
  )
  proved require kept

  kept = tx.keeps_rule(
    "a closed ballot never changes",
    after.all_changes(before, (_, was, now) => rules.stays_closed(was, now)),
  )
  proved require kept
}
