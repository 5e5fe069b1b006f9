// What the server saves, and the rules that every change has to follow. Rows are held in memory,
// and each change is synced to a log on disk before the reply is sent.
import time
import server/members
import server/private_rows { Private }
import server/saved_state
import server/store
import ../share/ballot { Ballot, Name }
import ../share/outcome { Paper, is_complete }
import ./roles { Role }
import ./rules

// `email` is the address that they confirmed, in lower case.
pub data Account { name: Name, email: Text }

pub data Cast { paper: Paper }

// How many emails someone has caused, on the last day that they caused any.
pub data MailCount { day: time.Date, count: Int }

pub data BallotIndexes {
  person: store.Index<Text>,           // by email address
  preparing_chair: store.Index<Text>,  // by email address, until voting opens
  previous_round: store.Index<Text>,
}

pub BallotIndexes is store.Indexes<Text, Ballot> {
  fn add_keys(edit self, _id: Text, ballot: Ballot) {
    claim every email: Text {
      @person.has(email) == ((old @person).has(email) or ballot.lists(email))
    }

    claim every id: Text {
      @previous_round.has(id) == ((old @previous_round).has(id) or ballot.previous_round == id)
    }

    for email in ballot.everyone() { @person.add(email) }
    if not ballot.stage.has_opened() { @preparing_chair.add(ballot.chair.email) }
    if ballot.previous_round is some(previous) { @previous_round.add_unique(previous) }
  }
}

// Queries and mutations get their rows from access.stet.
pub type State {
  pub accounts: store.Table<Text, Account> = store.Table(),  // by user id
  pub ballots: store.Table<Text, Ballot, store.InMemory, BallotIndexes> = store.Table(),  // by id

  // The key is the ballot's id and the owner's email address, so an owner can only have one paper.
  pub papers: store.Table<(Text, Text), Private<Cast>> = store.Table(),
  pub mail_counts: store.Table<Text, MailCount> = store.Table(),  // by user id
}

pub State is store.Tables

pub const database = saved_state.Database<State>.new()

// Users sign in with an email address that they've shown is theirs. Their session is in a cookie.
pub const store_options: saved_state.Options = saved_state.Options {
  members: members.Options {
    token_transport: :cookie,
    names: :confirmed_emails,
    // This lets an admin who leaves be removed by another.
    top_role: Role.admin.rank(),
  },
}

pub State is saved_state.Stored {
  keeps_members = true
  keeps_jobs = true
  staff_role = Role.staff.rank()  // The lowest rank for an export that takes `Staff`.

  // This runs after every change, whichever mutation, job or sign-up made it. If a rule is broken,
  // nothing is saved. Each `proved require` has the prover show that no mutation breaks that rule.
  fn rules(before: State, after: State, edit tx: saved_state.Tx) {
    State { accounts, ballots, papers, mail_counts: _ } = after
    caller = before.accounts.get(tx.user_id)?.email

    only_own_account = accounts.all_changes(before.accounts, (id, _, _) => id == tx.user_id)
    tx.guard_rule(
      "only staff can set up someone else's account",
      only_own_account or tx.role >= Role.staff.rank(),
    )

    // An address is what gives someone their place on a ballot.
    keeps_address = accounts.all_changes(before.accounts, (_, was, now) => {
      was is none or now is none or was?.email == now?.email
    })

    tx.guard_rule("an account's email address never changes", keeps_address)

    are_confirmed = accounts.all_changes(before.accounts, (id, _, now) => {
      rules.is_confirmed_by(tx.members.get(id), now?.email)
    })

    tx.guard_rule("an account has the address that its member confirmed", are_confirmed)

    is_chair =
      ballots.all_new_values(before.ballots, ballot => ballot.chair.email, email => caller == email)
    kept_chair = tx.keeps_rule("whoever starts a ballot is its chair", is_chair)
    proved require kept_chair

    by_chair = ballots.all_changes(before.ballots, (_, was, now) => {
      rules.is_arranged_by_chair(was, now, caller)
    })

    kept_arranging = tx.keeps_rule("only the chair changes the building and its people", by_chair)
    proved require kept_arranging

    by_electrician = ballots.all_changes(before.ballots, (_, was, now) => {
      rules.is_quoted_by_electrician(was, now, caller)
    })

    kept_quoting = tx.keeps_rule("only the electrician writes the quote", by_electrician)
    proved require kept_quoting

    in_order =
      ballots.all_changes(before.ballots, (_, was, now) => rules.moves_in_order(was, now, caller))
    kept_order = tx.keeps_rule("the electrician sends, and the chair opens and closes", in_order)
    proved require kept_order

    is_locked = ballots.all_changes(before.ballots, (_, was, now) => rules.stays_locked(was, now))
    kept_lock = tx.keeps_rule("prices and people are locked once voting opens", is_locked)
    proved require kept_lock

    is_ready =
      ballots.all_changes(before.ballots, (_, was, now) => rules.is_ready_to_move(was, now))
    kept_ready = tx.keeps_rule("a quote is sent with questions, and opens with owners", is_ready)
    proved require kept_ready

    same_round = ballots.all_changes(before.ballots, (_, was, now) => rules.keeps_round(was, now))
    kept_round = tx.keeps_rule("a ballot's round never changes", same_round)
    proved require kept_round

    follows_result = ballots.all_changes(before.ballots, (_, was, now) => {
      started = now else return true
      if was is not none { return true }
      previous = started.previous_round else return started.round == 1 and started.runoff is none
      rules.may_follow(started, before.ballots.get(previous))
    })

    kept_following = tx.keeps_rule("a later round follows its own chair's result", follows_result)
    proved require kept_following

    is_only_next = ballots.all_new_values(
      before.ballots,
      it => it.previous_round,
      previous => {
        id = previous else return true
        ballots.count_by(it => it.previous_round, id) <= 1
      },
    )

    kept_one_next = tx.keeps_rule("a result has at most one next round", is_only_next)
    proved require kept_one_next

    is_dated = ballots.all_changes(before.ballots, (_, was, now) => {
      rules.is_dated_by_chair(was, now, caller)
    })

    kept_dating = tx.keeps_rule("only the chair sets a date, or asks the owners again", is_dated)
    proved require kept_dating

    is_timed = ballots.all_changes(before.ballots, (_, was, now) => {
      rules.has_true_closing_time(was, now, tx.now)
    })

    kept_time = tx.keeps_rule("the closing time is when voting closed", is_timed)
    proved require kept_time

    is_final = ballots.all_changes(before.ballots, (_, was, now) => rules.stays_closed(was, now))
    kept_final = tx.keeps_rule("a closed ballot never changes", is_final)
    proved require kept_final

    by_owner = papers.all_changes(before.papers, ((id, voter), _, now) => {
      now?.owner == voter and caller == voter and rules.may_vote(ballots.get(id), voter)
    })

    kept_voting = tx.keeps_rule("an owner votes for themselves, while voting is open", by_owner)
    proved require kept_voting

    are_complete = papers.all_changes(before.papers, ((id, voter), _, now) => {
      stored = now else return true
      stored.read(private_rows.read_as(voter)) is some(cast)
        and ballots.get(id) is some(ballot)
        and is_complete(cast.paper, ballot.agenda())
    })

    kept_complete = tx.keeps_rule("a paper answers exactly what's asked", are_complete)
    proved require kept_complete
  }
}
