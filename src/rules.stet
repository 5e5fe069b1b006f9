// How a saved row may change. `State.rules` asks these about every row that a change touches. `was`
// is none for a row that's being added, and `now` for one that's being removed. `caller` is the
// email address of whoever is making the change.
import server/members { Member }
import server/private_rows { Private }
import ../share/ballot { Ballot }
import ../share/outcome { is_complete }
import ./state { Account, Ballots, Cast }

// ## Accounts

// An address is what gives someone their place on a ballot.
pub fn keeps_address(was: Account?, now: Account?) -> Bool {
  was is none or now is none or was?.email == now?.email
}

// `member` is who signs in to an account, and `email` is none if that account is being removed. No
// two members share an address, whatever its case.
pub fn is_confirmed_by(member: Member?, email: Text?) -> Bool {
  holder = member else return email is none
  not holder.unconfirmed and email == holder.name.lower_ascii()
}

// ## New ballots

// Every ballot begins as round 1, as an ordinary next round or as a runoff.
pub fn begins_rightly(was: Ballot?, now: Ballot?, before: Ballots) -> Bool {
  started = now else return true
  if was is not none { return true }
  previous_id = started.previous_round else return started.round == 1 and is_blank(started)
  previous = before.get(previous_id) else return false
  is_round_after(started, previous) and (is_blank(started) or is_runoff_after(started, previous))
}

fn is_blank(started: Ballot) -> Bool {
  started.runoff is none and started.stage is :drafting and started.quote.is_empty()
}

fn is_round_after(started: Ballot, previous: Ballot) -> Bool {
  previous.stage is :closed
    and started.chair == previous.chair
    and started.round == previous.round + 1
}

// That it settles and asks the right things is proved of `ballots.hold_runoff`.
fn is_runoff_after(started: Ballot, previous: Ballot) -> Bool {
  started.runoff is not none
    and started.stage is :voting
    and started.quote == previous.quote
    and has_same_building_and_people(previous, started)
}

pub fn is_only_next(previous_round: Text?, after: Ballots) -> Bool {
  id = previous_round else return true
  after.count_by(it => it.previous_round, id) <= 1
}

// ## Changes to a ballot
// `is_ready_to_move` and `has_true_closing_time` hold for a new ballot of any kind too.

pub fn is_arranged_by_chair(was: Ballot?, now: Ballot?, caller: Text?) -> Bool {
  before = was else return true
  caller == before.chair.email
    or (now is some(after) and has_same_building_and_people(before, after))
}

fn has_same_building_and_people(before: Ballot, after: Ballot) -> Bool {
  after.building == before.building
    and after.chair == before.chair
    and after.electrician == before.electrician
    and after.owners == before.owners
}

// The one thing that anyone else can do to a quote is to clear it, by changing the electrician.
pub fn is_quoted_by_electrician(was: Ballot?, now: Ballot?, caller: Text?) -> Bool {
  after = now else return true
  before = was else return true
  if after.electrician?.email != before.electrician?.email { return after.quote.is_empty() }
  after.quote == before.quote or (before.stage is :drafting and is_electrician(before, caller))
}

pub fn moves_in_order(was: Ballot?, now: Ballot?, caller: Text?) -> Bool {
  after = now else return true
  before = was else return true
  match (before.stage, after.stage) {
    (:drafting, :quoted) => is_electrician(before, caller)
    (:quoted, :drafting) =>
      is_electrician(before, caller) or after.electrician?.email != before.electrician?.email
    (:quoted, :voting) | (:voting, :closed) => caller == before.chair.email
    (from, to) => from == to
  }
}

// This covers the change that opens voting too, so nothing can be slipped in with it.
pub fn stays_locked(was: Ballot?, now: Ballot?) -> Bool {
  before = was else return true
  after = now else return not before.stage.has_opened()
  is_open = before.stage.has_opened() or after.stage.has_opened()
  not is_open or (after.quote == before.quote and has_same_building_and_people(before, after))
}

// Nobody is sent an empty quote, and no vote opens that nobody could decide.
pub fn is_ready_to_move(was: Ballot?, now: Ballot?) -> Bool {
  after = now else return true
  if was?.stage == after.stage { return true }
  match after.stage {
    :quoted => not after.quote.is_empty()
    :voting => not after.quote.is_empty() and not after.owners.is_empty()
    :drafting | :closed => true
  }
}

pub fn keeps_round(was: Ballot?, now: Ballot?) -> Bool {
  after = now else return true
  before = was else return true
  after.round == before.round
    and after.previous_round == before.previous_round
    and after.runoff == before.runoff
}

pub fn is_dated_by_chair(was: Ballot?, now: Ballot?, caller: Text?) -> Bool {
  after = now else return true
  before = was else return true
  caller == before.chair.email
    or (after.vote_by == before.vote_by and after.asked_at == before.asked_at)
}

pub fn has_true_closing_time(was: Ballot?, now: Ballot?, time: Moment) -> Bool {
  after = now else return true
  is_closing = after.stage is :closed and was?.stage != :closed
  if is_closing { after.closed_at == time } else { after.closed_at == was?.closed_at }
}

// This compares whole rows, so it covers any field that's added later.
pub fn stays_closed(was: Ballot?, now: Ballot?) -> Bool { was?.stage != :closed or now == was }

fn is_electrician(ballot: Ballot, caller: Text?) -> Bool {
  ballot.electrician is some(electrician) and caller == electrician.email
}

// ## Papers
// `voter` is the address in the paper's key.

// This also refuses to remove a paper, since there's then no row for them to own.
pub fn is_cast_by_owner(now: Private<Cast>?, voter: Str, ballot: Ballot?, caller: Text?) -> Bool {
  current = ballot else return false
  now?.owner == voter
    and caller == voter
    and current.stage is :voting
    and current.owners.any(owner => owner.email == voter)
}

// This opens the paper, which main.stet allows only on behalf of `State.rules`.
pub fn answers_what_is_asked(now: Private<Cast>?, voter: Str, ballot: Ballot?) -> Bool {
  stored = now else return true
  stored.read(private_rows.read_as(voter)) is some(cast)
    and ballot is some(current)
    and is_complete(cast.paper, current.agenda())
}
