// These tests break each rule in `State.rules` on purpose. The mutations never do, so nothing else
// would notice if a rule were weakened or removed. Cath is the chair, Eli is the electrician, Ann
// and Bo are owners, and Mal is a stranger.
import ../share/ballot { Building, Contact, Owner, Stage }
import ../share/outcome { paper_of }
import ../share/quote { Quote }
import ../share/usual_quote { usual_quote }

const test_time = Moment.epoch()

fn contact(name: Str) -> Contact { Contact { name, email: "{name}@example.com" } }

fn account(name: Str) -> Account { Account { name, email: "{name}@example.com" } }

fn owner(name: Str) -> Owner { Owner { lot: "Unit", name, email: "{name}@example.com" } }

fn sample(stage: Stage = :drafting) -> Ballot {
  Ballot {
    building: Building { name: "Banksia Court", address: "" },
    chair: contact("cath"),
    electrician: contact("eli"),
    owners: [owner("ann"), owner("bo")],
    quote: usual_quote(),
    stage,
    closed_at: if stage is :closed { test_time } else { none },
  }
}

// Returns whether the rules let `user_id` make this edit, when `saved` is the only ballot.
fn is_allowed(user_id: Str, saved: Ballot, role: Int = 0, make_edit: fn(edit State)) -> Bool {
  var before = State {}
  for name in everyone { before.accounts.insert(name, account(name)) }
  before.ballots.insert("1", saved)
  if saved.stage.has_opened() { cast(edit before, "bo", paper_of(1, 1, 1, 1)) }
  var after = copy before, tx = saved_state.fake_tx(user_id, test_time, role)
  make_edit(edit after)
  saved_state.run_rules(before, after, edit tx)
  tx.broken_rule is none
}

fn cast(edit db: State, voter: Str, paper: Paper) {
  email: Text = "{voter}@example.com"
  db.papers.put(("1", email), Private(email, Cast { paper }))
}

const everyone: List<Text> = ["cath", "eli", "ann", "bo", "mal"]

fn who_may(saved: Ballot, make_edit: fn(edit State)) -> List<Text> {
  everyone.filter(name => is_allowed(name, saved, make_edit))
}

fn who_may_change(was: Ballot, now: Ballot) -> List<Text> {
  who_may(was, db => db.ballots.put("1", now))
}

test "only staff can set up someone else's account" {
  expect is_allowed("di", sample(), db => db.accounts.put("di", account("di")))
  expect not is_allowed("mal", sample(), db => db.accounts.put("di", account("di")))
  expect is_allowed("mal", sample(), Role.staff.rank(), db => db.accounts.put("di", account("di")))
}

test "an account's email address never changes" {
  role = each(Role.member, Role.admin).rank()
  expect not is_allowed("mal", sample(), role, db => db.accounts.put("mal", account("cath")))
}

test "whoever starts a ballot is its chair" {
  expect who_may(sample(), db => db.ballots.put("2", Ballot { ..sample(), quote: Quote {} }))
    == ["cath"]
}

test "only the chair changes the building and its people" {
  was = sample()
  renamed = Building { name: "Mal's", address: "" }
  expect who_may_change(was, Ballot { ..was, building: renamed }) == ["cath"]
  expect who_may_change(was, Ballot { ..was, owners: [owner("ann")] }) == ["cath"]
  expect who_may_change(was, Ballot { ..was, electrician: contact("mal"), quote: Quote {} })
    == ["cath"]
  expect who_may_change(was, Ballot { ..was, chair: contact("mal") }).is_empty()
  expect who_may(was, db => db.ballots.remove("1")) == ["cath"]
}

fn repriced(was: Ballot) -> Ballot {
  var questions = copy was.quote.questions
  questions[0].wording.answers[0].price += 1
  Ballot { ..was, quote: Quote { ..was.quote, questions } }
}

test "only the electrician writes the quote" {
  expect who_may_change(sample(), repriced(sample())) == ["eli"]
  expect who_may_change(sample(:quoted), repriced(sample(:quoted))).is_empty()
  expect who_may_change(sample(), Ballot { ..sample(), electrician: contact("mal") }).is_empty()
  expect who_may(sample(), db => db.ballots.put("2", sample())).is_empty()
}

test "the electrician sends, and the chair opens and closes" {
  (from, to) = (each(Stage.all), each(Stage.all))
  expected: List<Text> = match (from, to) {
    (:drafting, :quoted) | (:quoted, :drafting) => ["eli"]
    (:quoted, :voting) | (:voting, :closed) => ["cath"]
    else => if from == to { everyone } else { [] }
  }

  expect who_may_change(sample(from), sample(to)) == expected
}

test "correcting the electrician's name doesn't let the chair take their quote back" {
  renamed = Contact { ..contact("eli"), name: "Elias" }
  expect who_may_change(sample(:quoted), Ballot { ..sample(:quoted), electrician: renamed })
    == ["cath"]
  expect who_may_change(sample(:quoted), Ballot { ..sample(), electrician: renamed }).is_empty()
}

test "prices and people are locked once voting opens" {
  was = sample(each(:voting, :closed))
  expect who_may_change(was, repriced(was)).is_empty()
  expect not rules.stays_locked(was, repriced(was))  // Another rule refuses that change too.
  expect who_may_change(was, Ballot { ..was, owners: [owner("ann")] }).is_empty()
  expect who_may_change(was, Ballot { ..was, electrician: contact("mal"), quote: Quote {} })
    .is_empty()
  expect who_may(was, db => db.ballots.remove("1")).is_empty()
  expect who_may_change(sample(:quoted), Ballot { ..sample(:voting), owners: [owner("ann")] })
    .is_empty()
}

test "a quote is sent with questions, and opens with owners" {
  for (from, to) in [(Stage.drafting, Stage.quoted), (:quoted, :voting)] {
    was = Ballot { ..sample(from), quote: Quote {} }
    expect who_may_change(was, Ballot { ..was, stage: to }).is_empty()
  }

  unlisted = Ballot { ..sample(), owners: [] }
  quoted = Ballot { ..unlisted, stage: :quoted }
  expect who_may_change(unlisted, quoted) == ["eli"]
  expect who_may_change(quoted, Ballot { ..quoted, stage: :voting }).is_empty()
}

test "a ballot's round never changes" {
  was = sample(each(Stage.all))
  expect who_may_change(was, Ballot { ..was, round: 2 }).is_empty()
}

test "only the chair sets a date, or asks the owners again" {
  was = sample(each(:drafting, :quoted, :voting))
  expect who_may_change(was, Ballot { ..was, vote_by: time.date(test_time) }) == ["cath"]
  expect who_may_change(was, Ballot { ..was, asked_at: test_time }) == ["cath"]
}

test "the closing time is when voting closed" {
  for closed_at in [none, some(test_time - 1s), some(test_time + 1s)] {
    expect who_may_change(sample(:voting), Ballot { ..sample(:closed), closed_at }).is_empty()
  }

  was = sample(each(Stage.all))
  expect who_may_change(was, Ballot { ..was, closed_at: test_time + 1s }).is_empty()
  born_closed = Ballot { ..sample(), quote: Quote {}, closed_at: test_time }
  expect who_may(was, db => db.ballots.put("2", born_closed)).is_empty()
}

test "a closed ballot never changes" {
  was = sample(:closed)
  expect who_may_change(was, Ballot { ..was, vote_by: time.date(test_time) }).is_empty()
  expect who_may_change(was, Ballot { ..was, asked_at: test_time }).is_empty()
}

test "an owner votes for themselves, while voting is open" {
  paper = paper_of(2, 2, 2, 2)
  expect who_may(sample(:voting), db => cast(edit db, "ann", paper)) == ["ann"]
  expect who_may(sample(:voting), db => cast(edit db, "bo", paper)) == ["bo"]
  expect who_may(sample(:voting), db => db.papers.remove(("1", "bo@example.com"))).is_empty()
  for name in ["cath", "eli", "mal"] {
    expect who_may(sample(:voting), db => cast(edit db, name, paper)).is_empty()
  }

  expect who_may(sample(each(:drafting, :quoted, :closed)), db => cast(edit db, "bo", paper))
    .is_empty()
}

test "a paper answers every question" {
  expect who_may(sample(:voting), db => cast(edit db, "ann", Map.of([1], id => (id, 2)))).is_empty()
  expect who_may(sample(:voting), db => cast(edit db, "ann", paper_of(1, 1, 1, 3))).is_empty()
}
