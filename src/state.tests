// These tests break each rule in `State.rules` on purpose. The mutations never do, so nothing else
// would notice if a rule were weakened or removed. Cath is the chair, Eli is the electrician, Ann
// and Bo are owners, and Mal is a stranger.
import ../share/agenda { Runoff }
import ../share/ballot { Building, Contact, Stage }
import ../share/quote { Quote }
import ../share/samples { answer_to, paper_of, paper_with }
import ../share/usual_quote { usual_quote }
import ./banksia { account_of, contact_of, owner_of, saved_ballot }

const test_time = Moment.epoch()

// Cath isn't an owner here, so that what a chair may do shows apart from what an owner may.
fn sample(stage: Stage = :drafting) -> Ballot {
  Ballot {
    ..saved_ballot(),
    owners: [owner_of("ann"), owner_of("bo")],
    quote: usual_quote(),
    stage,
    closed_at: if stage is :closed { test_time } else { none },
  }
}

// Returns whether the rules let `user_id` make this edit, when `saved` is the only ballot.
fn is_allowed(user_id: Str, saved: Ballot, role: Int = 0, make_edit: fn(edit State)) -> Bool {
  var before = State {}
  for name in everyone { before.accounts.insert(name, account_of(name)) }
  before.ballots.insert("1", saved)
  if saved.stage.has_opened() { cast(edit before, "bo", paper_of(1, 1, 1, 1)) }
  var after = copy before, tx = saved_state.fake_tx(user_id, test_time, role)
  make_edit(edit after)
  saved_state.run_rules(before, after, edit tx)
  tx.broken_rule is none
}

fn cast(edit db: State, voter: Str, paper: Paper) {
  email: Text = "{voter}@example.com"
  db.papers.put(("1", email), Private(email, Cast { paper }))
}

const everyone: List<Text> = ["cath", "eli", "ann", "bo", "mal"]

fn who_may(saved: Ballot, make_edit: fn(edit State)) -> List<Text> {
  everyone.filter(name => is_allowed(name, saved, make_edit))
}

fn who_may_change(was: Ballot, now: Ballot) -> List<Text> {
  who_may(was, db => db.ballots.put("1", now))
}

// Returns a change in which Di becomes a member, and her id.
fn joining(by: Role = :member) -> (saved_state.Tx, Text) {
  var tx = saved_state.fake_tx("mal", test_time, by.rank())
  di = members.add_account(edit tx, "Di@example.com", members.no_password(), database)
  (tx, di.id)
}

// Returns the rule that's broken by changing the account `id` in this way, if one is.
fn broken_by(take tx: saved_state.Tx, id: Str, was: Account?, now: Account?) -> Text? {
  var before = State {}, after = State {}
  if was is some(saved) { before.accounts.put(id, saved) }
  if now is some(saved) { after.accounts.put(id, saved) }
  saved_state.run_rules(before, after, edit tx)
  tx.broken_rule.map(rule => Text(rule.text()))
}

test "only staff can set up someone else's account" {
  var (own_tx, own_id) = joining()
  saved_state.act_as(edit own_tx, own_id)
  expect broken_by(own_tx, own_id, none, account_of("di")) is none

  role = each(Role.member, Role.staff)
  (tx, id) = joining(by: role)
  expect broken_by(tx, id, none, account_of("di"))
    == if role is :staff { none } else { "only staff can set up someone else's account" }
}

test "an account's email address never changes" {
  role = each(Role.member, Role.admin).rank()
  expect not is_allowed("mal", sample(), role, db => db.accounts.put("mal", account_of("cath")))

  // It stays even if the member is given another address to sign in with.
  (tx, id) = joining(by: :admin)
  expect broken_by(tx, id, account_of("ann"), account_of("di"))
    == "an account's email address never changes"
}

const only_confirmed = "an account has the address that its member confirmed"

test "a new account can't take someone else's address, whoever saves it" {
  expect not is_allowed("di", sample(), db => db.accounts.put("di", account_of("cath")))

  var (tx, id) = joining(by: each(Role.member, Role.admin))
  saved_state.act_as(edit tx, id)
  expect broken_by(tx, id, none, account_of(each("cath", "Di"))) == only_confirmed
}

test "an account needs a member who has confirmed its address, and lasts as long as they do" {
  only_typed = members.Member { id: "di", name: "di@example.com", role: 0, unconfirmed: true }
  expect not rules.is_confirmed_by(only_typed, "di@example.com")
  expect broken_by(joining(by: :admin).0, "nobody", none, account_of("di")) == only_confirmed

  (tx, id) = joining(by: :admin)
  expect broken_by(tx, id, account_of("di"), none) == only_confirmed
  expect broken_by(joining(by: :admin).0, "withdrawn", account_of("di"), none) is none
}

test "whoever starts a ballot is its chair" {
  expect who_may(sample(), db => db.ballots.put("2", Ballot { ..sample(), quote: Quote {} }))
    == ["cath"]
}

test "only the chair changes the building and its people" {
  was = sample()
  renamed = Building { name: "Mal's", address: "" }
  expect who_may_change(was, Ballot { ..was, building: renamed }) == ["cath"]
  expect who_may_change(was, Ballot { ..was, owners: [owner_of("ann")] }) == ["cath"]
  expect who_may_change(was, Ballot { ..was, electrician: contact_of("mal"), quote: Quote {} })
    == ["cath"]
  expect who_may_change(was, Ballot { ..was, chair: contact_of("mal") }).is_empty()
  expect who_may(was, db => db.ballots.remove("1")) == ["cath"]
}

fn repriced(was: Ballot) -> Ballot {
  var questions = copy was.quote.questions
  questions[0].wording.answers[0].price += 1
  Ballot { ..was, quote: Quote { ..was.quote, questions } }
}

test "only the electrician writes the quote" {
  expect who_may_change(sample(), repriced(sample())) == ["eli"]
  expect who_may_change(sample(:quoted), repriced(sample(:quoted))).is_empty()
  expect who_may_change(sample(), Ballot { ..sample(), electrician: contact_of("mal") }).is_empty()
  expect who_may(sample(), db => db.ballots.put("2", sample())).is_empty()
}

test "the electrician sends, and the chair opens and closes" {
  (from, to) = (each(Stage.all), each(Stage.all))
  expected: List<Text> = match (from, to) {
    (:drafting, :quoted) | (:quoted, :drafting) => ["eli"]
    (:quoted, :voting) | (:voting, :closed) => ["cath"]
    else => if from == to { everyone } else { [] }
  }

  expect who_may_change(sample(from), sample(to)) == expected
}

test "correcting the electrician's name doesn't let the chair take their quote back" {
  renamed = Contact { ..contact_of("eli"), name: "Elias" }
  expect who_may_change(sample(:quoted), Ballot { ..sample(:quoted), electrician: renamed })
    == ["cath"]
  expect who_may_change(sample(:quoted), Ballot { ..sample(), electrician: renamed }).is_empty()
}

test "prices and people are locked once voting opens" {
  was = sample(each(:voting, :closed))
  expect who_may_change(was, repriced(was)).is_empty()
  expect not rules.stays_locked(was, repriced(was))  // Another rule refuses that change too.
  expect who_may_change(was, Ballot { ..was, owners: [owner_of("ann")] }).is_empty()
  expect who_may_change(was, Ballot { ..was, electrician: contact_of("mal"), quote: Quote {} })
    .is_empty()
  expect who_may(was, db => db.ballots.remove("1")).is_empty()
  expect who_may_change(sample(:quoted), Ballot { ..sample(:voting), owners: [owner_of("ann")] })
    .is_empty()
}

test "a quote is sent with questions, and opens with owners" {
  for (from, to) in [(Stage.drafting, Stage.quoted), (:quoted, :voting)] {
    was = Ballot { ..sample(from), quote: Quote {} }
    expect who_may_change(was, Ballot { ..was, stage: to }).is_empty()
  }

  unlisted = Ballot { ..sample(), owners: [] }
  quoted = Ballot { ..unlisted, stage: :quoted }
  expect who_may_change(unlisted, quoted) == ["eli"]
  expect who_may_change(quoted, Ballot { ..quoted, stage: :voting }).is_empty()
}

test "a ballot's round never changes" {
  was = sample(each(Stage.all))
  expect who_may_change(was, Ballot { ..was, round: 2 }).is_empty()
  expect who_may_change(was, Ballot { ..was, previous_round: "0" }).is_empty()
  expect who_may_change(Ballot { ..was, previous_round: "0" }, was).is_empty()
}

fn second_round() -> Ballot {
  Ballot { ..sample(), quote: Quote {}, round: 2, previous_round: "1" }
}

test "a later round follows its own chair's result" {
  stage = each(Stage.all)
  expected: List<Text> = if stage is :closed { ["cath"] } else { [] }
  expect who_may(sample(stage), db => db.ballots.put("2", second_round())) == expected

  for wrong in [
    Ballot { ..second_round(), previous_round: none },
    Ballot { ..second_round(), previous_round: "0" },
    Ballot { ..second_round(), round: 3 },
    Ballot { ..second_round(), chair: contact_of("mal") },
  ] {
    expect who_may(sample(stage), db => db.ballots.put("2", wrong)).is_empty()
  }
}

fn runoff() -> Ballot {
  offered: List<quote.Choice> = [answer_to(3, 1), answer_to(3, 2)]
  Ballot {
    ..sample(:voting),
    round: 2,
    previous_round: "1",
    runoff: Runoff { settled: [], offered },
  }
}

test "a runoff opens at once, with its result's building, people and quote" {
  expect who_may(sample(:closed), db => db.ballots.put("2", runoff())) == ["cath"]
  expect who_may(sample(:voting), db => db.ballots.put("2", runoff())).is_empty()
  for wrong in [
    repriced(runoff()),
    Ballot { ..runoff(), owners: [owner_of("ann")] },
    Ballot { ..runoff(), electrician: contact_of("mal") },
    Ballot { ..runoff(), building: Building { name: "Mal's", address: "" } },
    Ballot { ..runoff(), stage: :drafting },
    Ballot { ..runoff(), stage: :quoted },
    Ballot { ..runoff(), runoff: none },
    Ballot { ..runoff(), round: 1, previous_round: none },
  ] {
    expect who_may(sample(:closed), db => db.ballots.put("2", wrong)).is_empty()
  }
}

test "what a runoff asks never changes, and no other ballot becomes one" {
  ordinary = Ballot { ..runoff(), runoff: none }
  narrower = Ballot { ..runoff(), runoff: Runoff { settled: [], offered: [answer_to(3, 1)] } }
  for (was, now) in [(runoff(), copy ordinary), (copy ordinary, runoff()), (runoff(), narrower)] {
    expect who_may_change(was, now).is_empty()
  }
}

test "a result has at most one next round" {
  expect not is_allowed("cath", sample(:closed), db => {
    db.ballots.put("2", second_round())
    db.ballots.put("3", second_round())
  })
}

test "only the chair sets a date, or asks the owners again" {
  was = sample(each(:drafting, :quoted, :voting))
  expect who_may_change(was, Ballot { ..was, vote_by: time.date(test_time) }) == ["cath"]
  expect who_may_change(was, Ballot { ..was, asked_at: test_time }) == ["cath"]
}

test "the closing time is when voting closed" {
  for closed_at in [none, some(test_time - 1s), some(test_time + 1s)] {
    expect who_may_change(sample(:voting), Ballot { ..sample(:closed), closed_at }).is_empty()
  }

  was = sample(each(Stage.all))
  expect who_may_change(was, Ballot { ..was, closed_at: test_time + 1s }).is_empty()
  born_closed = Ballot { ..sample(), quote: Quote {}, closed_at: test_time }
  expect who_may(was, db => db.ballots.put("2", born_closed)).is_empty()
}

test "a closed ballot never changes" {
  was = sample(:closed)
  expect who_may_change(was, Ballot { ..was, vote_by: time.date(test_time) }).is_empty()
  expect who_may_change(was, Ballot { ..was, asked_at: test_time }).is_empty()
}

test "an owner votes for themselves, while voting is open" {
  paper = paper_of(2, 2, 2, 2)
  expect who_may(sample(:voting), db => cast(edit db, "ann", paper)) == ["ann"]
  expect who_may(sample(:voting), db => cast(edit db, "bo", paper)) == ["bo"]
  expect who_may(sample(:voting), db => db.papers.remove(("1", "bo@example.com"))).is_empty()
  for name in ["cath", "eli", "mal"] {
    expect who_may(sample(:voting), db => cast(edit db, name, paper)).is_empty()
  }

  expect who_may(sample(each(:drafting, :quoted, :closed)), db => cast(edit db, "bo", paper))
    .is_empty()
}

test "a paper answers every question" {
  expect who_may(sample(:voting), db => cast(edit db, "ann", Map.of([1], id => (id, 2)))).is_empty()
  expect who_may(sample(:voting), db => cast(edit db, "ann", paper_of(1, 1, 1, 3))).is_empty()
}

test "a runoff's paper answers only what's asked" {
  expect who_may(runoff(), db => cast(edit db, "ann", paper_with([(3, 2)]))) == ["ann"]
  expect who_may(runoff(), db => cast(edit db, "ann", paper_of(1, 1, 1, 1))).is_empty()
}
