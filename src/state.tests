// These tests break each rule in `State.rules` on purpose. The mutations never do, so nothing else
// would notice if a rule were weakened or removed.
import ../share/ballot { Building }

fn contact(name: Str) -> Contact { Contact { name, email: "{name}@example.com" } }

// Returns whether the rules let `user_id` make this edit.
fn is_allowed(user_id: Str, role: Int = 0, make_edit: fn(edit State)) -> Bool {
  var before = State {}
  for name in ["cath", "mal"] { before.accounts.insert(name, contact(name)) }
  var after = copy before, tx = saved_state.fake_tx(user_id, Moment.epoch(), role)
  make_edit(edit after)
  saved_state.run_rules(before, after, edit tx)
  tx.broken_rule is none
}

test "only staff can set up someone else's account" {
  expect is_allowed("di", db => db.accounts.put("di", contact("di")))
  expect not is_allowed("mal", db => db.accounts.put("di", contact("di")))
  expect is_allowed("mal", Role.staff.rank(), db => db.accounts.put("di", contact("di")))
}

test "an account's email address never changes" {
  role = each(Role.member, Role.admin).rank()
  expect not is_allowed("mal", role, db => db.accounts.put("mal", contact("cath")))
}

test "whoever starts a ballot is its chair" {
  ballot = Ballot {
    building: Building { name: "Banksia Court", address: "" },
    chair: contact("cath"),
  }

  expect is_allowed("cath", db => db.ballots.put("new", ballot))
  expect not is_allowed("mal", db => db.ballots.put("new", ballot))
}
