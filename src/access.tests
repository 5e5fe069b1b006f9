import calls { Edit, Seen }
import time
import server/access_test { Customer }
import server/scenarios { TestClient, anonymous, wait }
import server/two_worlds
import ../share/ballot { Building, Stage }
import ../share/quote { Question }
import ../share/samples { answer_to, paper_of, yes_or_no }
import ./banksia { Banksia, email_of }
import ./account { joined, signed_in }
import ./main { play }
import ./people { invited }
import ./quotes
import ./roll
import ./ballots
import ./voting

// This fails if a user can see or change what's another's, or use what's only for staff. It finds
// each export by itself, and what's meant for everyone is listed here.
test "each route keeps users apart" with scenarios {
  set_time_limit(5m)
  access_test.run(play, set_up_users, [
    :shared("/_calls/account/join"),
    :shared("/_calls/reset/*"),
  ])
}

// The test above lets a `:shared` route send anything. This one plays a scene twice, changing only
// a secret, and fails if any route then sends an outsider something different. So do those that
// follow it.
test "only staff can tell what a member's email address is" with scenarios {
  set_time_limit(5m)
  two_worlds.run(play, worlds => {
    (admin, (bo, _)) = (signed_in("admin"), invited("bo"))
    _ = worlds.secretly_either(
      owner: admin,
      outsiders: [bo, anonymous()],
      () => admin.post_call(Server.people.invite("Ann", "ann@example.com", :member)),
      () => admin.post_call(Server.people.invite("Ann", "amy@example.com", :member)),
    )
  })
}

test "while voting is open, nobody else can tell what an owner answered" with scenarios {
  set_time_limit(5m)
  two_worlds.run(
    play,
    worlds => {
      b = banksia.in_voting()
      _ = worlds.secretly_either(
        owner: b.ann,
        outsiders: [copy b.cath, copy b.eli, copy b.bo],
        () => b.ann.post_call(b.first_vote(paper_of(1, 1, 1, 1))),
        () => b.ann.post_call(b.first_vote(paper_of(2, 2, 2, 2))),
      )

      // A vote names the paper that it replaces, which mustn't be a way to guess Ann's.
      guess = Server.voting.cast(b.id, Seen.of(some(paper_of(1, 1, 1, 1))), paper_of(1, 1, 1, 1))
      for person in [copy b.cath, copy b.eli, copy b.bo] { _ = person.post_call(guess) }
    },
    except: ["POST /_calls/voting/close"],
  )
}

test "after voting closes, nobody else can tell which owner gave which answers" with scenarios {
  set_time_limit(5m)
  two_worlds.run(play, worlds => {
    b = banksia.in_voting()
    (yes, no) = (b.first_vote(paper_of(1, 1, 1, 1)), b.first_vote(paper_of(2, 2, 2, 2)))
    _ = worlds.secretly_either(
      owner: b.ann,
      outsiders: [copy b.cath, copy b.eli],
      () => {
        b.bo.send(no)
        b.ann.post_call(yes)
      },
      () => {
        b.bo.send(yes)
        b.ann.post_call(no)
      },
    )
    _ = b.close()
  })
}

test "only the electrician can tell what's in a draft" with scenarios {
  set_time_limit(5m)
  two_worlds.run(play, worlds => {
    b = banksia.drafting()
    _ = worlds.secretly(
      owner: b.eli,
      outsiders: [copy b.cath, copy b.ann],
      () => b.eli.post_call(Server.quotes.add_question(b.id, none, yes_or_no("Panels?"))),
    )

    // These would only work if the question were there, so the refusal mustn't depend on that.
    wording = yes_or_no("Panels?")
    guess = Question { id: 1, follows: none, wording }
    for person in [copy b.cath, copy b.ann] {
      _ = person.post_call(Server.quotes.add_question(b.id, answer_to(1, 1), wording))
      _ = person.post_call(Server.quotes.edit_question(b.id, 1, Edit.of(wording, wording)))
      _ = person.post_call(Server.quotes.remove_question(b.id, 1, Seen.of([guess])))
    }
  })
}

test "only the chair can tell what an owner's email address is" with scenarios {
  set_time_limit(5m)
  two_worlds.run(play, worlds => {
    b = banksia.quoted()
    _ = worlds.secretly_either(
      owner: b.cath,
      outsiders: [copy b.eli, copy b.ann],
      () => b.cath.post_call(Server.roll.add_owner(b.id, "Unit 4", "Di", email_of("di"))),
      () => b.cath.post_call(Server.roll.add_owner(b.id, "Unit 4", "Di", email_of("dj"))),
    )
  })
}

test "only the chair can tell which of the other owners have voted" with scenarios {
  set_time_limit(5m)
  is_closed = each(false, true)
  two_worlds.run(play, worlds => {
    b = banksia.in_voting()
    vote = b.first_vote(paper_of(1, 1, 1, 1))
    _ = worlds.secretly_either(
      owner: b.cath,
      outsiders: [copy b.eli, copy b.bo],
      () => b.ann.post_call(vote),
      () => b.cath.post_call(vote),
    )
    _ = b.bo.post_call(b.first_vote(paper_of(2, 1, 1, 1)))
    if is_closed { _ = b.close() }
  })
}

test "the electrician can't tell who the owners are" with scenarios {
  set_time_limit(5m)
  two_worlds.run(play, worlds => {
    b = banksia.drafting()
    _ = worlds.secretly_either(
      owner: b.cath,
      outsiders: [copy b.eli],
      () => b.cath.post_call(Server.roll.add_owner(b.id, "Unit 4", "Di", email_of("di"))),
      () => b.cath.post_call(Server.roll.add_owner(b.id, "Shop", "Jo", email_of("jo"))),
    )
    write_quote(b, "Di")
    b.send_quote()
    b.cath.send(b.opening())
    b.ann.send(b.first_vote(b.first_answers()))
    _ = b.close()
  })
}

test "people who were taken off a next round can't tell whether it exists" with scenarios {
  set_time_limit(5m)
  two_worlds.run(play, worlds => {
    second = banksia.tied().run_again()
    second.change_people()
    _ = worlds.secretly(
      owner: second.cath,
      outsiders: [copy second.eli, copy second.bo],
      () => second.cath.post_call(Server.ballots.delete(second.id)),
    )
  })
}

// List what a lower role may use after `except`, so that a route that's added later is refused too.
const only_for_admins = """
  /_calls/people/* except /_calls/people/list /_calls/people/invite /_calls/people/withdraw
  /_calls/people/set_disabled
  """

// This is called for each of two users, on one server. If the test can't make an export work, it
// prints a line to add here, and a release waits for that.
fn set_up_users(name: Str) -> Customer {
  (user, signed_out, admin) = (joined(name), joined("old-{name}"), signed_in("admin"))
  expect signed_out.post("/_calls/sign_out", "").status() == 204
  ((clerk, _), (leaver, leaver_id)) =
    (invited("clerk-{name}", :staff), invited("left-{name}", :staff))
  (electrician, owner) = (joined("sparky-{name}"), joined("owner-{name}"))
  for stage in Stage.all.reversed() { set_up_ballot(user, electrician, owner, name, stage) }
  wait(24h)  // Until then, the chair can't remind anyone.
  Customer {
    people: [copy user, electrician, owner],
    staff: [copy admin, copy clerk],  // They may see every user's data.
    staff_only: ["/_calls/people/*"],
    refused: [(signed_out, "/_calls/account/my_name"), (clerk, only_for_admins)],
    leavers: [(leaver, admin.new_call(Server.people.set_disabled(leaver_id, true)))],
  }
}

// Leaves a ballot at `stage`, having made each call on the way there.
fn set_up_ballot(
  chair: TestClient,
  electrician: TestClient,
  owner: TestClient,
  name: Str,
  stage: Stage,
) {
  id = chair.send(Server.ballots.start(Building { name: "{name} Court", address: "" }))
  chair.send(Server.roll.appoint(id, Seen.of(none), "sparky-{name}", email_of("sparky-{name}")))
  chair.send(Server.roll.add_owner(id, "Unit 1", "owner-{name}", email_of("owner-{name}")))
  b = Banksia { id, cath: chair, eli: electrician, ann: owner, bo: owner }
  if stage is :drafting {
    earlier = electrician.send(Server.quotes.earlier())
    return electrician.send(Server.quotes.start_from_earlier(id, earlier[0].id))
  }

  write_quote(b, name)
  b.send_quote()
  if stage is :quoted { return }

  chair.send(b.opening())
  owner.send(b.first_vote(b.first_answers()))
  if stage is :voting { return }

  _ = b.close()

  // Nobody votes in this one, so it ties.
  second = b.run_again()
  second.send_usual_quote()
  chair.send(second.opening())
  _ = second.close()
  _ = second.hold_runoff(time.Date.of(2027, 3, 14))
}

fn write_quote(b: Banksia, name: Str) {
  b.eli.send(Server.quotes.start_from_usual(b.id))
  wording = yes_or_no("Extras for {name}?")
  b.eli.send(Server.quotes.add_question(b.id, answer_to(3, 1), wording))
  _ = b.eli.send(
    Server.quotes.edit_question(b.id, 5, Edit.of(wording, yes_or_no("More for {name}?")))
  )
  b.eli.send(Server.quotes.copy_question(b.id, 5, answer_to(4, 1)))
  b.eli.send(Server.quotes.remove_question(b.id, 6, Seen.of(b.quote().branch(answer_to(4, 1)))))
}
