// Every person makes every call at every stage, as they could without the page.
import calls { Edit, Seen }
import server/scenarios { TestClient, anonymous }
import ../share/ballot { Building }
import ../share/quote { Quote }
import ../share/samples { answer_to, paper_of, yes_or_no }
import ./account { joined, signed_in }
import ./banksia { Banksia, drafting, email_of }
import ./main { play }
import ./ballots
import ./roll
import ./quotes
import ./voting

// Makes each call that needs `action`. The arguments are made up, so they only suit a refusal.
fn statuses(person: TestClient, id: Text, action: Action) -> List<Int> {
  building = Building { name: "Another", address: "" }
  wording = yes_or_no("More?")
  replies: List<scenarios.Reply> = match action {
    :view | :see_owners | :see_roll => []
    :arrange => [
      person.post_call(Server.ballots.rename(id, Edit.of(building, building))),
      person.post_call(Server.roll.add_owner(id, "Unit 2", "Ann", email_of("ann"))),
      person.post_call(Server.roll.remove_owner(id, "nobody@example.com")),
      person.post_call(Server.roll.appoint(id, Seen.of(none), "Mal", email_of("mal"))),
    ]
    :write_quote => [
      person.post_call(Server.quotes.start_from_usual(id)),
      person.post_call(Server.quotes.add_question(id, answer_to(99, 1), wording)),
      person.post_call(Server.quotes.edit_question(id, 99, Edit.of(wording, wording))),
      person.post_call(Server.quotes.remove_question(id, 99, Seen.of([]))),
      person.post_call(Server.quotes.copy_question(id, 99, answer_to(99, 1))),
      person.post_call(Server.quotes.send(id, Seen.of(Quote {}))),
    ]
    :take_back_quote => [person.post_call(Server.quotes.take_back(id))]
    :open => {
      nothing = voting.Proposal { electrician: none, owners: [], quote: Quote {} }
      [person.post_call(Server.voting.open(id, Seen.of(nothing), none))]
    }
    :vote => [person.post_call(Server.voting.cast(id, Seen.of(none), paper_of(9, 9, 9, 9)))]
    :remind => [person.post_call(Server.voting.remind(id))]
    :close => [person.post_call(Server.voting.close(id))]
    :run_again => [
      person.post_call(Server.ballots.run_again(id)),
      person.post_call(Server.ballots.hold_runoff(id, none)),
    ]
  }

  replies.map(reply => reply.status())
}

fn at_stage(stage: Stage) -> Banksia {
  b = drafting()
  if stage is not :drafting { b.send_usual_quote() }
  if stage.has_opened() { b.cath.send(b.opening()) }
  if stage is :closed { _ = b.close() }
  b
}

// What the chair, who is an owner too, the electrician and another owner may change.
table expected(stage: Stage) -> (List<Action>, List<Action>, List<Action>) {
  :drafting => ([:arrange], [:write_quote], [])
  :quoted   => ([:arrange, :open], [:take_back_quote], [])
  :voting   => ([:vote, :remind, :close], [], [:vote])
  :closed   => ([:run_again], [], [])
}

test "the server refuses whatever the page doesn't offer" with scenarios {
  stage = each(Stage.all)
  play(() => {
    b = at_stage(stage)
    (chairs, electricians, owners) = expected(stage)
    for (person, allowed) in [
      (copy b.cath, chairs),
      (copy b.eli, electricians),
      (copy b.ann, owners),
    ] {
      offered = person.send(Server.ballots.summary(b.id)).allowed
      expect offered.filter(it => it is not :view | :see_owners | :see_roll) == allowed
      for action in Action.all {
        if not allowed.has(action) { expect statuses(person, b.id, action).all(it => it == 403) }
      }

      if not allowed.has(:arrange) {
        expect person.post_call(Server.ballots.delete(b.id)).status() == 403
      }
    }
  })
}

test "a stranger, the site's admin and a visitor can do nothing" with scenarios {
  stage = each(Stage.all)
  play(() => {
    b = at_stage(stage)
    for (person, status) in [(joined("mal"), 404), (signed_in("admin"), 404), (anonymous(), 401)] {
      for action in Action.all {
        expect statuses(person, b.id, action).all(it => it == status)
      }

      expect person.post_call(Server.ballots.delete(b.id)).status() == status
      expect person.post_call(Server.ballots.summary(b.id)).status() == status
      expect person.post_call(Server.ballots.round_links(b.id)).status() == status
      expect person.post_call(Server.roll.owners(b.id)).status() == status
      expect person.post_call(Server.quotes.get(b.id)).status() == status
      expect person.post_call(Server.voting.proposal(b.id)).status() == status
      expect person.post_call(Server.voting.runoff(b.id)).status() == status
      expect person.post_call(Server.voting.tally(b.id)).status() == status
    }
  })
}
