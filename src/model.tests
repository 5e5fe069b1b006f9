// Plays generated votes on two ballots against the real server, and against a plain model that's
// written from the brief. This covers what the proofs don't: sign-in, the wire and the disk.
import calls { Seen }
import server/scenarios { kill, start }
import ../share/outcome { Paper }
import ../share/samples { paper_of }
import ../share/tally { Tally }
import ./ballots
import ./banksia { in_voting }
import ./main { play }
import ./roll
import ./voting

type Person = cath | ann | bo | eli
type Roof = ours | next_door

// True is the first answer: panels, the small size, and a battery for each size.
data Wishes { panels: Bool, small: Bool, small_battery: Bool, large_battery: Bool }

type Move =
  | vote(Roof, Person, Wishes)
  | close(Roof, Person)
  | run_again(Roof, Person)
  | hold_runoff(Roof, Person)
  | delete_next_round(Roof)
  | restart

type Moves = List<Move> where it.size <= 14

// What earlier rounds have decided about the panels, and then about the size.
data Agreed { panels: Bool? = none, small: Bool? = none }

// A roof's latest ballot to have opened.
data Model {
  agreed: Agreed = Agreed {},
  wishes: Map<Person, Wishes> = Map(),
  is_closed: Bool = false,
  next_round: Text? = none,
}

fn Wishes.paper(self, agreed: Agreed) -> Paper {
  ids = [@panels, @small, @small_battery, @large_battery].map(it => if it { 1 } else { 2 })
  var paper = paper_of(ids[0], ids[1], ids[2], ids[3])
  if agreed.panels is not none { paper.retain((question, _) => question != 1) }
  if agreed.small is some(small) {
    paper.retain((question, _) => question == if small { 3 } else { 4 })
  }

  paper
}

// Returns none for a tie.
fn majority(all: [Wishes], wants: fn(Wishes) -> Bool) -> Bool? {
  ayes = all.count(wants)
  if 2 * ayes == all.size { none } else { 2 * ayes > all.size }
}

// The usual quote's total in dollars, and if its path stops at a tie, what's agreed before that.
fn expected_job(agreed: Agreed, all: [Wishes]) -> (Int, Agreed?) {
  panels = agreed.panels else majority(all, it => it.panels) else return (0, Agreed {})
  if not panels { return (0, none) }
  small = agreed.small else majority(all, it => it.small) else return (2_400, Agreed { panels })
  (system, battery) = if small { (8_200, 8_900) } else { (13_600, 15_500) }
  wants_battery = majority(all, it => if small { it.small_battery } else { it.large_battery })
    else return (system, Agreed { panels, small })
  (if wants_battery { system + battery } else { system }, none)
}

fn agrees_with_model(moves: List<Move>) {
  play(() => {
    b = in_voting()
    var ids = [copy b.id, b.another_in_voting().id]
    people = [copy b.cath, copy b.ann, copy b.bo, copy b.eli]
    var models = [Model {}, Model {}], earlier_results = Map<Text, Tally?>()
    for move in moves + [Move.close(:ours, :cath), :close(:next_door, :cath)] {
      match move {
        :vote(roof, person, wishes) => {
          edit model = models[Int(roof)]
          previous = Seen.of(model.wishes.get(person)?.paper(model.agreed))
          vote = Server.voting.cast(ids[Int(roof)], previous, wishes.paper(model.agreed))
          may_vote = person is not :eli and not model.is_closed
          expect people[Int(person)].post_call(vote).status() == if may_vote { 200 } else { 403 }
          if may_vote { model.wishes[person] = wishes }
        }
        :close(roof, person) => {
          may_close = person is :cath and not models[Int(roof)].is_closed
          status = people[Int(person)].post_call(Server.voting.close(ids[Int(roof)])).status()
          expect status == if may_close { 200 } else { 403 }
          if may_close { models[Int(roof)].is_closed = true }
        }
        :run_again(roof, person) => {
          edit model = models[Int(roof)]
          asking = Server.ballots.run_again(ids[Int(roof)])
          if person is :cath and model.is_closed {
            given = b.cath.send(asking)
            expect model.next_round is none or model.next_round == given
            model.next_round = given
          } else {
            expect people[Int(person)].post_call(asking).status() == 403
          }
        }
        :hold_runoff(roof, person) => {
          (id, model) = (copy ids[Int(roof)], copy models[Int(roof)])
          asking = Server.ballots.hold_runoff(id, none)
          if person is not :cath or not model.is_closed {
            expect people[Int(person)].post_call(asking).status() == 403
          } else if model.next_round is some(existing) {
            expect b.cath.send(asking) == existing
          } else if expected_job(model.agreed, model.wishes.values()).1 is some(agreed) {
            earlier_results[id] = b.eli.send(Server.voting.tally(id))
            ids[Int(roof)] = b.cath.send(asking)
            models[Int(roof)] = Model { agreed }
          } else {
            expect b.cath.send(asking) fails e and e.kind is :invalid
          }
        }
        :delete_next_round(roof) => {
          if models[Int(roof)].next_round.take() is some(id) {
            b.cath.send(Server.ballots.delete(id))
          }
        }
        :restart => {
          kill()
          start([])
        }
      }

      expect b.ann.send(Server.ballots.list()).size
        == 2 + earlier_results.size + models.count(it => it.next_round is not none)
      for id, result in earlier_results { expect b.eli.send(Server.voting.tally(id)) == result }
      for i, model in models {
        expect b.ann.send(Server.ballots.round_links(ids[i])).next == model.next_round
        shown = b.eli.send(Server.voting.tally(ids[i]))
        expect (shown is not none) == model.is_closed
        tally = shown else continue
        all = model.wishes.values()
        (total, at_tie) = expected_job(model.agreed, all)
        expect tally.paper_count == all.size
        listed = b.cath.send(Server.roll.owners(ids[i])) else panic("the chair sees the roll")
        expect listed.map(it => (it.name.lower_ascii(), it.has_voted))
          == [Person.cath, :ann, :bo].map(it => (Text(it.name), some(model.wishes.has(it))))
        expect tally.outcome.total.units == 100 * total
          and (tally.outcome.tie is not none) == (at_tie is not none)
      }
    }
  })
}

test "the server's results agree with a plain model" (moves: Moves) with scenarios {
  set_time_limit(5m)
  agrees_with_model(moves)
}

// Generated moves seldom get three owners to the end of a branch.
test "they agree when every owner votes" (cath: Wishes, ann: Wishes, bo: Wishes) with scenarios {
  set_time_limit(5m)
  agrees_with_model([:vote(:ours, :cath, cath), :vote(:ours, :ann, ann), :vote(:ours, :bo, bo)])
}

// Nor do they often reach a result that has a next round.
test "they agree as next rounds come and go" (ann: Wishes, moves: Moves) with scenarios {
  set_time_limit(5m)
  again = Move.run_again(:ours, :cath)
  opening: List<Move> = [:vote(:ours, :ann, ann), :close(:ours, :cath), again]
  agrees_with_model(opening + moves + [again, :delete_next_round(:ours), again])
}

// Two owners always tie where they differ.
test "they agree from one runoff to the next" (ann: Wishes, bo: Wishes, moves: Moves)
    with scenarios {
  set_time_limit(5m)
  keen = Wishes { ..ann, panels: true }
  other_size = Wishes { ..keen, small: not keen.small }
  other_battery = Wishes {
    ..keen,
    small_battery: not keen.small_battery,
    large_battery: not keen.large_battery,
  }

  ties = [other_size, other_battery].flat_map(wishes => {
    [
      Move.vote(:ours, :ann, keen),
      :vote(:ours, :bo, wishes),
      :close(:ours, :cath),
      :hold_runoff(:ours, :cath),
    ]
  })

  agrees_with_model(ties + [Move.vote(:ours, :bo, bo)] + moves)
}
