import random
import ./agenda { Agenda }
import ./money { Dollars }
import ./outcome { Paper, is_complete }
import ./quote { Question }
import ./samples {
  Growths, answer_to, first_paper, grown, runoff_paper, size_runoff, split_on_size, three_sizes,
}

fn first_round(papers: [Paper]) -> Tally { Tally(Agenda { quote: three_sizes() }, papers) }

test "a runoff settles the steps before the tie, and offers the tied answers and all below them" {
  expect runoff_of(first_round(split_on_size()), 1) == size_runoff().runoff
}

test "a result that didn't tie has no runoff" {
  expect runoff_of(first_round([first_paper(each(1, 2), 1)]), 1) is none
}

test "a tie at the first question settles nothing, and leaves nothing out" {
  papers: List<Paper> = each([], [first_paper(1, 1), first_paper(2, 1)])
  tally = first_round(papers)
  expect runoff_of(tally, 1) == Runoff { settled: [], offered: tally.counts.map(it => it.choice) }
}

test "a runoff that ties in the same place, or that nobody votes in, is run again as it was" {
  papers: List<Paper> = each([], [runoff_paper(1, 1, 1), runoff_paper(2, 1, 1)])
  expect runoff_of(Tally(size_runoff(), papers), 2) == size_runoff().runoff
}

test "each settled step keeps the round that decided it" {
  papers = [(1, 1), (1, 1), (1, 2), (2, 2)].map(((size, battery)) => runoff_paper(size, battery, 1))
  size = Settled { choice: answer_to(2, 1), round: 2, votes: 3, paper_count: 4 }
  expect runoff_of(Tally(size_runoff(), papers), 2) == Runoff {
    settled: size_runoff().settled() + [size],
    offered: [answer_to(3, 1), answer_to(3, 2)],
  }
}

// ## A plain model
// It's written from NOTES.md's rules for a runoff, and not from runoff.stet. It has only where the
// path has got to, and the answers left there.

data Model { path: List<Settled> = [], question: Question?, left: List<Choice> }

fn choices_at(question: Question) -> List<Choice> {
  question.wording.answers.map(it => answer_to(question.id, it.id))
}

fn arrive(quote: Quote, take path: List<Settled>) -> Model {
  question = quote.after(path.last()?.choice)
  Model { path, question, left: question.map(choices_at) else [] }
}

fn Model.on_offer(self, quote: Quote) -> List<Choice> {
  @left + @left.flat_map(choice => quote.branch(choice).flat_map(choices_at))
}

fn backers(papers: [Paper], choice: Choice) -> Int {
  papers.count(paper => paper.get(choice.question) == choice.answer)
}

fn Model.count(edit self, quote: Quote, round: Int, papers: [Paper]) {
  while @question is not none {
    most = @left.map(choice => backers(papers, choice)).max() else panic("a question has answers")
    @left.retain(choice => backers(papers, choice) == most)
    [choice] = @left else return
    self = arrive(quote, @path + [Settled { choice, round, votes: most, paper_count: papers.size }])
  }
}

// Goes back from an answer to the first question, adding up the prices.
fn total_at(quote: Quote, choice: Choice?) -> Dollars {
  last = choice else return 0
  question = quote.question(last.question) else panic("it's in the quote")
  answer = question.answer(last.answer) else panic("it's in the quote")
  answer.price + total_at(quote, question.follows)
}

fn any_paper(offered: [Choice], edit rng: random.Rng) -> Paper {
  var choices: List<Choice> = offered
  rng.shuffle(edit choices)
  Map.of(choices, it => (it.question, it.answer))
}

test "runoff after runoff agrees with a plain model" (growths: Growths, seed: u32) {
  quote = if growths.is_empty() { three_sizes() } else { grown(growths) }
  var agenda = Agenda { quote }, model = arrive(quote, []), rng = random.new(seed)
  for round in 1..=8 {
    offered = model.on_offer(quote)
    papers = List.filled_by(rng.below(7), _ => any_paper(offered, edit rng))
    expect papers.all(paper => is_complete(paper, agenda))
    tally = Tally(agenda, papers)
    expect Set.of(tally.counts.map(it => it.choice)) == Set.of(offered)

    endings = offered.filter(choice => quote.after(choice) is none)
    expect agenda.possible_totals().sorted() == endings.map(it => total_at(quote, it)).sorted()

    model.count(quote, round, papers)
    expect tally.outcome.steps.map(it => it.choice()) == model.path.map(it => it.choice)
    expect tally.outcome.tie == model.question
    expect tally.outcome.total == total_at(quote, model.path.last()?.choice)

    runoff = runoff_of(tally, round) else break
    expect runoff.settled == model.path and runoff.offered.all(it => offered.has(it))
    agenda.runoff = runoff
  }
}
