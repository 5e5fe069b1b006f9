// The building that the scenes share. Cath chairs Banksia Court, Eli is its electrician, and its
// owners are Cath, Ann and Bo.
import calls { Edit, ExportCall, Seen }
import email { Email }
import test_tabs { BrowserTab }
import time
import server/scenarios { TestClient }
import ../share/ballot { Ballot, Building, Contact, Owner }
import ../share/outcome { Paper }
import ../share/quote { Quote }
import ../share/samples { paper_of, split_on_size, three_sizes }
import ../share/tally { Tally }
import ../share/usual_quote { usual_quote }
import ./account { joined }
import ./ballots
import ./roll
import ./quote_edits
import ./quotes
import ./state { Account }
import ./voting

pub data Banksia { id: Text, cath: TestClient, eli: TestClient, ann: TestClient, bo: TestClient }

const banksia_court = Building { name: "Banksia Court", address: "14 Wattle Street, Brunswick" }

pub fn email_of(name: Str) -> Email { Email.read("{name}@example.com") else panic("that's valid") }

pub fn drafting() -> Banksia {
  cath = joined("cath")
  Banksia { id: start_ballot(cath), cath, eli: joined("eli"), ann: joined("ann"), bo: joined("bo") }
}

fn start_ballot(cath: TestClient) -> Text {
  id = cath.send(Server.ballots.start(banksia_court))
  cath.send(Server.roll.appoint(id, Seen.of(none), "Eli", email_of("eli")))
  for i, name in ["Cath", "Ann", "Bo"] {
    cath.send(Server.roll.add_owner(id, "Unit {i + 1}", name, email_of(name)))
  }

  id
}

pub fn Banksia.rename(self, building: Building) {
  was = @cath.send(Server.ballots.summary(@id)).building
  _ = @cath.send(Server.ballots.rename(@id, Edit.of(was, building)))
}

// Has Cath make this person the electrician. With Eli's address, that only corrects Eli's name.
pub fn Banksia.appoint(self, name: Str, email: Email) {
  current = @cath.send(Server.ballots.summary(@id)).electrician
  @cath.send(Server.roll.appoint(@id, Seen.of(current), name, email))
}

// Eli has sent the usual quote.
pub fn quoted() -> Banksia {
  b = drafting()
  b.send_usual_quote()
  b
}

pub fn Banksia.send_usual_quote(self) {
  @eli.send(Server.quotes.start_from_usual(@id))
  @send_quote()
}

// Has Eli send the quote as it stands.
pub fn Banksia.send_quote(self) { @eli.send(Server.quotes.send(@id, Seen.of(@quote()))) }

// Has Eli write these questions, in a quote that has none yet.
pub fn Banksia.write(self, quote: Quote) {
  var copied = Quote {}
  quote_edits.graft(edit copied, none, quote.branch(none))
  for question in copied.questions {
    @eli.send(Server.quotes.add_question(@id, question.follows, question.wording))
  }
}

pub fn Banksia.quote(self) -> Quote {
  @eli.send(Server.quotes.get(@id)) else panic("the electrician always sees the quote")
}

// Cath has opened voting on the usual quote, and nobody has voted.
pub fn in_voting() -> Banksia {
  b = quoted()
  b.cath.send(b.opening())
  b
}

// The same, on any quote. Its questions are numbered afresh.
pub fn voting_on(quote: Quote) -> Banksia {
  b = drafting()
  b.open_on(quote)
  b
}

pub fn Banksia.open_on(self, quote: Quote) {
  @write(quote)
  @send_quote()
  @cath.send(@opening())
}

// Opens voting with only these owners. Each is a lot, a name and the start of an email address.
pub fn Banksia.open_among(self, owners: [(Text, Text, Text)], quote: Quote = usual_quote()) {
  for name in ["cath", "ann", "bo"] {
    @cath.send(Server.roll.remove_owner(@id, "{name}@example.com"))
  }

  for (lot, name, address) in owners {
    @cath.send(Server.roll.add_owner(@id, lot, name, email_of(address)))
  }

  @open_on(quote)
}

// The call that opens voting on what the chair would see now.
pub fn Banksia.opening(self, vote_by: time.Date? = none) -> ExportCall<()> {
  proposal = @cath.send(Server.voting.proposal(@id)) else panic("the quote has been sent")
  Server.voting.open(@id, Seen.of(proposal), vote_by)
}

// The paper that picks the first answer to every question in the quote.
pub fn Banksia.first_answers(self) -> Paper {
  Map.of(@quote().questions, it => (it.id, it.wording.answers[0].id))
}

// The call that hands in a paper, from someone who hasn't voted yet.
pub fn Banksia.first_vote(self, paper: Paper) -> ExportCall<()> {
  Server.voting.cast(@id, Seen.of(none), paper)
}

pub fn Banksia.close(self) -> Tally {
  @cath.send(Server.voting.close(@id))
  @eli.send(Server.voting.tally(@id)) else panic("voting has closed")
}

// Cath and Ann chose panels and split on the size, and Bo didn't vote. It has closed at $2,400.
pub fn tied() -> Banksia {
  b = in_voting()
  b.cath.send(b.first_vote(paper_of(1, 1, 1, 1)))
  b.ann.send(b.first_vote(paper_of(1, 2, 1, 1)))
  _ = b.close()
  b
}

// Has Cath ask for another round, and returns the one that she's given.
pub fn Banksia.run_again(self) -> Banksia {
  Banksia { ..self, id: @cath.send(Server.ballots.run_again(@id)) }
}

// The same, when she asks for a runoff.
pub fn Banksia.hold_runoff(self, vote_by: time.Date? = none) -> Banksia {
  Banksia { ..self, id: @cath.send(Server.ballots.hold_runoff(@id, vote_by)) }
}

// Has Cath remove Bo, add Dee, and replace Eli with Flo.
pub fn Banksia.change_people(self) {
  @cath.send(Server.roll.remove_owner(@id, "bo@example.com"))
  @cath.send(Server.roll.add_owner(@id, "Unit 3", "Dee", email_of("dee")))
  @appoint("Flo", email_of("flo"))
}

// A second ballot with the same people.
pub fn Banksia.another_in_voting(self) -> Banksia {
  other = Banksia { ..self, id: start_ballot(@cath) }
  other.send_usual_quote()
  @cath.send(other.opening())
  other
}

// Adds Dee and Gus as owners, and opens voting. Returns the ballot, and its owners in the order
// that they're listed: Cath, Ann, Bo, Dee and Gus.
pub fn five_owners_voting(quote: Quote) -> (Banksia, List<TestClient>) {
  b = drafting()
  for i, name in ["Dee", "Gus"] {
    b.cath.send(Server.roll.add_owner(b.id, "Unit {i + 4}", name, email_of(name)))
  }

  b.open_on(quote)
  owners: List<TestClient> = [copy b.cath, copy b.ann, copy b.bo, joined("dee"), joined("gus")]
  (b, owners)
}

// The same, once the first of them have handed in `papers` on a quote with three sizes, and voting
// has closed.
pub fn five_owners_voted(papers: List<Paper> = split_on_size()) -> (Banksia, List<TestClient>) {
  (b, owners) = five_owners_voting(three_sizes())
  _ = b.decide(owners, papers)
  (b, owners)
}

// Has the first of `owners` hand in these papers, and closes voting.
pub fn Banksia.decide(self, owners: [TestClient], papers: [Paper]) -> Tally {
  for i, paper in papers { owners[i].send(@first_vote(paper)) }
  @close()
}

// The same, with Cath, Ann and Bo as the owners. It then opens the result as `reader`.
pub fn Banksia.result_for(self, reader: TestClient, papers: [Paper]) -> BrowserTab {
  _ = @decide([copy @cath, copy @ann, copy @bo], papers)
  reader.open_tab("/ballots/{@id}")
}

// ## As saved rows
// These are for a test that has no server. Each person's account has their name as its id.

pub fn account_of(name: Str) -> Account { Account { name, email: "{name}@example.com" } }

pub fn contact_of(name: Str) -> Contact { Contact { name, email: "{name}@example.com" } }

pub fn owner_of(name: Str) -> Owner { Owner { lot: "Unit", name, email: "{name}@example.com" } }

// It has its people, and no quote yet.
pub fn saved_ballot() -> Ballot {
  Ballot {
    building: banksia_court,
    chair: contact_of("cath"),
    electrician: contact_of("eli"),
    owners: [owner_of("cath"), owner_of("ann"), owner_of("bo")],
  }
}
