// The building that the scenes share. Cath chairs Banksia Court, Eli is its electrician, and its
// owners are Cath, Ann and Bo.
import calls { ExportCall, Seen }
import email { Email }
import time
import server/scenarios { TestClient }
import ../share/ballot { Building }
import ../share/outcome { Paper }
import ../share/quote { Quote }
import ./account { joined }
import ./ballots
import ./roll
import ./quotes
import ./voting

pub data Banksia { id: Text, cath: TestClient, eli: TestClient, ann: TestClient, bo: TestClient }

pub fn email_of(name: Str) -> Email { Email.read("{name}@example.com") else panic("that's valid") }

pub fn drafting() -> Banksia {
  cath = joined("cath")
  building = Building { name: "Banksia Court", address: "14 Wattle Street, Brunswick" }
  id = cath.send(Server.ballots.start(building))
  cath.send(Server.roll.appoint(id, Seen.of(none), "Eli", email_of("eli")))
  for i, name in ["Cath", "Ann", "Bo"] {
    cath.send(Server.roll.add_owner(id, "Unit {i + 1}", name, email_of(name)))
  }

  Banksia { id, cath, eli: joined("eli"), ann: joined("ann"), bo: joined("bo") }
}

// Eli has sent the usual quote.
pub fn quoted() -> Banksia {
  b = drafting()
  b.eli.send(Server.quotes.start_from_usual(b.id))
  b.eli.send(Server.quotes.send(b.id, Seen.of(b.quote())))
  b
}

pub fn Banksia.quote(self) -> Quote {
  @eli.send(Server.quotes.get(@id)) else panic("the electrician always sees the quote")
}

// Cath has opened voting on the usual quote, and nobody has voted.
pub fn in_voting() -> Banksia {
  b = quoted()
  b.cath.send(b.opening())
  b
}

// The call that opens voting on what the chair would see now.
pub fn Banksia.opening(self, vote_by: time.Date? = none) -> ExportCall<()> {
  proposal = @cath.send(Server.voting.proposal(@id)) else panic("the quote has been sent")
  Server.voting.open(@id, Seen.of(proposal), vote_by)
}

pub fn Banksia.first_vote(self, paper: Paper) -> ExportCall<()> {
  Server.voting.cast(@id, Seen.of(none), paper)
}
