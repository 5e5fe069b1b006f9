// A building's vote, and the people who take part in it.
import time
import ./agenda { Agenda, Runoff }
import ./quote { Quote }

pub const max_owners = 60

// A form shows the message that follows each `where`.
pub type Name = Text
  where not it.is_blank() and it.char_count() <= 100, "Enter a name of up to 100 characters."

pub type StreetAddress = Text where it.char_count() <= 200, "Keep the address to 200 characters."

pub type Lot = Text
  where not it.is_blank() and it.char_count() <= 30, "Enter a lot of up to 30 characters."

pub data Building { name: Name, address: StreetAddress }

// People are known by their email address, in lower case, so that they can be given a place before
// they have an account.
pub data Contact { name: Name, email: Text }

// `lot` is what the neighbours call their home, such as "Unit 3".
pub data Owner { lot: Lot, name: Name, email: Text }

// The electrician drafts the quote and sends it, and then the chair opens voting and closes it.
pub type Stage = drafting | quoted | voting | closed

pub fn Stage.has_opened(self) -> Bool { self is :voting | :closed }

pub data Ballot {
  building: Building,
  round: Int = 1,
  chair: Contact,
  electrician: Contact? = none,
  owners: List<Owner> = [],
  quote: Quote = Quote {},
  stage: Stage = :drafting,
  vote_by: time.Date? = none,
  asked_at: Moment? = none,  // when the owners were last asked to vote
  closed_at: Moment? = none,

  // The id of the ballot whose result this was started from. An older release saved none.
  previous_round: Text? = none,
  runoff: Runoff? = none,  // none for an ordinary round
} where is_fair_roll(chair, electrician, owners)

// Nobody is listed twice, and the electrician has no say in their own quote.
fn is_fair_roll(chair: Contact, electrician: Contact?, owners: [Owner]) -> Bool {
  claim result
    == (owners.all_distinct(owner => owner.email)
      and if electrician is some(quoting) {
        quoting.email != chair.email and every owner in owners { owner.email != quoting.email }
      })

  electrician?.email != chair.email
    and owners.all(owner => electrician?.email != owner.email)
    and owners.all(owner => owners.count(other => other.email == owner.email) == 1)
}

pub fn Ballot.agenda(self) -> Agenda { Agenda { quote: @quote, runoff: @runoff } }

pub type Part = chair | owner | electrician

pub fn Ballot.has_part(self, email: Str, part: Part) -> Bool {
  match part {
    :chair => @chair.email == email
    :owner => @owners.any(owner => owner.email == email)
    :electrician => @electrician?.email == email
  }
}

// A chair may be an owner too, and a stranger has no part.
pub fn Ballot.parts_of(self, email: Str) -> List<Part> {
  Part.all.filter(part => @has_part(email, part))
}

// Returns each person's email address once.
pub fn Ballot.everyone(self) -> List<Text> {
  claim every email: Text { result.has(email) == @lists(email) }

  var emails = @owners.map(owner => owner.email)
  if not emails.has(@chair.email) { emails.push(@chair.email) }
  if @electrician is some(electrician) { emails.push(electrician.email) }
  emails
}

pub spec fn Ballot.lists(self, email: Str) -> Bool {
  @chair.email == email
    or @electrician?.email == email
    or any owner in @owners { owner.email == email }
}

pub fn ballot_title(building: Str, round: Int) -> Text {
  if round == 1 { building } else { "{building}, round {round}" }
}
