// A building's vote, and the people who take part in it.

// A form shows the message that follows each `where`.
pub type Name = Text
  where not it.is_blank() and it.char_count() <= 100, "Enter a name of up to 100 characters."

pub type StreetAddress = Text where it.char_count() <= 200, "Keep the address to 200 characters."

pub data Building { name: Name, address: StreetAddress }

// People are known by their email address, in lower case, so that they can be given a place before
// they have an account.
pub data Contact { name: Name, email: Text }

pub data Ballot { building: Building, chair: Contact }

pub fn Ballot.is_chair(self, email: Str) -> Bool { @chair.email == email }

pub fn Ballot.everyone(self) -> List<Text> { [@chair.email] }
