// Reads the setting CHAIRS, which has the email addresses of the people who may start a ballot.
import email { Email }
import settings
import unicode

// The addresses are in lower case, as an account's is.
pub type Chairs { approved: List<Text>? }

// Fails if the setting is wrong, with a message that says why.
pub fn from_settings() -> Chairs {
  setting = Env.get("CHAIRS") else return Chairs { approved: none }
  if unicode.trim(setting).is_empty() {
    fail settings.invalid("CHAIRS", "it's blank. List email addresses, or leave it unset")
  }

  Chairs { approved: setting.split(',').list().map(entry => address_in(unicode.trim(entry))) }
}

fn address_in(entry: Str) -> Text {
  address = Email.read(entry) else fail settings.invalid("CHAIRS", "{entry} isn't an email address")
  "{address}"
}

pub fn Chairs.approves(self, email: Str) -> Bool {
  claim result
    == if @approved is some(listed) {
      any address in listed { address == email }
    }

  @approved?.has(email) else true
}
