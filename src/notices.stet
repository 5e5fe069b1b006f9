// The emails that tell people when it's their turn. Each is queued in the change that causes it.
// None has a price or a vote in it, since mail gets forwarded.
import calls
import json { Json }
import smtp
import time
import server/backend { Tx }
import server/jobs
import server/mail
import ../share/ballot { Ballot, Part, Stage }
import ./mail_settings { Mailer }
import ./permissions { refusal }
import ./state { database, MailCount, State }

pub type Kind = quote_wanted | quote_sent | voting_opened | reminder | voting_closed

data Notice { ballot_id: Text, kind: Kind, to: Text }

Notice is Json { is_saved = true }

data Notices {}

Notices is jobs.Queue {
  name = "notices"
  Value = Notice
}

// Anyone can start a ballot and list any address on it, so this keeps the site from being used to
// send spam.
const max_mails_a_day = 200

pub fn queue(edit db: State, edit tx: Tx, ballot_id: Str, kind: Kind, recipients: [Text]) {
  // Closing happens once for each opening, which was counted, and mustn't be held up.
  if kind is not :voting_closed { count_mails(edit db, tx, recipients.size) }
  for to in recipients {
    Notices {}.add(edit tx, ballot_id, Notice { ballot_id, kind, to })
  }
}

fn count_mails(edit db: State, tx: Tx, count: Int) {
  day = time.date(tx.now)
  earlier = if db.mail_counts.get(tx.user_id) is some(saved) and saved.day == day {
    saved.count
  } else {
    0
  }

  if earlier + count > max_mails_a_day {
    fail calls.invalid("That would send more emails than one person may in a day. Try tomorrow.")
  }

  db.mail_counts.put(tx.user_id, MailCount { day, count: earlier + count })
}

// Sends the queued mail until the server stops. If the settings are wrong, `send_links` logs why.
pub fn send_queued() {
  (mailer, site_url) = (mail_settings.mailer(), mail_settings.site_url()) catch _ { return }
  Notices {}.run_calls(database, :one_peer, job => send(mailer, site_url, job.value))
}

// The ballot is read at each try, since it may have been deleted or moved on.
fn send(mailer: Mailer, site_url: Href, notice: Notice) {
  ballot = database.state().ballots.get(notice.ballot_id) else return
  has_voted = database.state().papers.has((notice.ballot_id, notice.to))
  address = smtp.Address.parse(notice.to) else return
  if not is_due(notice, ballot, has_voted) { return }

  link: Href = "{site_url}/ballots/{notice.ballot_id}"
  message = smtp.Mail {
    sender: smtp.Mailbox { name: "If We Go Solar", address: mailer.sender },
    to: [smtp.Mailbox { name: "", address }],
    subject: "{ballot.building.name}: {subject(notice.kind, ballot.runoff is not none)}",
    text: "{news(notice.kind, ballot)}\n\n{link}\n\nSign in, or create an account, as {notice.to}.\n",
  }

  with mail.Transport = mailer.relay { jobs.require_sent(mail.try_send("", message)) }
}

fn is_due(notice: Notice, ballot: Ballot, has_voted: Bool) -> Bool {
  // An email goes out just if its reader can do what it asks of them, and what it says is true.
  claim result == match notice.kind {
    :quote_wanted => refusal(ballot, notice.to, :write_quote) is none
    :quote_sent => refusal(ballot, notice.to, :open) is none
    :voting_opened => refusal(ballot, notice.to, :vote) is none
    :reminder => refusal(ballot, notice.to, :vote) is none and not has_voted
    :voting_closed => ballot.lists(notice.to) and ballot.stage is :closed
  }

  Part.all.any(part => {
    ballot.has_part(notice.to, part) and is_meant_for(notice.kind, part, ballot.stage, has_voted)
  })
}

table is_meant_for(kind: Kind, part: Part, stage: Stage, has_voted: Bool) -> Bool {
  :quote_wanted  | :electrician | :drafting | _     => true
  :quote_sent    | :chair       | :quoted   | _     => true
  :voting_opened | :owner       | :voting   | _     => true
  :reminder      | :owner       | :voting   | false => true
  :voting_closed | _            | :closed   | _     => true
  _              | _            | _         | _     => false
}

table subject(kind: Kind, is_runoff: Bool) -> Str {
  :quote_wanted  | _     => "please quote for solar"
  :quote_sent    | _     => "the solar quote is in"
  :voting_opened | false => "vote on solar"
  :voting_opened | true  => "vote again on solar, in a runoff"
  :reminder      | _     => "you haven't voted on solar yet"
  :voting_closed | _     => "the result of the solar vote"
}

fn news(kind: Kind, ballot: Ballot) -> Text {
  chair = ballot.chair.name
  by: Text = if ballot.vote_by is some(day) { " by {day.day}/{day.month}/{day.year}" } else { "" }
  match kind {
    :quote_wanted =>
      "{chair} has asked you to write the options for their roof, with a price for each."
    :quote_sent => "The electrician has sent their questions and prices. Read them, and open voting when you're ready."
    :voting_opened if ballot.runoff is not none => "The solar vote stopped at a tie, so {chair} is holding a runoff at the same prices. No vote carries over, so you must vote again{by}."
    :voting_opened | :reminder =>
      "{chair} asks you to vote{by}. You answer all of the electrician's questions in one sitting."
    :voting_closed => "Voting has closed. The winning path and its total are ready to see."
  }
}
