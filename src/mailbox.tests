// What scenes share for reading the emails about a ballot.
import server/scenarios { Checkpoint, OutgoingCall, checkpoint, wait }

// Returns who is sent a link to a ballot once `act` has run.
pub fn mailed_after(act: fn()) -> List<Text> {
  wait(10s)
  since = checkpoint()
  act()
  wait(10s)
  names: List<Text> = ["cath", "eli", "ann", "bo", "dee", "gus"]
  names.flat_map(name => mails_to(name, since).map(_ => name))
}

pub fn mails_to(name: Str, since: Checkpoint) -> List<OutgoingCall> {
  since.outgoing_calls("MAIL {name}@example.com").filter(it => it.body.contains("/ballots/"))
}
