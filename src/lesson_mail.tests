// A helper for the tests that look at who was told what.
import server/scenarios { Checkpoint, wait }

// The first line of each mail that the parent has had since then.
pub fn mail_to(name: Str, since: Checkpoint) -> List<Text> {
  wait(20s)
  since.outgoing_calls("MAIL {name}@example.com").map(mail => copy mail.body.lines()[0])
}
