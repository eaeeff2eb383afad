// Helpers for the scenes that read a parent's email.
import server/scenarios { Checkpoint, wait }

// Mail is sent in the background, after the reply. This waits for what's queued to go, such as the
// invitations, so that it isn't missed, counted later, or caught by an outage that comes next.
pub fn let_mail_go() { wait(20s) }

// The first line of each mail that the parent has had since then.
pub fn mail_to(name: Str, since: Checkpoint) -> List<Text> {
  let_mail_go()
  since.outgoing_calls("MAIL {name}@example.com").map(mail => copy mail.body.lines()[0])
}

pub fn timetable_news(lessons: Str, minutes: Int) -> Text {
  "Your piano timetable has changed. These released or canceled lessons have been removed, or moved to another day: {lessons}. That takes {minutes} minutes back from your makeup balance. Any lesson booked in their place is on, unless you release it afresh."
}
