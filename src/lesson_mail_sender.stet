// Sends each parent's letters from the outbox, one at a time and in order.
import server/backend { Tx }
import server/jobs
import server/mail
import ./lesson_mail_wording
import ./mail_settings
import ./outbox { Letter }
import ./parent_mail
import ./state { database, State }

const least_trying = 72h

// A job holds a parent's id, and sends their oldest letter. A parent has one job at a time, so no
// letter overtakes another.
data Delivery {}

Delivery is jobs.Queue { name = "lesson-delivery" }

// Puts it behind the parent's other letters.
pub fn post(edit db: State, edit tx: Tx, parent_id: Str, letter: Letter) {
  db.outbox.insert((parent_id, tx.new_id()), letter)
  if (Delivery {}).count_for(tx, parent_id) == 0 { Delivery {}.add(edit tx, parent_id, parent_id) }
}

// Sends the mail until the server stops. The queue never gives up, since `send_oldest` knows when
// to. It paces each parent apart, so that one's trouble holds up nobody else.
pub fn send_queued() {
  options = jobs.Options { give_up: :not_ever, try_timeout: mail.try_timeout }
  Delivery {}.run(
    database,
    :peer_per_owner,
    job => send_oldest(job.value),
    go_on_to_next,
    options: options,
  )
}

// Returns the id of the letter that it has sent or dropped.
fn send_oldest(parent_id: Str) -> Text? {
  db = database.state()
  (id, letter) = try outbox.oldest_for(db.outbox, parent_id)
  contents = letter.contents(db) else return id
  now = Clock.now()
  is_worth_trying = now < letter.queued_at + least_trying
    or contents.lessons().any(lesson => not db.settings().has_started(lesson, now))
  if not is_worth_trying { return id }

  (subject, body) = lesson_mail_wording.subject_and_body(contents)
  parent_mail.send(parent_id, subject, "{subject}. {body}\n\n{mail_settings.site_url()}\n")
  id
}

fn go_on_to_next(edit db: State, edit tx: Tx, parent_id: Text, finished: Text?) {
  if finished is some(id) { db.outbox.remove((parent_id, id)) }
  if db.outbox.count_under(parent_id) > 0 { Delivery {}.add(edit tx, parent_id, parent_id) }
}
