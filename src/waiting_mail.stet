// Tells a family's parents of each offer, and when a second lapse takes a pupil off the list.
import json { Json }
import server/backend { Tx }
import server/jobs
import ./access
import ./lesson
import ./mail_settings
import ./parent_mail
import ./state { database, State }

pub type Occasion = offer(id: Text) | taken_off

pub Occasion is Json

// The pupil's name is looked up as it's sent, so that it's saved only in its private row.
data WaitingLetter { parent_id: Text, pupil_id: Text, occasion: Occasion }

WaitingLetter is Json {
  is_saved = true
  occasion as "news"
}

data WaitingMail {}

WaitingMail is jobs.Queue {
  name = "waiting-mail"
  Value = WaitingLetter
}

pub fn tell_family(db: State, edit tx: Tx, family_id: Str, pupil_id: Str, occasion: Occasion) {
  for parent_id in db.parents.all_with_key(it => it.family, family_id).keys() {
    WaitingMail {}.add(edit tx, parent_id, WaitingLetter { parent_id, pupil_id, occasion })
  }
}

// Sends the mail until the server stops.
pub fn send_queued() {
  WaitingMail {}.run_calls(database, :one_peer, job => send(job.value, job.idempotency_key))
}

// This looks at the list on each try, so a mail that's held up is never out of date.
fn send(letter: WaitingLetter, key: Str) {
  db = database.state()
  family = access.family_to_write_to(db, letter.parent_id) else return
  pupil = family.pupils(db).first_where(it => it.id == letter.pupil_id) else return
  (subject, body) = wording(db, letter, pupil.name, Clock.now()) else return
  link: Href = "{mail_settings.site_url()}/families/{family.id}/openings"
  parent_mail.send(letter.parent_id, subject, "{subject}. {body}\n\n{link}\n", key: key)
}

fn wording(db: State, letter: WaitingLetter, pupil: Str, now: Moment) -> (Text, Text)? {
  saved = db.places.get(letter.pupil_id)
  match letter.occasion {
    :offer(id) => {
      offer = try saved?.standing_offer(now)
      if offer.id != id { return none }
      (
        "A piano makeup is held for {pupil} on {lesson.day_in_words(offer.date)} from {offer.span.in_words()}",
        "Nothing is booked yet. To book it or turn it down, open this link by {db.settings().in_words(offer.deadline)}.",
      )
    }
    :taken_off => {
      if saved is not none { return none }
      (
        "{pupil} is off the waiting list for piano makeups",
        "Two offers have run out with no answer. You can join again at this link.",
      )
    }
  }
}
