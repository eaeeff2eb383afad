// Tells a family's parents when the teacher cancels a lesson, undoes that or gives a makeup back,
// so that nobody comes to a locked door.
import json { Json }
import server/backend { Tx }
import server/jobs
import ./lesson { Lesson }
import ./mail_settings
import ./parent_mail
import ./state { database, State }

data Letter { parent_id: Text, lesson_id: Text }

Letter is Json { is_saved = true }

data LessonMail {}

LessonMail is jobs.Queue {
  name = "lesson-mail"
  Value = Letter
}

pub fn tell_family(db: State, edit tx: Tx, lesson_id: Str, family_id: Str) {
  for parent_id in db.parents.all_with_key(it => it.family, family_id).keys() {
    LessonMail {}.add(edit tx, parent_id, Letter { parent_id, lesson_id })
  }
}

// Sends the mail until the server stops.
pub fn send_queued() {
  LessonMail {}.run_calls(database, :one_peer, job => send(job.value))
}

// This looks at the lesson on each try, so a mail that's held up never has stale news.
fn send(letter: Letter) {
  lesson = database.state().diary.lessons.get(letter.lesson_id) else return
  (subject, news) = wording(lesson) else return
  parent_mail.send(letter.parent_id, subject, "{subject}. {news}\n\n{mail_settings.site_url()}\n")
}

fn wording(lesson: Lesson) -> (Text, Text)? {
  (title, minutes) = ("Your piano lesson on {lesson.when()}", lesson.span.minutes())
  if lesson.is_canceled {
    ("{title} is canceled", "Its {minutes} minutes are in your makeup balance.")
  } else if lesson.is_taught() {
    ("{title} is back on", "Its {minutes} minutes have left your makeup balance again.")
  } else if lesson.is_makeup_given_back() {
    (
      "Your piano makeup on {lesson.when()} is off",
      "Its {minutes} minutes are back in your makeup balance.",
    )
  } else {
    none
  }
}
