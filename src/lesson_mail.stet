// Tells a family's parents when the teacher cancels a lesson, undoes that or gives a makeup back,
// so that nobody comes to a locked door. It also tells them when a change to the timetable takes
// away a release or a cancellation, so that nobody stays at home when they're due.
import json { Json }
import server/backend { Tx }
import server/jobs
import server/mail
import ./lesson { Lesson }
import ./mail_settings
import ./outbox { Topic }
import ./parent_mail
import ./state { database, State }

const least_trying = 72h
const warn_after = 1h

// A job holds a parent's id, and sends their oldest letter. A parent has one job at a time, so no
// letter overtakes another.
data Delivery {}

Delivery is jobs.Queue { name = "lesson-delivery" }

pub fn tell_family(edit db: State, edit tx: Tx, id: Str, lesson: Lesson) {
  write_to(edit db, edit tx, lesson.family_id, :standing(lesson.Snapshot { id, lesson }))
}

// Each family gets one email for them all. It gets none about a pupil who has been removed.
pub fn tell_of_dropped(edit db: State, edit tx: Tx, dropped: [lesson.Snapshot]) {
  var by_family = Map<Text, List<lesson.Snapshot>>()
  for it in dropped.sorted_by(it => (it.lesson.date, it.lesson.span.start)) {
    if db.pupils.has(it.lesson.pupil_id) {
      by_family.get_or_insert(it.lesson.family_id, []).push(it)
    }
  }

  for family_id, theirs in by_family { write_to(edit db, edit tx, family_id, :dropped(theirs)) }
}

fn write_to(edit db: State, edit tx: Tx, family_id: Str, about: Topic) {
  for parent_id in db.parents.all_with_key(it => it.family, family_id).keys() {
    post(edit db, edit tx, parent_id, outbox.Letter { queued_at: tx.now, about: copy about })
  }
}

fn post(edit db: State, edit tx: Tx, parent_id: Str, letter: outbox.Letter) {
  db.outbox.insert((parent_id, tx.new_id()), letter)
  if (Delivery {}).count_for(tx, parent_id) == 0 { Delivery {}.add(edit tx, parent_id, parent_id) }
}

// Sends the mail until the server stops. The queue never gives up, since `send_oldest` knows when
// to. It paces each parent apart, so that one's trouble holds up nobody else.
pub fn send_queued() {
  options = jobs.Options { give_up: :not_ever, try_timeout: mail.try_timeout }
  Delivery {}.run(
    database,
    :peer_per_owner,
    job => send_oldest(job.value),
    go_on_to_next,
    options: options,
  )
}

// Returns the id of the letter that it has sent or dropped.
fn send_oldest(parent_id: Str) -> Text? {
  db = database.state()
  (id, letter) = try outbox.oldest_for(db.outbox, parent_id)
  if not is_worth_trying(db, letter, Clock.now()) { return id }
  (subject, news) = wording(db, letter.about)
  parent_mail.send(parent_id, subject, "{subject}. {news}\n\n{mail_settings.site_url()}\n")
  id
}

fn is_worth_trying(db: State, letter: outbox.Letter, now: Moment) -> Bool {
  lessons_in(db, letter).any(lesson => {
    now < letter.queued_at + least_trying or not db.settings().has_started(lesson, now)
  })
}

// The coming lessons whose email to one of that family's parents has waited too long, in order.
pub fn held_up(db: State, family_id: Str, now: Moment) -> List<Lesson> {
  parents = db.parents.all_with_key(it => it.family, family_id).keys()
  parents
    .flat_map(id => db.outbox.all().under(id).values())
    .filter(letter => now >= letter.queued_at + warn_after)
    .flat_map(letter => lessons_in(db, letter))
    .filter(lesson => not db.settings().has_started(lesson, now))
    .sorted_by(lesson => (lesson.date, lesson.span.start))
}

// The lessons that it's still about.
fn lessons_in(db: State, letter: outbox.Letter) -> List<Lesson> {
  match letter.about {
    :standing(it) => {
      if db.diary.lessons.get(it.id) is some(current) { return [current] }

      // An Undo's email outlasts its lesson, or "is canceled" would be the last word.
      if it.lesson.is_taught() and db.pupils.has(it.lesson.pupil_id) { [it.lesson] } else { [] }
    }
    // One that has moved to another day matters until its new start too.
    :dropped(all) => all.map(it => it.lesson) + all.filter_map(it => db.diary.lessons.get(it.id))
  }
}

fn go_on_to_next(edit db: State, edit tx: Tx, parent_id: Text, finished: Text?) {
  if finished is some(id) { db.outbox.remove((parent_id, id)) }
  if db.outbox.count_under(parent_id) > 0 { Delivery {}.add(edit tx, parent_id, parent_id) }
}

// This looks at the lesson on each try, so a mail that's held up never has stale news.
fn wording(db: State, about: Topic) -> (Text, Text) {
  match about {
    :standing(it) => db.diary.lessons.get(it.id).map(how_it_stands)
      else (
        "Your piano lesson on {it.lesson.when()} has left the timetable",
        "It was back on before that, so it earned no minutes. Any lesson booked in its place is on.",
      )
    :dropped(all) => {
      (dates, minutes) =
        (all.map(it => it.lesson.when()).join("; "), all.sum(it => it.lesson.credit()))
      (
        "Your piano timetable has changed",
        "These released or canceled lessons have been removed, or moved to another day: {dates}. That takes {minutes} minutes back from your makeup balance. Any lesson booked in their place is on, unless you release it afresh.",
      )
    }
  }
}

fn how_it_stands(lesson: Lesson) -> (Text, Text) {
  (title, minutes) = ("Your piano lesson on {lesson.when()}", lesson.span.minutes())
  if lesson.is_taught() {
    ("{title} is back on", "Its {minutes} minutes have left your makeup balance again.")
  } else if lesson.status is :booked {
    ("{title} is canceled", "Its {minutes} minutes are in your makeup balance.")
  } else if lesson.is_makeup_given_back() {
    (
      "Your piano makeup on {lesson.when()} is off",
      "Its {minutes} minutes are back in your makeup balance.",
    )
  } else {
    ("{title} stands released", "It was put back and then released, so you aren't expected.")
  }
}

// ## Mail that was queued before there was an outbox

data Letter { parent_id: Text, lesson_id: Text }

Letter is Json { is_saved = true }

data LessonMail {}

LessonMail is jobs.Queue {
  name = "lesson-mail"
  Value = Letter
}

// Nothing is added to this queue any more.
pub fn empty_old_queue() {
  LessonMail {}.run(database, :exact, job => job.added_at, move_to_outbox)
}

fn move_to_outbox(edit db: State, edit tx: Tx, queued: Letter, queued_at: Moment) {
  lesson = db.diary.lessons.get(queued.lesson_id) else return
  about = Topic.standing(lesson.Snapshot { id: queued.lesson_id, lesson })
  post(edit db, edit tx, queued.parent_id, outbox.Letter { queued_at, about })
}
