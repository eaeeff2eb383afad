// Tells a family's parents when the teacher cancels a lesson, undoes that or gives a makeup back,
// so that nobody comes to a locked door. It also tells them when a change to the timetable takes
// away a release or a cancellation, so that nobody stays at home when they're due.
import server/backend { Tx }
import ./lesson { Lesson, Snapshot }
import ./lesson_mail_sender
import ./outbox { Letter, Topic }
import ./state { State }

pub fn tell_family(edit db: State, edit tx: Tx, id: Str, lesson: Lesson) {
  write_to(edit db, edit tx, lesson.family_id, :standing(Snapshot { id, lesson }))
}

// Each family gets one email for them all. It gets none about a pupil who has been removed.
pub fn tell_of_dropped(edit db: State, edit tx: Tx, dropped: [Snapshot]) {
  var by_family = Map<Text, List<Snapshot>>()
  for it in dropped.sorted_by(it => (it.lesson.date, it.lesson.span.start)) {
    if db.pupils.has(it.lesson.pupil_id) {
      by_family.get_or_insert(it.lesson.family_id, []).push(it)
    }
  }

  for family_id, theirs in by_family { write_to(edit db, edit tx, family_id, :dropped(theirs)) }
}

fn write_to(edit db: State, edit tx: Tx, family_id: Str, about: Topic) {
  for parent_id in db.parents.all_with_key(it => it.family, family_id).keys() {
    letter = Letter { queued_at: tx.now, about: copy about }
    lesson_mail_sender.post(edit db, edit tx, parent_id, letter)
  }
}
