// Removing a pupil or a family. Their names go, and their past lessons stay in the teacher's
// calendar without them.
import calls { Seen }
import server/backend { Staff, Tx, User }
import server/members
import ./access
import ./lesson { Lesson }
import ./state { database, State }
import ./timetable

export mutation remove_pupil(teacher: Staff, edit db: State, edit tx: Tx, id: Text) {
  family = access.any_family(db, teacher, access.family_id_of_pupil(db, User.of_staff(teacher), id))
  theirs = family.lessons(db).filter(row => row.1.pupil_id == id)
  remove_coming_makeups(edit db, theirs, tx.now)
  forget_pupil(edit db, id)
  timetable.update(edit db, edit tx, may_drop: :anything)
}

// `balance` is what the teacher was told would be written off.
export mutation remove_family(
  teacher: Staff,
  edit db: State,
  edit tx: Tx,
  id: Text,
  balance: Seen<Int>,
) {
  theirs = access.any_family(db, teacher, id).lessons(db)
  minutes = db.diary.balance(id).minutes()
  remove_coming_makeups(edit db, theirs, tx.now)
  balance.check_unchanged(minutes)
  forget_family(teacher, edit db, edit tx, id)
  timetable.update(edit db, edit tx, may_drop: :anything)
}

// Refuses if one is still booked. The others go, or someone could bring one back with no pupil.
fn remove_coming_makeups(edit db: State, lessons: [(Text, Lesson)], now: Moment) {
  for (id, lesson) in lessons {
    if lesson.kind is :weekly or db.settings().has_started(lesson, now) { continue }
    if lesson.is_taught() {
      fail calls.invalid("They have a makeup on {lesson.when()}. Give it back first.")
    }

    db.diary.set(id, none) catch _ { panic("nothing depends on a makeup that's been given up") }
  }
}

pub fn forget_family(teacher: Staff, edit db: State, edit tx: Tx, id: Str) {
  for pupil_id in db.pupils.all_with_key(it => it.family, id).keys() {
    forget_pupil(edit db, pupil_id)
  }

  for (_, note_id) in db.diary.adjustments.all().under(id).keys() { db.notes.remove(note_id) }
  for parent_id in db.parents.all_with_key(it => it.family, id).keys() {
    members.remove_account(edit tx, parent_id, members.as_staff(teacher), database)
    db.parents.remove(parent_id)
  }

  db.families.remove(id)
}

fn forget_pupil(edit db: State, id: Str) {
  for weekly_id in db.weekly_lessons.all_with_key(it => it.pupil, id).keys() {
    db.weekly_lessons.remove(weekly_id)
  }

  db.places.remove(id)
  db.pupils.remove(id)
}
