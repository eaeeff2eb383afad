// What only the teacher may do to a lesson. She may cancel one that has passed too, or waive its
// notice, since illness doesn't wait for anyone to get to a keyboard.
import calls { Seen }
import time { Date }
import server/backend { Staff, Tx, User }
import ./away { ClosedTime }
import ./diary { Obstacle }
import ./lesson { Lesson }
import ./lesson_mail
import ./lessons { ShownLesson }
import ./notice { Settings }
import ./openings
import ./refusals
import ./state { State }
import ./working_days { is_working_day }

// The family gets the lesson's minutes, and its time isn't offered to anyone.
export mutation cancel(teacher: Staff, edit db: State, edit tx: Tx, seen: Seen<ShownLesson>) {
  saved = lessons.as_seen(db, User.of_staff(teacher), seen)
  set_canceled(edit db, edit tx, seen.value.id, saved, is_canceled: true)
}

// Putting back a lesson that's still to come says that she'll be there, so it reopens its day.
export mutation restore(teacher: Staff, edit db: State, edit tx: Tx, seen: Seen<ShownLesson>) {
  saved = lessons.as_seen(db, User.of_staff(teacher), seen)
  if not saved.is_canceled { fail calls.invalid("That lesson hasn't been canceled.") }
  set_canceled(edit db, edit tx, seen.value.id, saved, is_canceled: false)
  if db.settings().has_started(saved, tx.now) { return }
  if not working_days.has(db, saved.date) {
    fail calls.invalid("That's now a day off, so that lesson can't be put back.")
  }

  db.canceled_days.remove(saved.date)
}

// Like an Undo, this says that she'll be there, so it reopens its day too.
export mutation reopen(_: Staff, edit db: State, edit tx: Tx, seen: Seen<ClosedTime>) {
  ClosedTime { date, span } = seen.value
  if not away.reopenable_times(db, date, tx.now).has(seen.value) {
    fail calls.invalid("That closed time has changed since you saw it.")
  }

  db.diary.reopen(date, span)
  db.canceled_days.remove(date)
}

// Cancels whichever of the day's lessons haven't started, and closes its openings. Makeups go
// first, since a vacancy can't be withdrawn from under one.
export mutation cancel_day(_: Staff, edit db: State, edit tx: Tx, date: Date) {
  left = left_to_cancel(db, date, tx.now)
  if left.is_empty() and openings.including_held(db, date, tx.now).is_empty() {
    fail calls.invalid("That day has no lessons left to cancel.")
  }

  db.canceled_days.put(date, ())
  for (id, lesson) in left.sorted_by(row => row.1.kind is :weekly) {
    set_canceled(edit db, edit tx, id, lesson, is_canceled: true)
  }
}

// A vacancy has to stay if a makeup that's under way runs on into it.
fn left_to_cancel(db: State, date: Date, now: Moment) -> List<(Text, Lesson)> {
  settings = db.settings()
  begun = db.diary.day(date).filter(it => it.is_booked_makeup() and settings.has_started(it, now))
  db.diary.lessons.all_with_key(it => it.date, date).to_list().filter(((_, lesson)) => {
    is_in_use = lesson.is_vacancy() and begun.any(makeup => makeup.span.overlaps(lesson.span))
    not lesson.is_canceled and not settings.has_started(lesson, now) and not is_in_use
  })
}

// Takes a makeup off without saying that she's away, as if its family had released it in time.
export mutation give_back(teacher: Staff, edit db: State, edit tx: Tx, seen: Seen<ShownLesson>) {
  // No balance is below zero, as State.invariants proves.
  claim if (old db).diary.lessons.row(seen.value.id) is some(was)
      and (old db).diary.balance(was.family_id).minutes() >= 0 {
    succeeds
        == (lessons.may_change(old db, User.of_staff(teacher), old tx.now, seen.value, was)
          and was.kind is :makeup
          and was.status is :booked)
      and if succeeds {
        lessons.gain(old db, db, was.family_id) == was.span.end - was.span.start
      }
  }

  claim if succeeds { closes_no_time(old db, db) }
  claim if succeeds and (old db).diary.lessons.row(seen.value.id) is some(was) {
    db.diary.lessons.row(seen.value.id)
      == Lesson { ..was, status: :released, changed_at: old tx.now }
  }

  saved = lessons.still_to_come(db, User.of_staff(teacher), seen, tx.now)
  if not saved.is_booked_makeup() {
    fail calls.invalid("Only a booked makeup can be given back.")
  }

  given_back = Lesson { ..saved, status: :released, changed_at: tx.now }
  lessons.save(edit db, seen.value.id, given_back)
  lesson_mail.tell_family(edit db, edit tx, seen.value.id, given_back)
}

// Whatever was open still is, and the teacher is away no more than she was.
spec fn closes_no_time(before: State, after: State) -> Bool {
  every date: Date {
    after.canceled_days.row(date) == before.canceled_days.row(date)
      and is_working_day(after, date) == is_working_day(before, date)
      and every minute: Int {
        after.diary.is_closed(date, minute, minute + 1)
            == before.diary.is_closed(date, minute, minute + 1)
          and every family_id: Text {
            if before.diary.is_open(family_id, date, minute) {
              after.diary.is_open(family_id, date, minute)
            }
          }
      }
  }
}

// Treats a late release as if it had been in time.
export mutation waive_notice(teacher: Staff, edit db: State, edit tx: Tx, seen: Seen<ShownLesson>) {
  saved = lessons.as_seen(db, User.of_staff(teacher), seen)
  if saved.status is not :released_late { fail calls.invalid("That lesson wasn't released late.") }
  lessons.save(edit db, seen.value.id, Lesson { ..saved, status: :released, changed_at: tx.now })
}

fn set_canceled(edit db: State, edit tx: Tx, id: Str, saved: Lesson, is_canceled: Bool) {
  changed = Lesson { ..saved, is_canceled, changed_at: tx.now }
  db.diary.set(id, changed) catch obstacle {
    fail calls.invalid(explain(obstacle, db.settings(), tx.now))
  }

  if changed.is_taught() != saved.is_taught() {
    lesson_mail.tell_family(edit db, edit tx, id, changed)
  }
}

fn explain(obstacle: Obstacle, settings: Settings, now: Moment) -> Text {
  match obstacle {
    :time_used_by(makeup) => refusals.needs_its_time(makeup, settings, now)
    :clashes_with(other) => "There's now another lesson on {other.when()}."
    :not_vacant => "That makeup's opening has gone, so it can't be put back."
    :too_few_minutes => "The family has spent those minutes, so that lesson can't be put back."
  }
}
