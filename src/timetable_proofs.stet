// The words in which the claims on `fill` are written. None of this runs.
part of timetable

spec fn is_coming_weekly(db: State, now: Moment, lesson: Lesson) -> Bool {
  lesson.kind is :weekly and now < db.settings().moment_at(lesson.date, lesson.span.start)
}

// Whether the timetable has that weekly lesson on that date, at a time that's still to come.
spec fn is_due(db: State, now: Moment, weekly_id: Str, date: Date) -> Bool {
  db.weekly_lessons.row(weekly_id) is some(weekly)
    and is_working_day(db, date)
    and date.weekday() == Int(weekly.weekday) + 1
    and (weekly.first is not some(first) or first <= date)
    and (weekly.last is not some(last) or date <= last)
    and now < db.settings().moment_at(date, weekly.span.start)
}

// No makeup, and no lesson that has started, is added, changed or removed.
spec fn spares_the_past(db: State, now: Moment, before: Lesson?, after: Lesson?) -> Bool {
  before == after
    or ((before is not some(saved) or is_coming_weekly(db, now, saved))
      and (after is not some(wanted) or is_coming_weekly(db, now, wanted)))
}

// A lesson that's released or canceled stays so, though it may move within its day, and be canceled
// by that.
spec fn keeps_absence(before: Lesson?, after: Lesson?) -> Bool {
  if before is some(saved) and (saved.status is not :booked or saved.is_canceled) {
    after is some(kept)
      and kept
        == Lesson { ..saved, span: kept.span, is_canceled: saved.is_canceled or kept.is_canceled }
  } else {
    true
  }
}

spec fn was_absent_on(row: Lesson?, date: Date) -> Bool {
  row is some(saved) and saved.date == date and (saved.status is not :booked or saved.is_canceled)
}

spec fn is_listed(list: [Snapshot], id: Str, row: Lesson?) -> Bool {
  row is some(lesson) and any it in list { it.id == id and it.lesson == lesson }
}

// No weekly lesson is still to come in a break, or outside the terms.
spec fn spares_days_off(db: State, now: Moment, row: Lesson?) -> Bool {
  if row is some(lesson) and is_coming_weekly(db, now, lesson) {
    is_working_day(db, lesson.date)
  } else {
    true
  }
}

// Nobody is brought to a canceled day or to closed time.
spec fn spares_closed_time(db: State, before: Lesson?, after: Lesson?) -> Bool {
  if after is some(lesson) and not lesson.is_canceled {
    Lesson { date, span, .. } = lesson
    (before?.date == date or db.canceled_days.row(date) is none)
      and ((before?.date == date and before?.span == span)
        or not db.diary.is_closed(date, span.start, span.end))
  } else {
    true
  }
}

// ## What the helpers promise

// Whether a lesson may go from `before` to `after`, as far as the past and the teacher's time away
// are concerned.
spec fn spares_past_and_time_away(db: State, now: Moment, before: Lesson?, after: Lesson?) -> Bool {
  spares_the_past(db, now, before, after)
    and spares_days_off(db, now, after)
    and spares_closed_time(db, before, after)
}

// The change starts from the lesson that's saved, spares those things, and reports any release or
// cancellation that it drops.
spec fn harms_nothing_unreported(db: State, now: Moment, change: Change) -> Bool {
  change.saved == db.diary.lessons.row(change.id)
    and spares_past_and_time_away(db, now, change.saved, change.wanted)
    and (dropped_by(change) is not none or keeps_absence(change.saved, change.wanted))
}

spec fn touches(changes: [Change], id: Str) -> Bool {
  any change in changes { change.id == id }
}

spec fn leaves_a_lesson(db: State, changes: [Change], id: Str) -> Bool {
  (db.diary.lessons.row(id) is not none or touches(changes, id))
    and every change in changes { change.id != id or change.wanted is not none }
}

spec fn is_applied(changes: [Change], id: Str, before: Lesson?, after: Lesson?) -> Bool {
  if touches(changes, id) {
    any change in changes { change.id == id and change.wanted == after }
  } else {
    after == before
  }
}
