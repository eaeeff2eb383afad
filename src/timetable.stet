// Fills the diary from the terms and the weekly lessons, and keeps it in step when those change.
part timetable_proofs

import calls
import time { Date }
import server/backend { Tx }
import ./away
import ./diary { Diary, Obstacle }
import ./drop_consent { MayDrop }
import ./lesson { Lesson, Snapshot }
import ./lesson_mail
import ./notice { Settings }
import ./refusals
import ./state { State, WeeklyLesson }
import ./working_days { is_working_day }

// `saved` is none for a lesson that's added, and `wanted` for one that's removed.
data Change { id: Text, saved: Lesson?, wanted: Lesson? }

// What families have to be told. `dropped` has the released or canceled lessons that have left
// their days, and `canceled` has those that arrive canceled where someone would have come.
pub data Report { dropped: List<Snapshot>, canceled: List<Snapshot> }

// Call this after any change to the time zone, the dates or the weekly lessons.
pub fn update(edit db: State, edit tx: Tx, may_drop: MayDrop) {
  Report { dropped, canceled } = fill(edit db, tx.now, may_drop)

  // This goes first, since it says that whatever is booked in their place is on.
  lesson_mail.tell_of_dropped(edit db, edit tx, dropped)
  for it in canceled { lesson_mail.tell_family(edit db, edit tx, it.id, it.lesson) }
}

// Brings the coming weekly lessons into line with the timetable.
pub fn fill(edit db: State, now: Moment, may_drop: MayDrop) -> ignorable Report {
  // It touches no makeup, and no lesson that has started by `now`.
  claim if succeeds {
    every id: Text {
      spares_the_past(old db, now, (old db).diary.lessons.row(id), db.diary.lessons.row(id))
    }
  }

  // Each released or canceled lesson stays so on its day, or is reported as dropped.
  claim if succeeds {
    every id: Text {
      keeps_absence((old db).diary.lessons.row(id), db.diary.lessons.row(id))
        or is_listed(result.dropped, id, (old db).diary.lessons.row(id))
    }
  }

  // The teacher was asked about that very list, unless she may drop anything.
  claim if succeeds and may_drop is not :anything {
    any drop_consent.check(dropped, given) returned _ {
      given == may_drop and dropped == result.dropped
    }
  }

  // It leaves no coming weekly lesson on a day off.
  claim if succeeds {
    every id: Text { spares_days_off(old db, now, db.diary.lessons.row(id)) }
  }

  // A lesson that it brings to a canceled day or to closed time arrives canceled.
  claim if succeeds {
    every id: Text {
      spares_closed_time(old db, (old db).diary.lessons.row(id), db.diary.lessons.row(id))
    }
  }

  // Each lesson that arrives canceled is reported, if someone would otherwise have come.
  claim if succeeds {
    every id: Text {
      if db.diary.lessons.row(id) is some(lesson)
          and lesson.is_canceled
          and not was_absent_on((old db).diary.lessons.row(id), lesson.date) {
        is_listed(result.canceled, id, lesson)
      }
    }
  }

  // No pupil is left without a lesson in a week when one is due.
  claim if succeeds {
    every weekly_id: Text {
      every date: Date {
        if is_due(old db, now, weekly_id, date) {
          db.diary.lessons.row(lesson_id(weekly_id, date)) is not none
        }
      }
    }
  }

  // Each balance moves by just what its lessons do, which proves that the balances add up.
  claim db.diary.follows_lessons(old db.diary)

  check_todays_makeups(db, now)

  changes = changes_to_make(db, now)

  // Those that take minutes back go last, since another of the changes may make up for them.
  apply(edit db.diary, changes.sorted_by(takes_minutes), db.settings(), now)
  report = Report {
    dropped: changes.filter_map(dropped_by),
    canceled: changes.filter_map(canceled_arrival),
  }

  drop_consent.check(report.dropped, may_drop)
  report
}

// Removing a vacancy is refused while it holds a makeup, but one that's under way isn't removed.
fn check_todays_makeups(db: State, now: Moment) {
  settings = db.settings()
  today = settings.today(now)
  if working_days.has(db, today) { return }
  for lesson in db.diary.day(today) {
    if lesson.is_booked_makeup() and not settings.has_started(lesson, now) {
      fail calls.invalid(refusals.needs_its_time(lesson, settings, now))
    }
  }
}

fn apply(edit diary: Diary, changes: [Change], settings: Settings, now: Moment) {
  claim if succeeds {
    every id: Text {
      is_applied(changes, id, (old diary).lessons.row(id), diary.lessons.row(id))
    }
  }

  claim diary.follows_lessons(old diary)

  for done, change in changes {
    invariant diary.follows_lessons(old diary)
    invariant every id: Text {
      is_applied(changes[..done], id, (old diary).lessons.row(id), diary.lessons.row(id))
    }

    diary.set(change.id, change.wanted) catch obstacle {
      fail calls.invalid(explain(obstacle, change, settings, now))
    }
  }
}

fn explain(obstacle: Obstacle, change: Change, settings: Settings, now: Moment) -> Text {
  match (obstacle, change.saved) {
    (:clashes_with(other), _) => "There's already a lesson on {other.when()}."
    (:time_used_by(makeup), _) => refusals.needs_its_time(makeup, settings, now)
    (:too_few_minutes, some(saved)) => "The minutes from {saved.when()} have been spent. Give back one of that family's makeups, or give it minutes, first."
    else => panic("a weekly lesson costs nothing, and needs no vacancy")
  }
}

fn takes_minutes(change: Change) -> Bool {
  (change.wanted?.credit() else 0) < (change.saved?.credit() else 0)
}

fn dropped_by(change: Change) -> Snapshot? {
  saved = try change.saved
  if saved.is_taught() or change.wanted?.date == saved.date { return none }
  Snapshot { id: change.id, lesson: saved }
}

fn canceled_arrival(change: Change) -> Snapshot? {
  wanted = try change.wanted
  was_away = change.saved is some(saved) and saved.date == wanted.date and not saved.is_taught()
  if not wanted.is_canceled or was_away { return none }
  Snapshot { id: change.id, lesson: wanted }
}

fn changes_to_make(db: State, now: Moment) -> List<Change> {
  claim every change in result { harms_nothing_unreported(db, now, change) }
  claim every id: Text {
    spares_days_off(db, now, db.diary.lessons.row(id)) or touches(result, id)
  }

  claim every weekly_id: Text {
    every date: Date {
      if is_due(db, now, weekly_id, date) {
        leaves_a_lesson(db, result, lesson_id(weekly_id, date))
      }
    }
  }

  days = working_days.all(db)
  planned = planned_lessons(db, days, now)
  moves_and_removals(db, days, planned, now) + additions(db, planned)
}

fn moves_and_removals(
  db: State,
  days: [Date],
  planned: Map<Text, Lesson>,
  now: Moment,
) -> List<Change> {
  proved require every date in days { is_working_day(db, date) }
  proved require every _, plan in planned { spares_past_and_time_away(db, now, none, plan) }
  claim every change in result {
    harms_nothing_unreported(db, now, change)
      and (change.wanted is not none or not planned.has(change.id))
  }

  claim every id: Text {
    spares_days_off(db, now, db.diary.lessons.row(id)) or touches(result, id)
  }

  (settings, gone_by) = (db.settings(), gone_by_this_week(db, now))
  var changes = List<Change>()
  for row in db.diary.lessons.all() {
    invariant every id: Text {
      _rest.rows_left().has(id)
        or spares_days_off(db, now, db.diary.lessons.row(id))
        or touches(changes, id)
    }

    (id, saved) = (row.key(), row.value())
    if saved.kind is :makeup or settings.has_started(saved, now) { continue }
    wanted: Lesson? = match (planned.get(id), gone_by.get(id)) {
      (some(plan), _) => moved(db.diary, saved, plan)
      // This week's new time has gone by, so the pupil comes at the old one once more.
      (none, some(weekly)) if days.has(saved.date) and weekly.covers(saved.date) => saved
      else => none
    }

    if wanted != saved { changes.push(Change { id, saved, wanted }) }
  }

  changes
}

fn additions(db: State, planned: Map<Text, Lesson>) -> List<Change> {
  claim every change in result {
    change.saved is none
      and db.diary.lessons.row(change.id) is none
      and planned.has(change.id)
      and change.wanted == planned.get(change.id)
  }

  claim every id, _ in planned { db.diary.lessons.row(id) is not none or touches(result, id) }

  var changes = List<Change>()
  for id, plan in planned {
    if not db.diary.lessons.has(id) { changes.push(Change { id, saved: none, wanted: plan }) }
  }

  changes
}

// A release or a cancellation survives a move within the day. That brings nobody to a canceled day
// who wasn't there already, so only closed time can newly cancel it.
fn moved(diary: Diary, saved: Lesson, plan: Lesson) -> Lesson {
  if saved.date != plan.date { return plan }
  if saved.span == plan.span { return saved }
  is_canceled = saved.is_canceled or diary.has_closed_time(plan.date, plan.span)
  Lesson { ..saved, span: plan.span, is_canceled }
}

// A lesson's id names its week, so moving it to another day never gives a pupil two in one.
pub fn lesson_id(weekly_id: Str, date: Date) -> Text { "{weekly_id}-{date.monday()}" }

// The lessons that the timetable has after `now`, by id.
fn planned_lessons(db: State, days: [Date], now: Moment) -> Map<Text, Lesson> {
  proved require every date: Date { days.has(date) == is_working_day(db, date) }
  claim every _, plan in result { spares_past_and_time_away(db, now, none, plan) }
  claim every weekly_id: Text {
    every date: Date {
      if is_due(db, now, weekly_id, date) { result.has(lesson_id(weekly_id, date)) }
    }
  }

  settings = db.settings()
  var planned = Map<Text, Lesson>()
  for row in db.weekly_lessons.all() {
    invariant every id: Text {
      every date: Date {
        if is_due(db, now, id, date) {
          _rest.rows_left().has(id) or planned.has(lesson_id(id, date))
        }
      }
    }

    weekly = row.value()
    spec earlier = planned
    for done, date in days {
      invariant every id, _ in earlier { planned.has(id) }
      invariant every day in days[..done] {
        if is_due(db, now, row.key(), day) { planned.has(lesson_id(row.key(), day)) }
      }

      if not weekly.falls_on(date) { continue }
      lesson = lesson_on(weekly, date)
      if settings.has_started(lesson, now) { continue }
      is_canceled = away.on(db, date).overlaps(weekly.span)
      planned[lesson_id(row.key(), date)] = Lesson { ..lesson, is_canceled }
    }
  }

  planned
}

// The weekly lessons whose time this week has gone by, even on a day off, by that lesson's id.
fn gone_by_this_week(db: State, now: Moment) -> Map<Text, WeeklyLesson> {
  settings = db.settings()
  monday = settings.today(now).monday()
  var gone_by = Map<Text, WeeklyLesson>()
  for row in db.weekly_lessons.all() {
    weekly = row.value()
    date = monday.plus_days(Int(weekly.weekday)) else continue
    if settings.has_started(lesson_on(weekly, date), now) {
      gone_by[lesson_id(row.key(), date)] = weekly
    }
  }

  gone_by
}

fn lesson_on(weekly: WeeklyLesson, date: Date) -> Lesson {
  WeeklyLesson { family_id, pupil_id, span, .. } = weekly
  Lesson { family_id, pupil_id, kind: :weekly, date, span }
}
