// Fills the diary from the terms and the weekly lessons, and keeps it in step when those change.
import calls
import time { Date }
import ./diary { Diary, Obstacle }
import ./lesson { Lesson }
import ./state { Period, State, WeeklyLesson }

// `saved` is none for a lesson that's added, and `wanted` for one that's removed.
data Change { id: Text, saved: Lesson?, wanted: Lesson? }

// Leaves alone the lessons that have started by `now`. Families would have to release theirs all
// over again after a slip in a date, so it only drops a release if it's told that it may.
pub fn update(edit db: State, now: Moment, may_drop_releases: Bool) {
  changes = changes_to_make(db, now)
  dropped = changes.count(drops_release)
  apply(edit db.diary, changes)
  if dropped > 0 and not may_drop_releases {
    lessons = dropped.with_noun("released or canceled lesson", "released or canceled lessons")
    fail calls.invalid("This would remove {lessons}, and take back any minutes earned.")
      .with_code("drops_releases")
  }
}

// Those that take minutes back go last, since another of the changes may make up for them.
fn apply(edit diary: Diary, changes: [Change]) {
  for change in changes.sorted_by(takes_minutes) {
    diary.set(change.id, change.wanted) catch obstacle {
      fail calls.invalid(explain(obstacle, change))
    }
  }
}

fn explain(obstacle: Obstacle, change: Change) -> Text {
  match (obstacle, change.saved) {
    (:clashes_with(other), _) => "There's already a lesson on {other.when()}."
    (:time_used_by(makeup), _) => "The makeup on {makeup.when()} needs that time. Cancel it first."
    (:too_few_minutes, some(saved)) => "The minutes from {saved.when()} have been spent. Cancel one of that family's makeups, or give it minutes, first."
    else => panic("a weekly lesson costs nothing, and needs no vacancy")
  }
}

fn takes_minutes(change: Change) -> Bool {
  (change.wanted?.credit() else 0) < (change.saved?.credit() else 0)
}

fn drops_release(change: Change) -> Bool {
  change.saved is some(saved) and not saved.is_taught() and change.wanted?.date != saved.date
}

fn changes_to_make(db: State, now: Moment) -> List<Change> {
  (settings, days) = (db.settings(), working_days(db.periods.all().values()))
  (planned, gone_by) = (planned_lessons(db, days), gone_by_this_week(db, now))
  var changes = List<Change>()

  for row in db.diary.lessons.all_by(it => it.date).from(settings.today(now)) {
    (id, saved) = (row.key(), row.value())
    if saved.kind is :makeup or settings.has_started(saved, now) { continue }
    wanted: Lesson? = match (gone_by.get(id), planned.get(id)) {
      (_, some(plan)) if not settings.has_started(plan, now) => moved(saved, plan)
      // This week's new time has gone by, so the pupil comes at the old one once more.
      (some(weekly), _) if days.has(saved.date) and weekly.covers(saved.date) => saved
      else => none
    }

    if wanted != saved { changes.push(Change { id, saved, wanted }) }
  }

  for id, plan in planned {
    if not db.diary.lessons.has(id) and not settings.has_started(plan, now) {
      changes.push(Change { id, saved: none, wanted: plan })
    }
  }

  changes
}

// Whoever is away on a day is still away if the lesson moves within it.
fn moved(saved: Lesson, plan: Lesson) -> Lesson {
  if saved.date == plan.date { Lesson { ..saved, span: plan.span } } else { plan }
}

// A lesson's id names its week, so moving it to another day never gives a pupil two in one.
pub fn lesson_id(weekly_id: Str, date: Date) -> Text { "{weekly_id}-{date.monday()}" }

fn planned_lessons(db: State, days: [Date]) -> Map<Text, Lesson> {
  var planned = Map<Text, Lesson>()
  for row in db.weekly_lessons.all() {
    weekly = row.value()
    for date in days.filter(day => weekly.falls_on(day)) {
      planned[lesson_id(row.key(), date)] = lesson_on(weekly, date)
    }
  }

  planned
}

// The weekly lessons whose time this week has gone by, even on a day off, by that lesson's id.
fn gone_by_this_week(db: State, now: Moment) -> Map<Text, WeeklyLesson> {
  settings = db.settings()
  monday = settings.today(now).monday()
  var gone_by = Map<Text, WeeklyLesson>()
  for row in db.weekly_lessons.all() {
    weekly = row.value()
    date = monday.plus_days(Int(weekly.weekday)) else continue
    if settings.has_started(lesson_on(weekly, date), now) {
      gone_by[lesson_id(row.key(), date)] = weekly
    }
  }

  gone_by
}

fn lesson_on(weekly: WeeklyLesson, date: Date) -> Lesson {
  WeeklyLesson { family_id, pupil_id, span, .. } = weekly
  Lesson { family_id, pupil_id, kind: :weekly, date, span }
}

fn working_days(periods: [Period]) -> List<Date> {
  periods
    .filter(period => period.kind is :term)
    .flat_map(term => term.first.through(term.last))
    .filter(date => not periods.any(period => period.kind is :time_off and period.has(date)))
}
