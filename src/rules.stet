// What each of the rules in state.stet tests. These don't call the code that makes the changes, so
// that a mistake there isn't repeated here.
import time { Date }
import ./diary { Diary }
import ./lesson { Lesson, Snapshot }
import ./notice { Settings }
import ./place { Place, Places }
import ./state { PeriodKind, State }
import ./timetable

// ## What only the teacher may do

pub fn is_set_up_as_before(before: State, after: State) -> Bool {
  // A new table won't compile until it's listed here. Those marked `_` aren't part of the set-up.
  State {
    saved_settings,
    is_sample,
    periods,
    families,
    parents,
    pupils,
    weekly_lessons,
    canceled_days,
    notes: _,
    diary: _,
    places: _,
    outbox: _,
  } = after

  saved_settings == before.saved_settings
    and is_sample == before.is_sample
    and canceled_days.all_changes(before.canceled_days, (_, _, _) => false)
    and periods.all_changes(before.periods, (_, _, _) => false)
    and families.all_changes(before.families, (_, _, _) => false)
    and parents.all_changes(before.parents, (_, _, _) => false)
    and pupils.all_changes(before.pupils, (_, _, _) => false)
    and weekly_lessons.all_changes(before.weekly_lessons, (_, _, _) => false)
}

pub fn is_adjusted_as_before(before: State, after: State) -> Bool {
  after.diary.adjustments.all_changes(before.diary.adjustments, (_, _, _) => false)
    and after.notes.all_changes(before.notes, (_, _, _) => false)
}

// That a parent can't cancel a lesson or undo that is left to `only_own_bookings`.
pub fn is_closed_as_before(before: Diary, after: Diary) -> Bool {
  after.saved_closed_times.all_changes(before.saved_closed_times, (_, _, _) => false)
}

// ## What a parent may do

pub fn only_own_bookings(before: Diary, after: Diary, family_id: Text?) -> Bool {
  after.lessons.all_changes(before.lessons, (_, was, now) => match (was, now) {
    (none, some(added)) => added.family_id == family_id and added.is_booked_makeup()
    (some(saved), some(changed)) => saved.family_id == family_id
      and (is_new_status(saved, changed) or is_new_time(saved, changed))
    (_, none) => false
  })
}

fn is_new_status(saved: Lesson, changed: Lesson) -> Bool {
  changed == Lesson { ..saved, status: changed.status, changed_at: changed.changed_at }
}

fn is_new_time(saved: Lesson, changed: Lesson) -> Bool {
  Lesson { date, span, changed_at, .. } = changed
  saved.is_booked_makeup() and changed == Lesson { ..saved, date, span, changed_at }
}

pub fn only_lessons_ahead(before: Diary, after: Diary, settings: Settings, now: Moment) -> Bool {
  after.lessons.all_changes(before.lessons, (_, was, changed) => {
    (was is not some(saved) or now < settings.start_of(saved))
      and (changed is not some(lesson) or now < settings.start_of(lesson))
  })
}

// Notice is counted to the time that the lesson had.
pub fn earns_only_in_time(before: Diary, after: Diary, settings: Settings, now: Moment) -> Bool {
  after.lessons.all_changes(before.lessons, (_, was, changed) => {
    lesson = changed else return true
    saved = was else return lesson.credit() <= 0
    has_notice(saved, settings, now) or lesson.credit() <= saved.credit()
  })
}

pub fn moves_only_in_time(before: Diary, after: Diary, settings: Settings, now: Moment) -> Bool {
  after.lessons.all_changes(before.lessons, (_, was, changed) => {
    (some(saved), some(lesson)) = (was, changed) else return true
    (lesson.date == saved.date and lesson.span == saved.span) or has_notice(saved, settings, now)
  })
}

fn has_notice(lesson: Lesson, settings: Settings, now: Moment) -> Bool {
  not lesson.was_changed_late and now <= settings.start_of(lesson) - 1h * settings.notice_hours
}

// Anyone's change may make or end another family's offer, or find that it has lapsed.
pub fn only_own_places(before: Places, after: Places, family_id: Text?, now: Moment) -> Bool {
  after.all_changes(before, (_, was, changed) => {
    if was is some(saved) and follows_by_itself(saved, changed, now) { return true }
    (was is none or was?.family_id == family_id)
      and (changed is none or changed?.family_id == family_id)
  })
}

fn follows_by_itself(saved: Place, changed: Place?, now: Moment) -> Bool {
  var due = Place { ..saved, offer: changed?.offer }
  if saved.offer is some(offer) and now >= offer.deadline {
    if saved.has_lapsed { return changed is none }
    due.has_lapsed = true
    due.passed_up.push(offer.date)
  }

  changed == due
}

// ## What nobody may do

// An Undo is the one way, since that's how she says that she'll be there.
pub fn avoids_closed_time(before: Diary, after: Diary) -> Bool {
  after.lessons.all_changes(before.lessons, (_, was, changed) => {
    lesson = changed else return true
    Lesson { date, span, .. } = lesson
    is_undo = was is some(saved) and saved.is_canceled and saved.date == date and saved.span == span
    if is_undo or not lesson.is_taught() { return true }
    canceled = before.day(date).filter(it => it.is_canceled and not it.is_makeup_given_back())
    not (canceled.map(it => it.span) + after.saved_closed_on(date)).any(it => it.overlaps(span))
  })
}

// This covers a makeup that's added or moved. An offer mustn't stop one being reclaimed or put
// back.
pub fn spares_held_time(before: State, after: State, now: Moment) -> Bool {
  after.diary.lessons.all_changes(before.diary.lessons, (_, was, changed) => {
    added = changed else return true
    if was is some(saved) and saved.date == added.date and saved.span == added.span { return true }
    added.kind is :weekly or before.places.all().values().all(place => {
      offer = place.offer else return true
      place.family_id == added.family_id
        or now >= offer.deadline
        or offer.date != added.date
        or not offer.span.overlaps(added.span)
    })
  })
}

// Whether each parent has a new email about each released or canceled weekly lesson that has left
// its day. A pupil who has been removed needs none.
pub fn tells_of_lost_absences(before: State, after: State) -> Bool {
  after.diary.lessons.all_changes(before.diary.lessons, (id, was, changed) => {
    saved = was else return true
    is_lost = saved.kind is :weekly and not saved.is_taught() and changed?.date != saved.date
    if not is_lost or not after.pupils.has(saved.pupil_id) { return true }
    parents = after.parents.all_with_key(it => it.family, saved.family_id).keys()
    parents.all(parent_id => has_new_letter(before, after, parent_id, Snapshot {
      id,
      lesson: saved,
    }))
  })
}

fn has_new_letter(before: State, after: State, parent_id: Str, lost: Snapshot) -> Bool {
  for row in after.outbox.all().under(parent_id).reversed() {
    if before.outbox.has(row.key()) { return false }
    if row.value().about is :dropped(all) and all.has(lost) { return true }
  }

  false
}

// Whether no lesson that's still to come has newly come to be taught on a day off.
pub fn keeps_days_off(before: State, after: State, now: Moment) -> Bool {
  changed_lessons_pass = after.diary.lessons.all_changes(before.diary.lessons, (id, _, lesson) => {
    lesson is not some(it) or spares_day_off(before, after, now, id, it)
  })

  has_same_days = after.periods.all_changes(before.periods, (_, _, _) => false)
    and after.canceled_days.all_changes(before.canceled_days, (_, _, _) => false)
  if has_same_days or not changed_lessons_pass { return changed_lessons_pass }
  for row in after.diary.lessons.all_by(it => it.date).from(after.settings().today(now)) {
    if not spares_day_off(before, after, now, row.key(), row.value()) { return false }
  }

  true
}

// One may be there already, if a new time zone has turned the clock back.
fn spares_day_off(before: State, after: State, now: Moment, id: Str, lesson: Lesson) -> Bool {
  if not lesson.is_taught() or not is_day_off(after, lesson.date) { return true }
  after.settings().has_started(lesson, now)
    or (before.diary.lessons.get(id) is some(was)
      and was.is_taught()
      and was.date == lesson.date
      and is_day_off(before, was.date))
}

fn is_day_off(db: State, date: Date) -> Bool {
  not is_in(db, :term, date) or is_in(db, :time_off, date) or db.canceled_days.has(date)
}

fn is_in(db: State, kind: PeriodKind, date: Date) -> Bool {
  db.periods.all().values().any(period => period.kind == kind and period.has(date))
}

// Whether a change to the clock, the dates or the timetable has left a week without its lesson.
pub fn misses_a_lesson(before: State, after: State, now: Moment) -> Bool {
  settings = after.settings()
  is_unchanged = settings.time_zone == before.settings().time_zone
    and after.periods.all_changes(before.periods, (_, _, _) => false)
    and after.weekly_lessons.all_changes(before.weekly_lessons, (_, _, _) => false)
  if is_unchanged { return false }

  today = settings.today(now)
  terms = after.periods.all().values().filter(it => it.kind is :term and it.last >= today)
  days = terms
    .flat_map(term => max(term.first, today).through(term.last))
    .filter(date => not is_in(after, :time_off, date))
  after.weekly_lessons.all().to_list().any(((id, weekly)) => days.any(date => {
    weekly.falls_on(date)
      and not after.diary.lessons.has(timetable.lesson_id(id, date))
      and now < settings.moment_at(date, weekly.span.start)
  }))
}

// ## What's true of the diary, whoever changes it

// Whether `rule` is true of each day on which a lesson has been added, changed or removed.
pub fn all_changed_days(before: Diary, after: Diary, rule: fn([Lesson]) -> Bool) -> Bool {
  after.lessons.all_changes(before.lessons, (_, was, now) => {
    (was is not some(removed) or rule(after.day(removed.date)))
      and (now is not some(added) or rule(after.day(added.date)))
  })
}

pub fn has_no_clash(day: [Lesson]) -> Bool {
  taught = day.filter(lesson => lesson.is_taught())
  taught.all(lesson => taught.count(other => other.span.overlaps(lesson.span)) == 1)
}

pub fn has_makeups_in_vacancies(day: [Lesson]) -> Bool {
  for makeup in day {
    if not makeup.is_booked_makeup() { continue }
    for minute in makeup.span.start..makeup.span.end {
      if not day.any(lesson => lesson.offers(minute, makeup.family_id)) { return false }
    }
  }

  true
}

pub fn has_makeups_in_hours(day: [Lesson]) -> Bool {
  weekly = day.filter(lesson => lesson.kind is :weekly)
  day.filter(lesson => lesson.is_booked_makeup()).all(makeup => {
    weekly.any(first => first.span.start <= makeup.span.start)
      and weekly.any(last => makeup.span.end <= last.span.end)
  })
}

pub fn balances_add_up(before: Diary, after: Diary) -> Bool {
  after.lessons.totals_match(
    before.lessons,
    key: lesson => lesson.family_id,
    amount: lesson => lesson.credit(),
    totals: after.balances,
    totals_before: before.balances,
    total: balance => balance.from_lessons,
  )
    and after.adjustments.totals_match(
      before.adjustments,
      key: adjustment => adjustment.family_id,
      amount: adjustment => adjustment.minutes,
      totals: after.balances,
      totals_before: before.balances,
      total: balance => balance.adjusted,
    )
}

pub fn stays_in_credit(before: Diary, after: Diary) -> Bool {
  after.balances.all_new_values(before.balances, it => it.minutes(), minutes => minutes >= 0)
}

// ## What's true of the waiting list

pub fn has_one_offer_each(before: Places, after: Places) -> Bool {
  after.all_changes(before, (_, _, changed) => {
    changed is not some(place) or after.count_by(it => it.family, place.family_id) <= 1
  })
}

pub fn has_pupils_places(before: State, after: State) -> Bool {
  after.places.all_changes(before.places, (id, _, _) => is_in_own_family(after, id))
    and after.pupils.all_changes(before.pupils, (id, _, _) => is_in_own_family(after, id))
}

fn is_in_own_family(db: State, pupil_id: Str) -> Bool {
  db.places.get(pupil_id) is not some(place) or db.pupils.get(pupil_id)?.owner == place.family_id
}
