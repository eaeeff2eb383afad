// What each of the rules in state.stet tests. These don't call the code that makes the changes, so
// that a mistake there isn't repeated here.
import ./diary { Diary }
import ./lesson { Lesson }

// Whether `rule` is true of each day on which a lesson has been added, changed or removed.
pub fn all_changed_days(before: Diary, after: Diary, rule: fn([Lesson]) -> Bool) -> Bool {
  after.lessons.all_changes(before.lessons, (_, was, now) => {
    (was is not some(removed) or rule(after.day(removed.date)))
      and (now is not some(added) or rule(after.day(added.date)))
  })
}

pub fn has_no_clash(day: [Lesson]) -> Bool {
  taught = day.filter(lesson => lesson.is_taught())
  taught.all(lesson => taught.count(other => other.span.overlaps(lesson.span)) == 1)
}

pub fn has_makeups_in_vacancies(day: [Lesson]) -> Bool {
  for makeup in day {
    if not makeup.is_booked_makeup() { continue }
    for minute in makeup.span.start..makeup.span.end {
      if not day.any(lesson => lesson.offers(minute, makeup.family_id)) { return false }
    }
  }

  true
}

pub fn has_makeups_in_hours(day: [Lesson]) -> Bool {
  weekly = day.filter(lesson => lesson.kind is :weekly)
  day.filter(lesson => lesson.is_booked_makeup()).all(makeup => {
    weekly.any(first => first.span.start <= makeup.span.start)
      and weekly.any(last => makeup.span.end <= last.span.end)
  })
}

pub fn balances_add_up(before: Diary, after: Diary) -> Bool {
  after.lessons.totals_match(
    before.lessons,
    key: lesson => lesson.family_id,
    amount: lesson => lesson.credit(),
    totals: after.balances,
    totals_before: before.balances,
    total: balance => balance.from_lessons,
  )
}
