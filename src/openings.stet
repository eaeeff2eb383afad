// Joins a day's neighboring vacancies into openings, leaving out the makeups that are booked in
// them and any time that's barred.
import time { Date }
import ../share/times { minutes_a_day, shortest_lesson, Span }
import ./diary { Diary }
import ./lesson { Lesson }

// The openings in which this family could book. For those that any family has left, pass "".
pub fn on_date(diary: Diary, date: Date, family_id: Str, barred: [Span]) -> List<Span> {
  claim every span in result { diary.is_all_open(family_id, date, span.start, span.end) }
  claim every span in result { not barred.any(it => it.overlaps(span)) }

  day = diary.day(date)
  prove every minute: Int {
    if is_open(day, family_id, barred, minute) { diary.is_open(family_id, date, minute) }
  }

  spans = on_day(day, family_id, barred: barred)
  prove every span in spans {
    every bar in barred {
      not bar.overlaps(span) or is_open(day, family_id, barred, max(span.start, bar.start))
    }
  }

  spans
}

pub fn on_day(day: [Lesson], family_id: Str, barred: [Span] = []) -> List<Span> {
  claim every span in result {
    every minute in span.start..span.end { is_open(day, family_id, barred, minute) }
  }

  open_stretches(day, family_id, barred).filter(span => span.minutes() >= shortest_lesson)
}

fn is_open(day: [Lesson], family_id: Str, barred: [Span], minute: Int) -> Bool {
  day.any(lesson => lesson.offers(minute, family_id))
    and not day.any(lesson => lesson.is_taught() and lesson.span.has(minute))
    and not barred.any(span => span.has(minute))
}

fn open_stretches(day: [Lesson], family_id: Str, barred: [Span]) -> List<Span> {
  // They have every open minute, and no other.
  claim every span in result {
    every minute in span.start..span.end { is_open(day, family_id, barred, minute) }
  }

  claim every minute in 0..minutes_a_day {
    if is_open(day, family_id, barred, minute) {
      any span in result { span.has(minute) }
    }
  }

  // They're in order, and no two touch, so none could be joined any further.
  claim every i in 1..result.size { result[i - 1].end < result[i].start }

  // Each change may ask this of every day, so it skips the hours before and after the vacancies.
  vacancies = day.filter(lesson => lesson.is_vacancy())
  first = vacancies.map(lesson => lesson.span.start).min() else return []
  last = vacancies.map(lesson => lesson.span.end).max() else return []
  var stretches = List<Span>(), start: Int = first
  for now in first..=last {
    invariant first <= start <= now and (now <= last or start == now)
    invariant every span in stretches { span.end < start }
    invariant every minute in 0..min(start, minutes_a_day) {
      if is_open(day, family_id, barred, minute) {
        any span in stretches { span.has(minute) }
      }
    }

    if now < last and is_open(day, family_id, barred, now) { continue }
    if start < now { stretches.push(Span { start, end: now }) }
    start = now + 1
  }

  stretches
}
