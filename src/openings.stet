// The openings on a date. An opening is a run of neighboring vacancies, less the makeups that are
// booked in it, the time when the teacher is away, and whatever has gone by.
import time { Date }
import ../share/times { Minute, minutes_a_day, shortest_lesson, Span }
import ./away { is_away }
import ./diary { Diary }
import ./lesson { Lesson }
import ./notice { Settings }
import ./place { is_held_from }
import ./state { State }

// The rule that the openings and `makeups.book` are each proved to follow.
pub spec fn is_bookable(
  db: State,
  family_id: Str,
  date: Date,
  start: Minute,
  end: Int,
  now: Moment,
) -> Bool {
  db.diary.is_all_open(family_id, date, start, end)
    and will_be_there(db, date, start, end, now)
    and not is_held_from(db.places, family_id, date, start, end, now)
}

// Whether that time is still to come, and the teacher isn't away then.
pub spec fn will_be_there(db: State, date: Date, start: Minute, end: Int, now: Moment) -> Bool {
  now < db.settings().moment_at(date, start) and not is_away(db, date, start, end)
}

// What this family could book. That leaves out what it released itself, and what's held for others.
pub fn for_family(db: State, family_id: Str, date: Date, now: Moment) -> List<Span> {
  claim every span in result { is_bookable(db, family_id, date, span.start, span.end, now) }

  outside_holds(db, family_id, date, now, place.held_from(db.places, family_id, date, now))
}

// No family has this id, so to this one every vacancy and every hold is another family's.
const outsider = ""

// What any family has released, less all that's held.
pub fn not_held(db: State, date: Date, now: Moment) -> List<Span> {
  for_family(db, outsider, date, now)
}

// What any family has released, whether or not it's held.
pub fn including_held(db: State, date: Date, now: Moment) -> List<Span> {
  outside_holds(db, outsider, date, now, [])
}

// The dates that have lessons, from today on and in order.
pub fn dates_ahead(db: State, now: Moment) -> List<Date> {
  ahead = db.diary.lessons.all_by(it => it.date).from(db.settings().today(now))
  Set.of(ahead.map(row => row.walk_key())).into_list()
}

// ## The steps

fn outside_holds(db: State, family_id: Str, date: Date, now: Moment, held: [Span]) -> List<Span> {
  claim every span in result {
    db.diary.is_all_open(family_id, date, span.start, span.end)
      and will_be_there(db, date, span.start, span.end, now)
  }

  claim every span in result { not held.any(it => it.overlaps(span)) }

  :closed_times(closed) = away.on(db, date) else return []
  settings = db.settings()
  var ahead = List<Span>()
  for span in unused_time(db.diary, family_id, date, barred: closed + held) {
    if part_to_come(settings, date, span, now) is some(rest) { ahead.push(rest) }
  }

  ahead
}

// Returns none if too little is left for a lesson.
fn part_to_come(settings: Settings, date: Date, span: Span, now: Moment) -> Span? {
  claim if result is some(rest) {
    span.start <= rest.start and rest.end == span.end and now < settings.moment_at(date, rest.start)
  }

  for start in span.start..=span.end - times.shortest_lesson by times.step {
    if now < settings.moment_at(date, start) { return Span { start, end: span.end } }
  }

  none
}

// What other families have released and nobody has taken, whatever the clock says.
fn unused_time(diary: Diary, family_id: Str, date: Date, barred: [Span]) -> List<Span> {
  claim every span in result { diary.is_all_open(family_id, date, span.start, span.end) }
  claim every span in result { not barred.any(it => it.overlaps(span)) }

  day = diary.day(date)
  prove every minute: Int {
    if is_open(day, family_id, barred, minute) { diary.is_open(family_id, date, minute) }
  }

  spans = join_vacancies(day, family_id, barred: barred)
  prove every span in spans {
    every bar in barred {
      not bar.overlaps(span) or is_open(day, family_id, barred, max(span.start, bar.start))
    }
  }

  spans
}

// Leaves out any stretch that's too short for a lesson.
pub fn join_vacancies(day: [Lesson], family_id: Str, barred: [Span] = []) -> List<Span> {
  claim every span in result {
    every minute in span.start..span.end { is_open(day, family_id, barred, minute) }
  }

  open_stretches(day, family_id, barred).filter(span => span.minutes() >= shortest_lesson)
}

fn is_open(day: [Lesson], family_id: Str, barred: [Span], minute: Int) -> Bool {
  day.any(lesson => lesson.offers(minute, family_id))
    and not day.any(lesson => lesson.is_taught() and lesson.span.has(minute))
    and not barred.any(span => span.has(minute))
}

fn open_stretches(day: [Lesson], family_id: Str, barred: [Span]) -> List<Span> {
  // They have every open minute, and no other.
  claim every span in result {
    every minute in span.start..span.end { is_open(day, family_id, barred, minute) }
  }

  claim every minute in 0..minutes_a_day {
    if is_open(day, family_id, barred, minute) {
      any span in result { span.has(minute) }
    }
  }

  // They're in order, and no two touch, so none could be joined any further.
  claim every i in 1..result.size { result[i - 1].end < result[i].start }

  // Each change may ask this of every day, so it skips the hours before and after the vacancies.
  vacancies = day.filter(lesson => lesson.is_vacancy())
  first = vacancies.map(lesson => lesson.span.start).min() else return []
  last = vacancies.map(lesson => lesson.span.end).max() else return []
  var stretches = List<Span>(), start: Int = first
  for now in first..=last {
    invariant first <= start <= now and (now <= last or start == now)
    invariant every span in stretches { span.end < start }
    invariant every minute in 0..min(start, minutes_a_day) {
      if is_open(day, family_id, barred, minute) {
        any span in stretches { span.has(minute) }
      }
    }

    if now < last and is_open(day, family_id, barred, now) { continue }
    if start < now { stretches.push(Span { start, end: now }) }
    start = now + 1
  }

  stretches
}
