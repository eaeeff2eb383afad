// The teacher's week.
import time { Date }
import server/backend { Now, Staff }
import ../share/times { Span }
import ./access { Person }
import ./away { ClosedTime }
import ./lesson { Lesson }
import ./lessons { ListedLesson }
import ./openings
import ./state { PeriodKind, State }

// `family` is none if it has left.
pub data Appointment { listed: ListedLesson, family: Person? }

// Time that's on offer to a pupil who's waiting.
pub data Hold { span: Span, pupil: Text, family_id: Text }

// `time_off` is the name of a break that the day is in. `openings` leaves out what's held, and
// `closed` leaves out the times of canceled lessons.
pub data Day {
  date: Date,
  time_off: Text?,
  appointments: List<Appointment>,
  openings: List<Span>,
  holds: List<Hold>,
  closed: List<ClosedTime>,
}

pub data Week { monday: Date, today: Date, time_zone: Text, term: Text?, days: List<Day> }

pub data News { at: Moment, listed: ListedLesson }

// Each lesson is as in "Ada's lesson on Tue, Mar 9 at 3:00 PM".
pub data Untold { key family_id: Text, family: Text, lessons: List<Text> }

const most_news = 6
const warn_after = 1h  // that an email has waited

// The week that has this date in it, or else today.
export query around(teacher: Staff, db: State, now: Now, date: Date?) -> Week {
  today = db.settings().today(now)
  monday = (date else today).monday()
  dates = monday.through(monday.plus_days(6) else monday)
  Week {
    monday,
    today,
    time_zone: db.settings().time_zone,
    term: dates.filter_map(it => period_name(db, :term, it)).first(),
    days: dates.map(it => day(db, teacher, it, now)),
  }
}

// The lessons that have changed most recently.
export query news(teacher: Staff, db: State, now: Now) -> List<News> {
  var latest = List<News>()
  for row in db.diary.lessons.all_by(it => it.changed).reversed().limit(most_news) {
    latest.push(News {
      at: row.walk_key(),
      listed: appointment(db, teacher, row.key(), row.value(), now).listed,
    })
  }

  latest
}

// The families that she may want to phone, since their email is held up.
export query untold(teacher: Staff, db: State, now: Now) -> List<Untold> {
  db.families.all().keys().filter_map(family_id => {
    held_up = held_up_lessons(db, family_id, now)
    if held_up.is_empty() { return none }
    family = access.any_family(db, teacher, family_id)
    titles = held_up.map(lesson => {
      noun = if lesson.kind is :makeup { "makeup" } else { "lesson" }
      "{family.pupil_name(db, lesson.pupil_id)}'s {noun} on {lesson.when()}"
    })

    Untold { family_id, family: family.name, lessons: Set.of(titles).into_list() }
  })
}

// The coming lessons whose email to one of that family's parents has waited too long, in order.
fn held_up_lessons(db: State, family_id: Str, now: Moment) -> List<Lesson> {
  parents = db.parents.all_with_key(it => it.family, family_id).keys()
  parents
    .flat_map(id => db.outbox.all().under(id).values())
    .filter(letter => now >= letter.queued_at + warn_after)
    .flat_map(letter => letter.contents(db)?.lessons() else [])
    .filter(lesson => not db.settings().has_started(lesson, now))
    .sorted_by(lesson => (lesson.date, lesson.span.start))
}

fn day(db: State, teacher: Staff, date: Date, now: Moment) -> Day {
  rows = db.diary.lessons.all_with_key(it => it.date, date).to_list()
  Day {
    date,
    time_off: period_name(db, :time_off, date),
    appointments: rows
      .filter(((_, lesson)) => not lesson.is_makeup_given_back())
      .map(((id, lesson)) => appointment(db, teacher, id, lesson, now))
      .sorted_by(it => it.listed.lesson.span.start),
    openings: openings.not_held(db, date, now),
    holds: holds(db, teacher, date, now),
    closed: away.reopenable_times(db, date, now),
  }
}

fn holds(db: State, teacher: Staff, date: Date, now: Moment) -> List<Hold> {
  var found = List<Hold>()
  for (pupil_id, place) in db.places.all_with_key(it => it.date, date).to_list() {
    offer = place.standing_offer(now) else continue
    family = access.any_family(db, teacher, place.family_id)
    found.push(Hold {
      span: offer.span,
      pupil: family.pupil_name(db, pupil_id),
      family_id: family.id,
    })
  }

  found
}

fn appointment(db: State, teacher: Staff, id: Str, lesson: Lesson, now: Moment) -> Appointment {
  if not db.families.has(lesson.family_id) {
    return Appointment {
      listed: lessons.listed(db, id, lesson, access.former_pupil, now),
      family: none,
    }
  }

  family = access.any_family(db, teacher, lesson.family_id)
  Appointment {
    listed: lessons.listed(db, id, lesson, family.pupil_name(db, lesson.pupil_id), now),
    family: Person { id: family.id, name: family.name },
  }
}

fn period_name(db: State, kind: PeriodKind, date: Date) -> Text? {
  db.periods.all().values().first_where(period => period.kind == kind and period.has(date))?.name
}
