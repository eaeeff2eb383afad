// A family's pupils and their weekly lessons, which the teacher enters.
import calls { Edit, Seen }
import time { Date }
import server/backend { Staff, Tx, User }
import server/private_rows { Private }
import ../share/times { Length, Span, StartTime }
import ./access
import ./notice { Settings }
import ./state { Name, Profile, State, Weekday, WeeklyLesson }
import ./timetable

pub data WeeklyTime {
  weekday: Weekday = :monday,
  start: StartTime,
  minutes: Length = 30,
  first: Date? = none,
  last: Date? = none,
}

pub data ListedWeekly { key id: Text, time: WeeklyTime }
pub data Pupil { key id: Text, name: Name, weekly_lessons: List<ListedWeekly> }

export query list(teacher: Staff, db: State, family_id: Text) -> List<Pupil> {
  access.any_family(db, teacher, family_id).pupils(db).map(pupil => Pupil {
    id: pupil.id,
    name: pupil.name,
    weekly_lessons: db.weekly_lessons
      .all_with_key(it => it.pupil, pupil.id)
      .map(row => ListedWeekly { id: row.key(), time: shown(row.value()) }),
  })
}

export mutation add(
  teacher: Staff,
  edit db: State,
  edit tx: Tx,
  family_id: Text,
  name: Name,
  weekly: WeeklyTime,
) -> Text {
  family = access.any_family(db, teacher, family_id)
  id = tx.new_id()
  db.pupils.insert(id, Private(family.id, Profile { name }))
  save_weekly(edit db, tx.new_id(), id, weekly, tx.now)
  timetable.update(edit db, edit tx, may_drop: :nothing)
  id
}

export mutation rename(teacher: Staff, edit db: State, id: Text, change: Edit<Name>) -> Name {
  family = access.any_family(db, teacher, access.family_id_of_pupil(db, User.of_staff(teacher), id))
  name = change.over(family.pupil_name(db, id))
  db.pupils.put(id, Private(family.id, Profile { name }))
  name
}

export mutation add_weekly(
  _: Staff,
  edit db: State,
  edit tx: Tx,
  pupil_id: Text,
  weekly: WeeklyTime,
) {
  save_weekly(edit db, tx.new_id(), pupil_id, weekly, tx.now)
  timetable.update(edit db, edit tx, may_drop: :nothing)
}

export mutation change_weekly(
  _: Staff,
  edit db: State,
  edit tx: Tx,
  id: Text,
  ticked: Text?,
  change: Edit<WeeklyTime>,
) -> WeeklyTime {
  saved = saved_weekly(db, id)
  weekly = change.over(shown(saved))
  save_weekly(edit db, id, saved.pupil_id, weekly, tx.now)
  timetable.update(edit db, edit tx, may_drop: :as_ticked(ticked))
  weekly
}

export mutation remove_weekly(_: Staff, edit db: State, edit tx: Tx, seen: Seen<ListedWeekly>) {
  id = seen.value.id
  seen.check_unchanged(ListedWeekly { id, time: shown(saved_weekly(db, id)) })
  db.weekly_lessons.remove(id)
  timetable.update(edit db, edit tx, may_drop: :anything)
}

pub fn save_weekly(edit db: State, id: Str, pupil_id: Str, time: WeeklyTime, now: Moment) {
  WeeklyTime { weekday, start, minutes, first, last } = time
  family_id =
    db.pupils.get(pupil_id)?.owner else fail calls.not_found("That pupil has been removed.")
  span = Span.lasting(start, minutes) else fail calls.invalid("A lesson has to end by midnight.")
  if first is some(beginning) and last is some(end) and end < beginning {
    fail calls.invalid("The last day can't be before the first.", field: "last")
  }

  weekly = WeeklyLesson { family_id, pupil_id, weekday, span, first, last }
  for row in db.weekly_lessons.all() {
    if row.key() != id and clash(weekly, row.value(), db.settings(), now) {
      fail calls.invalid(
        "That overlaps another weekly lesson, from {row.value().span.in_words()}.",
        field: "start",
      )
    }
  }

  db.weekly_lessons.put(id, weekly)
}

// Whether two weekly lessons will ever meet. If so, they do within a week of when both have begun.
fn clash(one: WeeklyLesson, other: WeeklyLesson, settings: Settings, now: Moment) -> Bool {
  if one.weekday != other.weekday or not one.span.overlaps(other.span) { return false }
  today = settings.today(now)
  begun = max(today, max(one.first else today, other.first else today))
  begun.through(begun.plus_days(7) else begun).any(date => {
    one.falls_on(date)
      and other.falls_on(date)
      and now < settings.moment_at(date, min(one.span.start, other.span.start))
  })
}

fn saved_weekly(db: State, id: Str) -> WeeklyLesson {
  db.weekly_lessons.get(id) else fail calls.not_found("That weekly lesson has been removed.")
}

fn shown(saved: WeeklyLesson) -> WeeklyTime {
  WeeklyLesson { weekday, span, first, last, .. } = saved
  WeeklyTime {
    weekday,
    start: times.on_the_clock(span.start),
    minutes: span.minutes(),
    first,
    last,
  }
}
