// A made-up studio, with which the teacher can try the app before she enters her own.
import calls
import time { Date }
import tzdata
import server/backend { Staff, Tx }
import server/private_rows { Private }
import ../share/times { Span }
import ./diary { Diary }
import ./leaving
import ./lesson { Lesson }
import ./notice { Settings }
import ./state { Name, Period, Profile, State, Weekday, WeeklyLesson }
import ./timetable

// How far the teacher has got with setting up.
pub data Progress { is_empty: Bool, is_sample: Bool, has_term: Bool, has_pupils: Bool }

table Pupil | called: Name | family: Name | weekday: Weekday | hour: Int | minute: Int
    | length: Int {
  amara | "Amara" | "Okafor"    | :monday    | 15 | 30 | 30
  chidi | "Chidi" | "Okafor"    | :monday    | 16 | 0  | 45
  freya | "Freya" | "Lindqvist" | :monday    | 16 | 45 | 60
  mei   | "Mei"   | "Chen"      | :tuesday   | 15 | 0  | 30
  mateo | "Mateo" | "Alvarez"   | :tuesday   | 15 | 30 | 30
  priya | "Priya" | "Raman"     | :tuesday   | 16 | 0  | 45
  noah  | "Noah"  | "Whitfield" | :tuesday   | 17 | 0  | 45
  lucia | "Lucia" | "Alvarez"   | :wednesday | 15 | 30 | 45
  yusuf | "Yusuf" | "Demir"     | :wednesday | 16 | 15 | 30
  theo  | "Theo"  | "Moreau"    | :wednesday | 16 | 45 | 60
  jun   | "Jun"   | "Chen"      | :thursday  | 15 | 15 | 45
  elsa  | "Elsa"  | "Lindqvist" | :thursday  | 16 | 0  | 30
  arjun | "Arjun" | "Raman"     | :thursday  | 16 | 30 | 45
  ivy   | "Ivy"   | "Whitfield" | :friday    | 15 | 0  | 30
  leyla | "Leyla" | "Demir"     | :friday    | 15 | 30 | 60
}

// Who is away, and in how many weeks.
const absences: List<(Pupil, Int)> = [
  (:freya, 0), (:mateo, 0), (:priya, 0), (:leyla, 0), (:chidi, 1), (:lucia, 1), (:yusuf, 1),
  (:elsa, 1), (:arjun, 1), (:theo, 2), (:mei, 3),
]

// Who makes up 30 minutes, at the start of whose lesson, and in how many weeks.
const makeups: List<(Pupil, Pupil, Int)> = [
  (:freya, :mateo, 0), (:mateo, :leyla, 0), (:priya, :lucia, 1),
]

export query progress(_: Staff, db: State) -> Progress {
  Progress {
    is_empty: is_empty(db),
    is_sample: db.is_sample,
    has_term: db.periods.all().values().any(period => period.kind is :term),
    has_pupils: db.pupils.size() > 0,
  }
}

fn is_empty(db: State) -> Bool {
  db.families.size() == 0 and db.periods.size() == 0 and db.diary.lessons.size() == 0
}

export mutation load(_: Staff, edit db: State, edit tx: Tx, time_zone: Text) {
  if not is_empty(db) {
    fail calls.invalid("The sample only goes into an empty studio.")
  }

  if db.saved_settings is none and tzdata.load(time_zone) is not none {
    db.saved_settings = Settings { time_zone }
  }

  monday = db.settings().today(tx.now).monday()
  db.is_sample = true

  // Canceled days and times outlast their lessons, so an empty studio may have some.
  db.canceled_days.clear()
  db.diary.reopen_all()
  add_timetable(edit db, monday)
  timetable.fill(edit db, db.settings().moment_at(monday, 0), may_drop: :nothing)
  bookings = released_lessons(db.diary, monday, tx.now) + booked_makeups(monday, tx.now)
  for (id, lesson) in bookings {
    invariant db.diary.follows_lessons(old db.diary)

    db.diary.set(id, lesson) catch _ { panic("the sample keeps the rules") }
  }
}

fn add_timetable(edit db: State, monday: Date) {
  claim identical(db.diary, old db.diary)

  add_dates(edit db, monday)
  for pupil in Pupil.all { enroll(edit db, pupil) }
}

fn add_dates(edit db: State, monday: Date) {
  db.periods.put("term", Period {
    kind: :term,
    name: "Sample term",
    first: monday,
    last: later(monday, 67),
  })

  db.periods.put("break", Period {
    kind: :time_off,
    name: "Midterm break",
    first: later(monday, 35),
    last: later(monday, 39),
  })
}

fn enroll(edit db: State, pupil: Pupil) {
  family_id = pupil.family_id()
  db.families.put(family_id, Private(family_id, Profile { name: pupil.family }))
  db.pupils.put(pupil.name, Private(family_id, Profile { name: pupil.called }))
  db.weekly_lessons.put(pupil.name, WeeklyLesson {
    family_id,
    pupil_id: pupil.name,
    weekday: pupil.weekday,
    span: pupil.first(pupil.length),
  })
}

fn released_lessons(diary: Diary, monday: Date, now: Moment) -> List<(Text, Lesson)> {
  absences.map(((pupil, weeks)) => {
    id = timetable.lesson_id(pupil.name, later(monday, 7 * weeks))
    lesson = diary.lessons.get(id) else panic("the sample's term has that week")
    (id, Lesson { ..lesson, status: :released, changed_at: now - 20h * (4 - weeks) })
  })
}

fn booked_makeups(monday: Date, now: Moment) -> List<(Text, Lesson)> {
  makeups.map(((pupil, absent, weeks)) => {
    makeup = Lesson {
      family_id: pupil.family_id(),
      pupil_id: pupil.name,
      kind: :makeup,
      date: later(monday, 7 * weeks + Int(absent.weekday)),
      span: absent.first(30),
      changed_at: now - 3h * (2 - weeks),
    }

    ("makeup-{pupil.name}", makeup)
  })
}

fn Pupil.family_id(self) -> Text { "sample-{@family.lower_ascii()}" }

// That many minutes from the start of their lesson.
fn Pupil.first(self, minutes: Int) -> Span {
  start = @hour * 60 + @minute
  Span { start, end: start + minutes }
}

fn later(date: Date, days: Int) -> Date {
  date.plus_days(days) else panic("it isn't yet the year 9999")
}

// Erases the whole studio but its settings, including whatever has been added to the sample.
export mutation clear(teacher: Staff, edit db: State, edit tx: Tx) {
  if not db.is_sample { fail calls.invalid("The sample has already been cleared.") }
  db.diary.erase() catch _ { panic("nothing is left to depend on what's erased") }
  for id in db.families.all().keys() { leaving.forget_family(teacher, edit db, edit tx, id) }
  db.periods.clear()
  db.canceled_days.clear()
  db.is_sample = false
}
