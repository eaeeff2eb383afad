// What a family is shown agrees with what it may then do. These call the exports themselves, on
// generated days and at generated times, and check both sides against the plain rule.
import calls { Seen }
import time { Date }
import server/backend { fake_user }
import server/private_rows { Private }
import server/saved_state { fake_tx }
import ../share/times { Span }
import ./diary { Adjustment }
import ./lesson { between, Kind, Lesson, Status }
import ./lessons { ShownLesson }
import ./makeups
import ./notice { Settings }
import ./state { Period, Profile, State }

// Two hours of a studio's day. `began` is when they start.
table Session    | time_zone: Str     | first_minute: Int | began: Str {
  afternoon      | "UTC"              | 900               | "2027-03-09T15:00:00Z"
  after_midnight | "Pacific/Auckland" | 0                 | "2027-03-09T00:00:00+13:00"
  until_midnight | "Pacific/Honolulu" | 1320              | "2027-03-09T22:00:00-10:00"
  clocks_forward | "America/New_York" | 90                | "2027-03-14T01:30:00-05:00"
  clocks_back    | "America/New_York" | 30                | "2027-11-07T00:30:00-04:00"
}

const marks = 24  // five minutes apart

fn Session.date(self) -> Date { Date.parse(@began.first_bytes(10)) else never }

fn Session.span(self, start: Int, length: Int) -> Span {
  Span { start: @first_minute + start * 5, end: @first_minute + min(start + length, marks) * 5 }
}

// The first instant at which the studio's clock has reached that minute.
fn Session.instant(self, minute: Int) -> Moment {
  correction = match self {
    :clocks_forward => -(minute - 120).clamp(0, 60)
    :clocks_back if minute >= 120 => 60
    else => 0
  }

  (time.parse(@began) else never) + 1m * (minute - @first_minute + correction)
}

type Surname = bell | cole | ames
type Mark = Int where 0 <= it <= marks - 3
type Length = Int where 3 <= it <= marks
type Elapsed = Int where -12 <= it <= 36
type NoneOrOne = Int where 0 <= it <= 1

data Entry {
  family: Surname,
  kind: Kind,
  status: Status,
  is_canceled: Bool,
  start: Mark,
  length: Length,
}

data Situation {
  session: Session,
  // Bell has released this much from the start, so that most days have an opening.
  vacancy: Length,
  entries: List<Entry>,
  balance: Length?,
  notice_hours: NoneOrOne,
  elapsed: Elapsed,
  is_just_before: Bool,
  stopped_days_ago: NoneOrOne?,
}

fn Situation.now(self) -> Moment {
  @session.instant(@session.first_minute) + 5m * @elapsed - if @is_just_before { 1ms } else { 0ms }
}

// Ann is a parent in Ames, and Ada is its pupil.
fn Situation.studio(self) -> State {
  date = @session.date()
  var db = State {
    saved_settings: Settings { notice_hours: @notice_hours, time_zone: @session.time_zone },
  }

  if @stopped_days_ago is some(days) { db.canceled_days.put(date.plus_days(-days) else never, ()) }

  db.periods.put("term", Period { kind: :term, name: "Term", first: date, last: date })
  profile = Private("ames", Profile { name: "Ames" })
  db.families.put("ames", profile)
  db.parents.put("ann", profile)
  db.pupils.put("ada", profile)
  vacancy = Entry {
    family: :bell,
    kind: :weekly,
    status: :released,
    is_canceled: false,
    start: 0,
    length: @vacancy,
  }

  for i, entry in [vacancy] + @entries {
    Entry { family, kind, status, is_canceled, start, length } = entry
    span = @session.span(start, length)
    lesson = Lesson {
      family_id: family.name,
      pupil_id: "ada",
      kind,
      date,
      span,
      status,
      is_canceled,
    }

    set_balance(edit db, family.name, 120)
    if db.diary.obstacle("{i}", lesson) is none { db.diary.set("{i}", lesson) }
  }

  set_balance(edit db, "ames", 5 * (@balance else 0))
  db
}

fn set_balance(edit db: State, family_id: Str, wanted: Int) {
  minutes = wanted - db.diary.balance(family_id).minutes()
  adjustment = Adjustment { family_id, date: Session.afternoon.date(), minutes }
  db.diary.adjust("{db.diary.adjustments.size()}", adjustment)
}

fn balance(db: State) -> Int { db.diary.balance("ames").minutes() }

// ## The plain rules

fn lessons_at(day: [Lesson], minute: Int) -> List<Lesson> {
  day.filter(it => it.span.start <= minute < it.span.end)
}

// Whether the teacher is there, and has nobody to teach.
fn is_free(day: [Lesson], span: Span) -> Bool {
  for minute in span.start..span.end by 5 {
    standing =
      lessons_at(day, minute).filter(it => it.kind is :weekly or it.status is not :released)
    if standing.any(it => it.status is :booked or it.is_canceled) { return false }
  }

  true
}

fn is_left_by_others(day: [Lesson], span: Span) -> Bool {
  for minute in span.start..span.end by 5 {
    released = lessons_at(day, minute).filter(it => it.kind is :weekly and it.status is not :booked)
    if released.all(it => it.family_id == "ames") { return false }
  }

  true
}

// ## The exports

// Makes a change for Ann on a copy of the studio. It returns that, or none if she's refused.
fn attempt<E>(db: State, now: Moment, change: fn(edit State, edit backend.Tx) fails E) -> State? {
  var after = copy db, tx = fake_tx("ann", now)
  change(edit after, edit tx) catch _ { return none }
  saved_state.run_rules(db, after, edit tx)
  expect tx.broken_rule is none
  after
}

fn book(db: State, now: Moment, date: Date, span: Span) -> State? {
  attempt(db, now, (after, tx) => {
    start = times.on_the_clock(span.start)
    makeups.book(fake_user("ann"), edit after, edit tx, "ada", date, start, span.minutes())
  })
}

fn release(db: State, now: Moment, lesson: ShownLesson, accepts_nothing: Bool) -> State? {
  attempt(db, now, (after, tx) => {
    lessons.release(fake_user("ann"), edit after, edit tx, Seen.of(lesson), accepts_nothing)
  })
}

fn reclaim(db: State, now: Moment, lesson: ShownLesson) -> State? {
  attempt(
    db,
    now,
    (after, tx) => lessons.reclaim(fake_user("ann"), edit after, edit tx, Seen.of(lesson)),
  )
}

fn check_every_booking(situation: Situation) {
  (db, now, session) = (situation.studio(), situation.now(), situation.session)
  day = db.diary.lessons.all().values()
  offered = makeups.offered(fake_user("ann"), db, now, "ames")
  for opening in offered {
    deadline = session.instant(opening.span.start) - 1h * situation.notice_hours
    expect opening.date == session.date() and opening.span.minutes() >= 15
    expect opening.is_short_notice == (now > deadline)
  }

  for start in 0..=marks - 3 {
    for length in [3, 4, 9, marks] {
      span = session.span(start, length)
      is_open = is_free(day, span)
        and is_left_by_others(day, span)
        and now < session.instant(span.start)
        and situation.stopped_days_ago != 0
      expect offered.any(it => it.span.start <= span.start and span.end <= it.span.end) == is_open

      left = balance(db) - span.minutes()
      expect book(db, now, session.date(), span).map(balance)
        == if is_open and left >= 0 { some(left) } else { none }
    }
  }
}

test "a family is offered just the times that it can book" (situation: Situation) {
  check_every_booking(situation)
}

fn empty_session(session: Session, elapsed: Elapsed, is_just_before: Bool) -> Situation {
  Situation {
    session,
    vacancy: marks,
    entries: [],
    balance: 9,
    notice_hours: 1,
    elapsed,
    is_just_before,
    stopped_days_ago: none,
  }
}

test "offers and bookings agree at each five-minute mark, and an instant before it" {
  (session, is_just_before) = (Session.all[each(0..5)], each(false, true))
  for elapsed in -12..=36 {
    check_every_booking(empty_session(session, elapsed, is_just_before))
  }
}

test "after the clocks go forward, a time that has gone by isn't offered" {
  night = empty_session(:clocks_forward, elapsed: 8, is_just_before: false)  // It's 3:10.
  offered = makeups.offered(fake_user("ann"), night.studio(), night.now(), "ames")
  expect offered.map(it => it.span) == [between(315, 330)]
}

test "a family is told rightly whether it can release or reclaim a lesson" (situation: Situation) {
  (db, now) = (situation.studio(), situation.now())
  day = db.diary.lessons.all().values()
  for (id, saved) in db.diary.lessons.all_with_key(it => it.family, "ames").to_list() {
    (start, minutes) = (situation.session.instant(saved.span.start), saved.span.minutes())
    may_change = now < start and not saved.is_canceled
    may_release = may_change and saved.status is :booked
    earned = if now + 1h * situation.notice_hours <= start { minutes } else { 0 }
    cost = if saved.status is :released { minutes } else { 0 }
    may_reclaim = may_change
      and situation.stopped_days_ago != 0
      and is_free(day, saved.span)
      and (saved.kind is :weekly or is_left_by_others(day, saved.span))
      and balance(db) >= cost

    listed = lessons.listed(db, id, saved, "Ada", now)
    expect (listed.choice is :release) == (may_release and earned > 0)
    expect (listed.choice is :release_late) == (may_release and earned == 0)
    expect (listed.choice is :reclaim) == may_reclaim
    for accepts_nothing in [false, true] {
      is_released = may_release and (earned > 0 or accepts_nothing)
      expect release(db, now, listed.lesson, accepts_nothing).map(balance)
        == if is_released { some(balance(db) + earned) } else { none }
    }

    expect reclaim(db, now, listed.lesson).map(balance)
      == if may_reclaim { some(balance(db) - cost) } else { none }
  }
}

// ## Changing a makeup

fn change(db: State, now: Moment, lesson: ShownLesson, span: Span) -> State? {
  attempt(db, now, (after, tx) => {
    (seen, start) = (Seen.of(lesson), times.on_the_clock(span.start))
    makeups.change(fake_user("ann"), edit after, edit tx, seen, lesson.date, start, span.minutes())
  })
}

fn check_every_change(situation: Situation, id: Str, saved: Lesson) {
  (db, now, session) = (situation.studio(), situation.now(), situation.session)
  others = db.diary.lessons.all().to_list().filter(row => row.0 != id)
  day = others.map(row => row.1)
  began = session.instant(saved.span.start)
  is_late = now + 1h * situation.notice_hours > began
  may_change = saved.kind is :makeup
    and saved.status is :booked
    and not saved.is_canceled
    and now < began
    and not is_late

  seen = lessons.listed(db, id, saved, "Ada", now).lesson
  shown = some(makeups.alternatives(fake_user("ann"), db, now, Seen.of(seen))) catch _ { none }
  expect (shown is not none) == may_change
  for start in 0..=marks - 3 {
    for length in [3, 4, 9, marks] {
      span = session.span(start, length)
      is_open = may_change
        and is_free(day, span)
        and is_left_by_others(day, span)
        and now < session.instant(span.start)
        and situation.stopped_days_ago != 0
      expect (shown is some(it) and it.any(room => room.span.contains(span))) == is_open

      left = balance(db) + saved.span.minutes() - span.minutes()
      changed = change(db, now, seen, span)
      is_allowed = is_open and left >= 0
      expect changed.map(balance) == if is_allowed { some(left) } else { none }

      after = changed else continue
      expect after.diary.lessons.get(id)?.span == span
      expect after.diary.lessons.all().to_list().filter(row => row.0 != id) == others

      // A change never makes a release worth more than it would have been.
      moved = lessons.listed(after, id, after.diary.lessons.get(id) else never, "Ada", now).lesson
      expect balance(release(after, now, moved, true) else never)
        <= balance(release(db, now, seen, true) else never)
    }
  }
}

test "a makeup can be changed to just the times that could be booked without it" (
  drawn: Situation,
  start: Mark,
  length: Length,
) {
  // Ames books first, at a time that's left vacant, so that each day has a makeup to change.
  makeup = Entry {
    family: :ames,
    kind: :makeup,
    status: :booked,
    is_canceled: false,
    start,
    length,
  }

  situation = Situation {
    ..drawn,
    vacancy: max(drawn.vacancy, min(start + length, marks)),
    entries: [makeup] + drawn.entries,
  }

  theirs = situation.studio().diary.lessons.all_with_key(it => it.family, "ames").to_list()
  expect theirs.any(row => row.1.is_booked_makeup())
  for (id, saved) in theirs { check_every_change(situation, id, saved) }
}

test "a change is in time at the very deadline, and is refused at the very start" {
  makeup = Entry {
    family: :ames,
    kind: :makeup,
    status: :booked,
    is_canceled: false,
    start: 6,
    length: 6,
  }

  empty = empty_session(:afternoon, elapsed: each(-6, -5, 6), is_just_before: each(false, true))
  situation = Situation { ..empty, entries: [makeup] }
  check_every_change(situation, "1", situation.studio().diary.lessons.get("1") else never)
}
