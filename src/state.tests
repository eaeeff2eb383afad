// These tests break each rule on purpose. The mutations never do, so nothing else would notice if a
// rule were weakened or removed.
import ./diary { Adjustment, force, force_adjusted, force_credit }
import ./lesson { between, Lesson, makeup, march, Snapshot, Status, weekly }
import ./outbox { Letter }
import ./place { Offer, Place, Wish }

// On March 9, Ames has released 3:00 and Bell 3:30, and Ames has another lesson at 4:00. Ann is a
// parent in Ames. The next day, the teacher has canceled a makeup in time that Bell released.
// Ben Bell is on the waiting list.
fn studio() -> State {
  var db = State {}
  db.periods.put("march", Period { kind: :term, name: "March", first: march(1), last: march(12) })
  db.parents.put("ann", Private("ames", Profile { name: "Ann" }))
  force(edit db.diary, "3:00", weekly("ames", between(1500, 1530), :released))
  force(edit db.diary, "3:30", weekly("bell", between(1530, 1600), :released))
  force(edit db.diary, "4:00", weekly("ames", between(1600, 1630)))
  force(edit db.diary, "5:00", next_day(weekly("bell", between(1700, 1745), :released)))
  canceled = Lesson { ..makeup("cole", between(1700, 1730)), is_canceled: true }
  force(edit db.diary, "canceled", next_day(canceled))
  for (id, family_id) in [("ava", "ames"), ("ben", "bell"), ("bea", "bell")] {
    db.pupils.put(id, Private(family_id, Profile { name: id }))
  }

  db.places.put("ben", waiting("bell"))
  db
}

fn waiting(family_id: Str) -> Place {
  wish = Wish { minutes: 30, weekdays: [:tuesday], hours: between(1500, 1800) }
  Place { family_id, turn: 1, wish }
}

fn next_day(lesson: Lesson) -> Lesson { Lesson { ..lesson, date: march(10) } }

// Returns the name of the first rule that this change breaks.
fn broken_rule(
  user_id: Str,
  now: Moment = march(1).start_of_day(),
  before: State = studio(),
  change: fn(edit State),
) -> Text? {
  role: Role = if user_id == "teacher" { :teacher } else { :parent }
  var after = copy before, tx = saved_state.fake_tx(user_id, now, role.rank())
  change(edit after)
  saved_state.run_rules(before, after, edit tx)
  tx.broken_rule.map(error => "{error.text()}")
}

test "only the teacher sets up the studio" {
  (rule, profile) =
    ("only the teacher sets up the studio", Private("bell", Profile { name: "Ann" }))
  expect broken_rule("teacher", db => db.parents.put("ann", profile)) is none
  expect broken_rule("ann", db => db.parents.put("ann", profile)) == rule
  expect broken_rule("ann", db => { db.saved_settings = Settings { notice_hours: 0 } }) == rule
  term = Period { kind: :term, name: "Spring", first: march(1), last: march(26) }
  expect broken_rule("ann", db => db.periods.put("spring", term)) == rule
  mondays = WeeklyLesson {
    family_id: "ames",
    pupil_id: "ada",
    weekday: :monday,
    span: between(1500, 1530),
  }

  expect broken_rule("ann", db => db.weekly_lessons.put("mondays", mondays)) == rule
  expect broken_rule("ann", db => db.pupils.put("ada", profile)) == rule
  expect broken_rule("ann", db => db.families.put("bell", profile)) == rule
  expect broken_rule("ann", db => { db.is_sample = true }) == rule
  expect broken_rule("ann", db => db.canceled_days.put(march(9), ())) == rule
}

test "the teacher never has two lessons at once" {
  expect broken_rule(
    "teacher",
    db => force(edit db.diary, "new", weekly("cole", between(1625, 1655))),
  ) == "the teacher never has two lessons at once"
}

test "a makeup never lengthens the teacher's day" {
  span = each(between(1455, 1525), between(1630, 1700))
  expect broken_rule("teacher", db => force(edit db.diary, "new", makeup("bell", span)))
    == "a makeup never lengthens the teacher's day"
}

test "a makeup lies in time that others have released" {
  rule = "a makeup lies in time that others have released"
  expect broken_rule(
    "teacher",
    db => force(edit db.diary, "new", makeup("ames", between(1530, 1600))),
  ) is none
  expect broken_rule(
    "teacher",
    db => force(edit db.diary, "new", makeup("ames", between(1525, 1555))),
  ) == rule
  after_removal = broken_rule("teacher", db => {
    force(edit db.diary, "new", makeup("ames", between(1530, 1600)))
    force(edit db.diary, "3:30", none)
  })

  expect after_removal == rule
}

test "each balance adds up" {
  expect broken_rule("teacher", db => force_credit(edit db.diary, "ames", 5))
    == "each balance adds up"
  expect broken_rule("teacher", db => force_adjusted(edit db.diary, "ames", 5))
    == "each balance adds up"
}

test "no balance is below zero" {
  expect broken_rule(
    "teacher",
    db => force(edit db.diary, "new", makeup("cole", between(1500, 1515))),
  ) == "no balance is below zero"
}

test "a parent only releases, reclaims, books and moves makeups for their own family" {
  expect broken_rule("ann", db => force(edit db.diary, "new", makeup("ames", between(1530, 1600))))
    is none
  changes: List<(Text, Lesson?)> = [
    ("3:30", weekly("bell", between(1530, 1600))),
    ("new", makeup("bell", between(1500, 1530))),
    ("new", weekly("ames", between(1700, 1730), :released)),
    ("4:00", weekly("ames", between(1600, 1700))),
    ("4:00", Lesson { ..weekly("ames", between(1600, 1630)), is_canceled: true }),
    ("4:00", none),
  ]
  for (id, lesson) in changes {
    expect broken_rule("ann", db => force(edit db.diary, id, lesson))
      == "a parent only releases, reclaims, books and moves makeups for their own family"
  }
}

// Ames has a makeup from 3:30 to 4:00, and Bell one from 3:00 to 3:30.
fn with_makeups() -> State {
  var db = studio()
  force(edit db.diary, "ames", makeup("ames", between(1530, 1600)))
  force(edit db.diary, "bell", makeup("bell", between(1500, 1530)))
  force(edit db.diary, "later", next_day(weekly("bell", between(1800, 1830), :released)))
  db
}

fn change_at(now: Moment, id: Str, changed: Lesson, before: State = with_makeups()) -> Text? {
  broken_rule("ann", now, before: before, db => force(edit db.diary, id, changed))
}

test "a parent changes only the time of a makeup, and only of their own that's booked" {
  rule = "a parent only releases, reclaims, books and moves makeups for their own family"
  (now, moved) = (march(1).start_of_day(), next_day(makeup("ames", between(1800, 1815))))
  expect change_at(now, "ames", moved) is none
  expect change_at(now, "ames", Lesson { ..moved, pupil_id: "ava" }) == rule
  expect change_at(now, "ames", Lesson { ..moved, status: :released }) == rule
  expect change_at(now, "bell", makeup("bell", between(1500, 1515))) == rule

  var released = with_makeups()
  force(edit released.diary, "ames", makeup("ames", between(1530, 1600), :released_late))
  expect change_at(now, "ames", Lesson { ..moved, status: :released_late }, before: released)
    == rule
}

test "nobody is booked in time that the teacher has canceled, even once its lesson has gone" {
  var before = studio()
  if each(false, true) { before.diary.set("canceled", none) }
  user_id = each("ann", "teacher")
  (during, after) = (makeup("ames", between(1725, 1745)), makeup("ames", between(1730, 1745)))
  expect broken_rule(user_id, before: before, db => force(edit db.diary, "new", next_day(during)))
    == "nobody is booked in time that the teacher has canceled"
  expect broken_rule(user_id, before: before, db => force(edit db.diary, "new", next_day(after)))
    is none
}

test "only the teacher closes or reopens time" {
  var before = studio()
  before.diary.set("canceled", none)
  expect broken_rule("teacher", before: before, db => db.diary.reopen_all()) is none
  expect broken_rule("ann", before: before, db => db.diary.reopen_all())
    == "only the teacher closes or reopens time"
}

test "a family that loses a release or a cancellation is emailed" {
  rule = "a family that loses a release or a cancellation is emailed"
  released = Lesson { ..weekly("ames", between(1500, 1530), :released), pupil_id: "ava" }
  lost = each(copy released, Lesson { ..released, status: :booked, is_canceled: true })
  letter = Letter {
    queued_at: march(1).start_of_day(),
    about: :dropped([Snapshot { id: "3:00", lesson: lost }]),
  }

  var before = studio()
  force(edit before.diary, "3:00", lost)
  before.outbox.put(("ann", "earlier"), letter)
  for wanted in [none, some(next_day(lost))] {
    expect broken_rule("teacher", before: before, db => force(edit db.diary, "3:00", wanted))
      == rule
    expect broken_rule("teacher", before: before, db => {
      force(edit db.diary, "3:00", wanted)
      db.outbox.put(("ann", "new"), letter)
    }) is none
  }
}

test "nobody is to come on a day off" {
  rule = "nobody is to come on a day off"
  recital = Period { kind: :time_off, name: "Recital", first: march(9), last: march(9) }
  after_term = Lesson { ..weekly("cole", between(1500, 1530)), date: march(16) }
  expect broken_rule("teacher", db => db.canceled_days.put(march(9), ())) == rule
  expect broken_rule("teacher", db => db.periods.put("recital", recital)) == rule
  expect broken_rule("teacher", db => db.periods.remove("march")) == rule
  expect broken_rule("teacher", db => force(edit db.diary, "new", after_term)) == rule

  last_start = march(9).start_of_day() + 16h
  expect broken_rule("teacher", last_start, db => db.periods.put("recital", recital)) is none
}

test "the diary has each weekly lesson that's due" {
  (rule, span) = ("the diary has each weekly lesson that's due", between(1500, 1530))
  fridays = WeeklyLesson { family_id: "ames", pupil_id: "ada", weekday: :friday, span }
  last_start = march(12).start_of_day() + 15h
  expect broken_rule("teacher", last_start - 1ms, db => db.weekly_lessons.put("new", fridays))
    == rule
  expect broken_rule("teacher", last_start, db => db.weekly_lessons.put("new", fridays)) is none
}

fn release_at(now: Moment, status: Status) -> Text? {
  broken_rule(
    "ann",
    now,
    db => force(edit db.diary, "4:00", weekly("ames", between(1600, 1630), status)),
  )
}

test "a parent earns minutes only by giving notice" {
  deadline = march(8).start_of_day() + 16h
  expect release_at(deadline, :released) is none
  expect release_at(deadline + 1ms, :released) == "a parent earns minutes only by giving notice"
}

test "a parent can't change the past" {
  start = march(9).start_of_day() + 16h
  expect release_at(start - 1ms, :released_late) is none
  expect release_at(start, :released_late) == "a parent can't change the past"
}

test "a parent shortens a makeup only with notice of the time that it had" {
  (deadline, shorter) =
    (march(8).start_of_day() + 15h + 30m, next_day(makeup("ames", between(1800, 1815))))
  expect change_at(deadline, "ames", shorter) is none
  expect change_at(deadline + 1ms, "ames", shorter)
    == "a parent earns minutes only by giving notice"
}

test "a parent never changes a makeup after its deadline" {
  (deadline, put_off) =
    (march(8).start_of_day() + 15h + 30m, next_day(makeup("ames", between(1800, 1830))))
  expect change_at(deadline, "ames", put_off) is none
  expect change_at(deadline + 1ms, "ames", put_off)
    == "a parent never changes a makeup after its deadline"
}

test "a makeup that was changed late never earns minutes, moves or loses that mark" {
  now = march(1).start_of_day()
  late = Lesson { ..next_day(makeup("ames", between(1800, 1830))), was_changed_late: true }
  var moved = with_makeups()
  force(edit moved.diary, "ames", late)
  expect change_at(now, "ames", Lesson { ..late, status: :released_late }, before: moved) is none
  for changed in [
    Lesson { ..late, status: :released },
    Lesson { ..late, span: between(1800, 1815) },
  ] {
    expect change_at(now, "ames", changed, before: moved)
      == "a parent earns minutes only by giving notice"
  }

  expect change_at(
    now,
    "ames",
    Lesson { ..late, date: march(9), span: between(1530, 1600) },
    before: moved,
  ) == "a parent never changes a makeup after its deadline"
  expect change_at(now, "ames", Lesson { ..late, was_changed_late: false }, before: moved)
    == "a parent only releases, reclaims, books and moves makeups for their own family"
}

test "a parent can't move a makeup that has started" {
  (start, moved) =
    (march(9).start_of_day() + 15h + 30m, next_day(makeup("ames", between(1800, 1830))))
  before = State { ..with_makeups(), saved_settings: Settings { notice_hours: 0 } }
  expect change_at(start - 1ms, "ames", moved, before: before) is none
  expect change_at(start, "ames", moved, before: before) == "a parent can't change the past"
}

test "only the teacher adjusts a balance" {
  gift = Adjustment { family_id: "ames", date: march(1), minutes: 30 }
  user_id = each("ann", "teacher")
  broken = broken_rule(user_id, db => db.diary.adjust("gift", gift) catch _ { never })
  expect broken == if user_id == "ann" { some("only the teacher adjusts a balance") } else { none }
}

test "only the teacher gives the reason for an adjustment" {
  note = Private("ames", Note { text: "Owed" })
  expect broken_rule("ann", db => db.notes.put("gift", note))
    == "only the teacher adjusts a balance"
}

test "a parent only speaks for their own family on the waiting list" {
  (rule, ben) = ("a parent only speaks for their own family on the waiting list", waiting("bell"))
  shorter = Place { ..ben, wish: Wish { ..ben.wish, minutes: 15 } }
  expect broken_rule("ann", db => db.places.put("ava", waiting("ames"))) is none
  expect broken_rule("teacher", db => db.places.put("ben", shorter)) is none
  expect broken_rule("ann", db => db.places.put("ben", shorter)) == rule
  expect broken_rule("ann", db => db.places.put("ben", Place { ..ben, turn: 2 })) == rule
  expect broken_rule("ann", db => db.places.put("ben", waiting("ames"))) == rule
  expect broken_rule("ann", db => db.places.put("ben", Place { ..ben, has_lapsed: true })) == rule
  expect broken_rule("ann", db => db.places.put("ben", Place { ..ben, passed_up: [march(9)] }))
    == rule
  expect broken_rule("ann", db => db.places.put("bea", ben)) == rule
  expect broken_rule("ann", db => db.places.remove("ben")) == rule
}

// The offer is for the 9th, and lasts until noon on the 1st.
fn offered(family_id: Str, span: Span) -> Place {
  made_at = march(1).start_of_day()
  offer = Offer { id: "offer", date: march(9), span, made_at, deadline: made_at + 12h }
  Place { ..waiting(family_id), offer }
}

test "no makeup is booked in time that's held for another family" {
  var held = studio()
  held.diary.adjust("gift", Adjustment { family_id: "cole", date: march(1), minutes: 15 })
  held.places.put("ava", offered("ames", between(1530, 1600)))
  (booking, deadline) = (makeup("cole", between(1545, 1600)), march(1).start_of_day() + 12h)
  expect broken_rule(
    "teacher",
    deadline - 1ms,
    before: held,
    db => force(edit db.diary, "new", booking),
  ) == "no makeup is booked in time that's held for another family"
  expect broken_rule("teacher", deadline, before: held, db => force(edit db.diary, "new", booking))
    is none
}

test "no makeup is moved or stretched into time that's held for another family" {
  var held = with_makeups()
  force(edit held.diary, "ames", makeup("ames", between(1530, 1545)))
  held.places.put("ben", offered("bell", between(1545, 1600)))
  span = each(between(1535, 1550), between(1530, 1550))
  expect change_at(march(1).start_of_day(), "ames", makeup("ames", span), before: held)
    == "no makeup is booked in time that's held for another family"
}

test "each place on the waiting list is a pupil's" {
  rule = "each place on the waiting list is a pupil's"
  expect broken_rule("teacher", db => db.places.put("nobody", waiting("bell"))) == rule
  expect broken_rule("teacher", db => db.places.put("ava", waiting("bell"))) == rule
  expect broken_rule("teacher", db => db.pupils.remove("ben")) == rule
}

test "a family has one offer at a time" {
  other = each("ben", "bea")
  broken = broken_rule("teacher", db => {
    db.places.put("ben", offered("bell", between(1500, 1530)))
    db.places.put(other, offered("bell", between(1500, 1530)))
  })

  expect broken == if other == "bea" { some("a family has one offer at a time") } else { none }
}
