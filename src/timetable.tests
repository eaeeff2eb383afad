import ../share/consent
import ./diary { Adjustment }
import ./lesson { between, makeup, march }
import ./state { Period, Weekday }

// A term of three weeks, in which Ames comes on Tuesdays at 3:00 and Bell at 3:30.
fn spring() -> State {
  var db = State {}
  db.periods.put("term", Period { kind: :term, name: "Spring", first: march(2), last: march(16) })
  plan(edit db, "ames", :tuesday, 1500, 1530)
  plan(edit db, "bell", :tuesday, 1530, 1600)
  fill(edit db, morning_of(1), :nothing)
  db
}

fn plan(edit db: State, id: Str, weekday: Weekday, start: Int, end: Int) {
  db.weekly_lessons.put(id, WeeklyLesson {
    family_id: id,
    pupil_id: id,
    weekday,
    span: between(start, end),
  })
}

fn morning_of(day: Int) -> Moment { march(day).start_of_day() + 9h }

fn days_of(db: State, family_id: Str) -> List<Int> {
  db.diary.lessons
    .all_with_key(it => it.family, family_id)
    .map(row => Int(row.value().date.day))
    .sorted()
}

fn release(edit db: State, id: Str) {
  db.diary.set(id, Lesson { ..(db.diary.lessons.get(id) else never), status: :released })
}

fn take_off_march_9(edit db: State) {
  db.periods.put("break", Period {
    kind: :time_off,
    name: "Recital",
    first: march(9),
    last: march(9),
  })
}

test "a weekly lesson fills a term to its first and last days, apart from breaks" {
  var db = spring()
  expect days_of(db, "ames") == [2, 9, 16]
  take_off_march_9(edit db)
  fill(edit db, morning_of(1), :nothing)
  expect days_of(db, "ames") == [2, 16]
}

test "a weekly lesson keeps to its own first and last days" {
  var db = spring()
  _ = db.weekly_lessons.update("ames", weekly => { weekly.first = march(9) })
  _ = db.weekly_lessons.update("bell", weekly => { weekly.last = march(9) })
  fill(edit db, morning_of(1), :nothing)
  expect days_of(db, "ames") == [9, 16] and days_of(db, "bell") == [2, 9]
}

test "the past isn't rewritten when pupils come and go" {
  var db = spring()
  db.weekly_lessons.remove("ames")
  plan(edit db, "cole", :tuesday, 1500, 1530)
  fill(edit db, morning_of(9), :nothing)
  expect days_of(db, "ames") == [2] and days_of(db, "cole") == [9, 16]
}

test "a move in the middle of a week leaves one lesson in that week" {
  var later = spring(), earlier = spring()
  plan(edit later, "ames", :friday, 1500, 1530)
  fill(edit later, morning_of(3), :nothing)
  expect days_of(later, "ames") == [2, 12]
  plan(edit earlier, "ames", :monday, 1500, 1530)
  fill(edit earlier, morning_of(9), :nothing)
  expect days_of(earlier, "ames") == [2, 9, 15]
}

test "a move to a day that has gone by doesn't cost a lesson, even if that was a day off" {
  var db = spring()
  plan(edit db, "ames", :monday, 1500, 1530)
  fill(edit db, morning_of(2), :nothing)
  expect days_of(db, "ames") == [2, 8, 15]
}

test "a pupil doesn't keep their old time past their last day" {
  var db = spring()
  plan(edit db, "ames", :monday, 1500, 1530)
  _ = db.weekly_lessons.update("ames", weekly => { weekly.last = march(8) })
  fill(edit db, morning_of(9), :nothing)
  expect days_of(db, "ames") == [2]
}

test "a release that's spent may go, if the same change gives as many minutes back" {
  var db = spring()
  for id in ["ames-2027-03-01", "ames-2027-03-08"] { release(edit db, id) }
  db.diary.adjust("spent", Adjustment { family_id: "ames", date: march(1), minutes: -60 })
  plan(edit db, "ames", :tuesday, 1700, 1800)
  _ = db.weekly_lessons.update("ames", weekly => { weekly.first = march(9) })
  fill(edit db, morning_of(1), :anything)
  expect days_of(db, "ames") == [9, 16] and db.diary.balance("ames").minutes() == 0
}

test "a lesson that moves within its day stays released, at its new length" {
  var db = spring()
  release(edit db, "ames-2027-03-08")
  plan(edit db, "ames", :tuesday, 1700, 1745)
  fill(edit db, morning_of(1), :nothing)
  expect db.diary.balance("ames").minutes() == 45
}

test "a release is only dropped with the teacher's say-so, and its minutes go with it" {
  var db = spring()
  release(edit db, "ames-2027-03-08")
  take_off_march_9(edit db)
  var refused = copy db
  expect fill(edit refused, morning_of(1), :nothing) fails e and consent.is_question(e)
  fill(edit db, morning_of(1), :anything)
  expect db.diary.balance("ames").minutes() == 0
}

test "a change can't strand a makeup, or take back minutes that are spent" {
  var db = spring()
  release(edit db, "ames-2027-03-08")
  release(edit db, "bell-2027-03-15")
  db.diary.set("makeup", makeup("bell", between(1500, 1530)))
  (removed, reason) = each(
    ("ames", "The makeup on Tue, Mar 9 at 3:00 PM needs that time."),
    ("bell", "The minutes from Tue, Mar 16 at 3:30 PM have been spent."),
  )
  db.weekly_lessons.remove(removed)
  expect fill(edit db, morning_of(1), :anything) fails e and e.message.starts_with(reason)
}

test "a released lesson may shrink or move, for as long as its makeup still fits" {
  var db = spring()
  plan(edit db, "bell", :friday, 1500, 1530)
  fill(edit db, morning_of(1), :nothing)
  plan(edit db, "ames", :tuesday, 1500, 1600)
  fill(edit db, morning_of(1), :nothing)
  release(edit db, "ames-2027-03-08")
  release(edit db, "bell-2027-03-08")
  db.diary.set("makeup", makeup("bell", between(1500, 1530)))

  (start, end, still_fits) = each(
    (1500, 1545, true),
    (1500, 1530, true),
    (1430, 1530, true),
    (1500, 1525, false),
    (1505, 1600, false),
  )
  plan(edit db, "ames", :tuesday, start, end)
  if still_fits {
    fill(edit db, morning_of(1), :nothing)
    expect db.diary.balance("ames").minutes() == between(start, end).minutes()
  } else {
    expect fill(edit db, morning_of(1), :nothing) fails e and e.message.contains("needs that time")
  }
}
