import ./lesson { between, makeup, march, quarters, Status, weekly }
import ./openings

// Saves a lesson without any of `set`'s checks, for the tests that break a rule on purpose.
pub fn force(edit diary: Diary, id: Str, wanted: Lesson?) {
  if diary.lessons.get(id) is some(saved) { diary.add_credit(saved.family_id, -saved.credit()) }
  diary.lessons.remove(id)
  lesson = wanted else return
  diary.add_credit(lesson.family_id, lesson.credit())
  diary.lessons.put(id, lesson)
}

pub fn force_credit(edit diary: Diary, family_id: Str, minutes: Int) {
  diary.add_credit(family_id, minutes)
}

pub fn force_adjusted(edit diary: Diary, family_id: Str, minutes: Int) {
  diary.add_adjusted(family_id, minutes) catch _ { never }
}

// Ames and Bell have released 3:00 to 4:15 between them, and Cole has 45 minutes from another day.
fn tuesday() -> Diary {
  var diary = Diary()
  force(edit diary, "ames", weekly("ames", between(1500, 1530), :released))
  force(edit diary, "bell", weekly("bell", between(1530, 1615), :released))
  force(edit diary, "dunn", weekly("dunn", between(1630, 1700)))
  force(edit diary, "cole", Lesson {
    ..weekly("cole", between(1500, 1545), :released),
    date: march(10),
  })

  diary
}

test "a makeup may lie across two vacancies, and costs its minutes" {
  var diary = tuesday()
  diary.set("makeup", makeup("cole", between(1515, 1600)))
  expect diary.balance("cole").minutes() == 0
}

test "a makeup can't begin early, run into a break, or take its own family's time" {
  var diary = tuesday()
  expect diary.set("makeup", makeup("cole", between(1455, 1525))) fails :not_vacant
  expect diary.set("makeup", makeup("cole", between(1600, 1620))) fails :not_vacant
  expect diary.set("makeup", makeup("cole", between(1700, 1730))) fails :not_vacant
  expect diary.set("makeup", makeup("ames", between(1525, 1555))) fails :not_vacant
  expect diary.set("makeup", makeup("cole", between(1630, 1700))) fails :clashes_with(_)
}

test "a makeup can't cost more than the family has" {
  var diary = tuesday()
  expect diary.set("makeup", makeup("cole", between(1500, 1550))) fails :too_few_minutes
}

test "a lesson isn't reclaimed or removed once any of its time or its credit is used" {
  var diary = tuesday()
  diary.set("makeup", makeup("cole", between(1530, 1545)))
  is_removed = each(false, true)
  for id in ["bell", "cole", "ames"] {
    reclaimed = Lesson { ..(diary.lessons.get(id) else never), status: :booked }
    obstacle = diary.obstacle(id, if is_removed { none } else { reclaimed })
    expect match id {
      "bell" => obstacle is some(:time_used_by(_))
      "cole" => obstacle is some(:too_few_minutes)
      else => obstacle is none
    }
  }
}

// Lessons overlap like this in a week when one pupil keeps an old time that another has been given.
test "a vacancy can be withdrawn from under a weekly lesson, or a makeup that has another" {
  var diary = tuesday()
  diary.set("new pupil", weekly("dunn", between(1500, 1530)))
  expect diary.obstacle("ames", none) is none
  diary.set("new pupil", weekly("dunn", between(1500, 1530), :released))
  diary.set("makeup", makeup("cole", between(1500, 1530)))
  diary.set("ames", none)
  expect diary.obstacle("new pupil", none) is some(:time_used_by(_))
}

// ## The openings agree with what can be booked

// With so few families and quarters of an hour, random lessons often meet.
type Surname = ames | bell | cole
type Quarter = Int where 0 <= it < 8
type Quarters = Int where 1 <= it <= 3
data Attempt { family: Surname, is_makeup: Bool, status: Status, start: Quarter, length: Quarters }

test "a family with minutes can book just the times that it's offered" (attempts: List<Attempt>) {
  var diary = Diary()
  for family in Surname.all { force_credit(edit diary, family.name, 1000) }
  for i, attempt in attempts {
    span = quarters(attempt.start, attempt.length, from: 0)
    lesson = weekly(attempt.family.name, span, attempt.status)
    diary.set("{i}", Lesson {
      ..lesson,
      kind: if attempt.is_makeup { :makeup } else { :weekly },
    }) catch _ {}
  }

  // The attempts may have spent all that they were given.
  force_credit(edit diary, "ames", 60)
  offered = openings.join_vacancies(diary.day(march(9)), "ames")
  for start in 0..10 {
    for length in 1..=4 {
      span = quarters(start, length, from: 0)
      is_offered = offered.any(opening => opening.start <= span.start and span.end <= opening.end)
      expect is_offered == (diary.obstacle("new", makeup("ames", span)) is none)
    }
  }
}
