import ./lesson { between, march, weekly }

// New York's clocks go forward on Sunday, March 14.
test "a lesson keeps to the studio's clock, and notice is counted in real hours" {
  settings = Settings { notice_hours: 48, time_zone: "America/New_York" }
  lesson = weekly("ames", between(1600, 1630))
  expect settings.start_of(lesson) == time.parse("2027-03-09T16:00:00-05:00")
  monday = Lesson { ..lesson, date: march(15) }
  expect settings.start_of(monday) == time.parse("2027-03-15T16:00:00-04:00")
  expect settings.deadline(monday) == time.parse("2027-03-13T15:00:00-05:00")
  expect settings.today(march(15).start_of_day()) == march(14)
}
