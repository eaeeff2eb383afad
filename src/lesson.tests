// Helpers for the tests that need a day's lessons.

// Takes times as a 24-hour clock shows them, so `between(1500, 1530)` is half an hour.
pub fn between(start: Int, end: Int) -> Span {
  Span { start: start / 100 * 60 + start % 100, end: end / 100 * 60 + end % 100 }
}

// Counts in quarters of an hour from that minute of the day, which unless it's given is 3:00 PM.
pub fn quarters(start: Int, length: Int, from: Int = 900) -> Span {
  Span { start: from + start * 15, end: from + (start + length) * 15 }
}

// March 1, 2027 is a Monday, and the day on which scenes start.
pub fn march(day: Int) -> Date { Date.of(2027, 3, day) else panic("March has no such day") }

pub fn weekly(family_id: Str, span: Span, status: Status = :booked) -> Lesson {
  Lesson { family_id, pupil_id: "pupil", kind: :weekly, date: march(9), span, status }
}

pub fn makeup(family_id: Str, span: Span, status: Status = :booked) -> Lesson {
  Lesson { ..weekly(family_id, span, status), kind: :makeup }
}
