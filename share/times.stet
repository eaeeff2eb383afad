// Times of day, as the studio's clock shows them.
import time { TimeOfDay }

pub const minutes_a_day = 1440

// A lesson's start and its length are whole numbers of steps.
pub const step = 5
pub const shortest_lesson = 15
pub const longest_lesson = 240

// Counted from midnight.
pub type Minute = Int where 0 <= it <= minutes_a_day

pub type Length = Int
  where shortest_lesson <= it <= longest_lesson and it % step == 0,
    "A lesson lasts from 15 to 240 minutes, in steps of 5."

pub type StartTime = TimeOfDay
  where it.minute % step == 0 and it.second == 0 and it.ms == 0,
    "Start on a five-minute mark, such as 3:30 or 3:35."

// Runs up to `end` and doesn't include it, so one lesson may start as another ends.
pub data Span { start: Minute, end: Minute } where start < end

// Returns none if it would run past midnight.
pub fn Span.lasting(start: StartTime, length: Length) -> Span? {
  first = start.hour * 60 + start.minute
  Span { start: first, end: try Minute.of(first + length) }
}

pub fn Span.minutes(self) -> Int { @end - @start }

pub fn Span.has(self, minute: Int) -> Bool { @start <= minute < @end }

pub fn Span.overlaps(self, other: Span) -> Bool { @start < other.end and other.start < @end }

pub fn Span.contains(self, other: Span) -> Bool { @start <= other.start and other.end <= @end }

// What's left of these spans once `cut` is taken out of them.
pub fn without(spans: [Span], cut: Span) -> List<Span> {
  claim every minute: Int {
    result.any(it => it.has(minute)) == (spans.any(it => it.has(minute)) and not cut.has(minute))
  }

  var left = List<Span>()
  for span in spans {
    if span.start < cut.start { left.push(Span { ..span, end: min(span.end, cut.start) }) }
    if cut.end < span.end { left.push(Span { ..span, start: max(span.start, cut.end) }) }
  }

  left
}

// The first five-minute mark that isn't before this minute.
pub fn next_mark(minute: Minute) -> Minute { minute.ceil_div(step) * step }

pub fn on_the_clock(minute: Minute) -> TimeOfDay {
  TimeOfDay { hour: minute / 60 % 24, minute: minute % 60, second: 0, ms: 0 }
}

// For the server's messages, as in "3:05 PM". The page writes times in its reader's own way.
pub fn in_words(minute: Minute) -> Text {
  TimeOfDay { hour, minute: past, .. } = on_the_clock(minute)
  "{(hour + 11) % 12 + 1}:{past.zero_pad(2)} {if hour < 12 { "AM" } else { "PM" }}"
}

pub fn Span.in_words(self) -> Text { "{in_words(@start)} to {in_words(@end)}" }
