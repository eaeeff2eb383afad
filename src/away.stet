// When the teacher is away: on a day off, on a day that she has canceled, and in closed time.
// Whatever books, reclaims, offers or adds a lesson asks here.
import time { Date }
import ../share/times { minutes_a_day, Span }
import ./state { State }
import ./working_days { is_working_day }

// Whether she's away for any of those minutes.
pub spec fn is_away(db: State, date: Date, start: Int, end: Int) -> Bool {
  not is_working_day(db, date)
    or db.canceled_days.row(date) is not none
    or db.diary.is_closed(date, start, end)
}

// How much of one date she's away for. On an ordinary day, the list of closed times is empty.
pub type Away = canceled_day | day_off | closed_times(List<Span>)

pub fn on(db: State, date: Date) -> Away {
  claim every span: Span {
    result.overlaps(span) == is_away(db, date, span.start, span.end)
  }

  if db.canceled_days.has(date) { return :canceled_day }
  if not working_days.has(db, date) { return :day_off }
  :closed_times(db.diary.closed_times(date))
}

pub fn Away.overlaps(self, span: Span) -> Bool {
  match self {
    :canceled_day | :day_off => true
    :closed_times(closed) => closed.any(it => it.overlaps(span))
  }
}

pub data ClosedTime { date: Date, span: Span }

// What's closed that day, hasn't gone by, and has no canceled lesson to undo. On a canceled day
// with none still to come, that's the whole day.
pub fn reopenable_times(db: State, date: Date, now: Moment) -> List<ClosedTime> {
  settings = db.settings()
  canceled = db.diary.day(date).filter(it => it.closes_its_time())
  var spans = db.diary.saved_closed_on(date)
  for lesson in canceled { spans = times.without(spans, lesson.span) }
  if db.canceled_days.has(date) and canceled.all(it => settings.has_started(it, now)) {
    spans = [Span { start: 0, end: minutes_a_day }]
  }

  spans
    .filter(span => now < settings.moment_at(date, span.end - 1))
    .sorted_by(span => span.start)
    .map(span => ClosedTime { date, span })
}
