// The notice that the teacher asks for, and the clock by which it's counted.
import time { Date }
import tzdata
import zone { LocalTime, Zone }
import ../share/times { Minute }
import ./lesson { Lesson }

pub type NoticeHours = Int where 0 <= it <= 720, "Enter from 0 to 720 hours, which is 30 days."

pub data Settings { notice_hours: NoticeHours = 24, time_zone: Text = "UTC" }

fn Settings.zone(self) -> Zone {
  tzdata.load(@time_zone) else panic("a time zone is looked up before it's saved")
}

pub fn Settings.today(self, now: Moment) -> Date { @zone().to_local(now).date }

// For messages, as in "Mon, Mar 1 at 9:00 PM".
pub fn Settings.in_words(self, at: Moment) -> Text { @zone().format("%a, %b %-d at %-I:%M %p", at) }

// When the clocks change, a time that they repeat is taken the first time, and one that they skip
// comes as they jump. So an earlier time on the clock is never a later instant.
pub fn Settings.moment_at(self, date: Date, minute: Minute) -> Moment {
  clocks = @zone()
  match clocks.to_moment(LocalTime { date, time: times.on_the_clock(minute) }) {
    :unique(moment) | :ambiguous(moment, _) => moment
    :skipped(before, _) => clocks.next_change(before) else panic("only a change skips a time")
  }
}

pub fn Settings.notice(self) -> Duration { 1h * @notice_hours }

pub fn Settings.start_of(self, lesson: Lesson) -> Moment {
  @moment_at(lesson.date, lesson.span.start)
}

pub fn Settings.has_started(self, lesson: Lesson, now: Moment) -> Bool { now >= @start_of(lesson) }

// The last moment at which releasing the lesson can earn its minutes.
pub fn Settings.deadline(self, lesson: Lesson) -> Moment { @start_of(lesson) - @notice() }

// Whether giving up some or all of the lesson now would earn those minutes.
pub fn Settings.is_in_time(self, lesson: Lesson, now: Moment) -> Bool {
  now <= @deadline(lesson) and not lesson.was_changed_late
}

// Whether it's already too late to get the minutes back for a makeup that starts then.
pub fn Settings.is_short_notice(self, date: Date, start: Minute, now: Moment) -> Bool {
  now + @notice() > @moment_at(date, start)
}
