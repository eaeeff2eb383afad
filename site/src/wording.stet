// How the page writes dates, times and minutes.
import locale
import time { Date }
import ../../share/times { Minute, Span }
import ../../src/lessons { ListedLesson, ShownLesson }
import ../../src/state { Weekday }
import ../../src/waiting { Request }

// As in "Tue, Mar 9".
pub fn day(date: Date) -> Text {
  "{locale.date(date, :short_weekday)}, {locale.date(date, :month_and_day)}"
}

pub fn days(first: Date, last: Date) -> Text {
  if first == last { "{day(last)}, {last.year}" } else { "{day(first)} – {day(last)}, {last.year}" }
}

pub fn weekday(which: Weekday) -> Text { locale.weekday_name(Int(which) + 1) }

pub fn moment(at: Moment, zone: Str) -> Text {
  date = locale.local_date(at, zone) else return locale.date_time(at)
  "{day(date)} at {locale.moment_time(at, zone: zone)}"
}

pub fn clock(minute: Minute) -> Text { locale.time(times.on_the_clock(minute)) }

// As in "3:30 – 4:15 PM". An AM or PM that both ends have is written once.
pub fn span(of: Span) -> Text {
  (start, end) = (clock(of.start), clock(of.end))
  (digits, half) = start.cut(' ')
  if half == end.cut(' ').1 { "{digits} – {end}" } else { "{start} – {end}" }
}

pub fn notice(hours: Int) -> Text {
  limit = if hours == 0 {
    "before it starts"
  } else {
    "at least {hours.with_noun("hour", "hours")} ahead"
  }

  "Can't come? Release the lesson {limit}, and keep its minutes for a makeup."
}

pub fn credit(minutes: Int) -> Text {
  if minutes > 0 {
    "Earned {minutes} minutes."
  } else if minutes < 0 {
    "Cost {minutes.abs()} minutes."
  } else {
    "No minutes earned or spent."
  }
}

pub fn cost(minutes: Int, balance: Int) -> Text {
  if minutes > balance {
    return "This takes {minutes} minutes, and you now have {balance}."
  }

  "This spends {minutes} of your {balance} minutes, and leaves {balance - minutes}."
}

// `extra` is below zero if a makeup is being shortened.
pub fn extra_cost(extra: Int, balance: Int) -> Text {
  if extra > balance {
    "This takes {extra} more minutes, and you now have {balance}."
  } else if extra > 0 {
    "This spends {extra} more minutes, and leaves {balance - extra}."
  } else if extra < 0 {
    "This returns {extra.abs()} minutes, and leaves {balance - extra}."
  } else {
    "This spends no more minutes, and leaves {balance}."
  }
}

// As in "30 minutes on Tuesdays or Fridays, between 3:00 PM and 6:00 PM".
pub fn request(asked: Request) -> Text {
  weekdays = asked.weekdays.map(it => "{weekday(it)}s").join(" or ")
  (start, finish) = (locale.time(asked.earliest_start), locale.time(asked.latest_finish))
  "{asked.minutes} minutes on {weekdays}, between {start} and {finish}"
}

pub fn lesson_title(listed: ListedLesson) -> Text {
  noun = if listed.lesson.kind is :makeup { "makeup" } else { "lesson" }
  "{listed.pupil}'s {noun} on {day(listed.lesson.date)}"
}

// How a lesson is labeled and colored, on every screen.
pub table Standing | label: Str {
  weekly           | "Weekly lesson"
  makeup           | "Makeup"
  released         | "Released"
  late             | "Released late"
  canceled         | "Canceled by the teacher"
}

pub fn standing(lesson: ShownLesson) -> Standing {
  if lesson.is_canceled { return :canceled }
  match lesson.status {
    :booked => if lesson.kind is :makeup { :makeup } else { :weekly }
    :released => :released
    :released_late => :late
  }
}
