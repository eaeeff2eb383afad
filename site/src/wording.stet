// How the page writes dates, times and minutes.
import locale
import time { Date }
import ../../src/state { Weekday }

// As in "Tue, Mar 9".
pub fn day(date: Date) -> Text {
  "{locale.date(date, :short_weekday)}, {locale.date(date, :month_and_day)}"
}

pub fn days(first: Date, last: Date) -> Text {
  if first == last { "{day(last)}, {last.year}" } else { "{day(first)} – {day(last)}, {last.year}" }
}

pub fn weekday(which: Weekday) -> Text { locale.weekday_name(Int(which) + 1) }
