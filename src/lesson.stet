// One lesson on one date, and what it means for the teacher's time and the family's minutes.
import time { Date }
import zone
import ../share/times { Span }

pub type Kind = weekly | makeup

// What the family has said. A lesson that's released late frees its time, but earns nothing.
pub type Status = booked | released | released_late

pub data Lesson {
  family_id: Text,
  pupil_id: Text,
  kind: Kind,
  date: Date,
  span: Span,
  status: Status = :booked,

  // By the teacher. It's apart from `status`, so that undoing it brings back what the family said.
  is_canceled: Bool = false,

  // This is none for a weekly lesson that nobody has touched.
  changed_at: Moment? = none,

  // By a parent, after its deadline, when that was still allowed. Such a makeup is never in time.
  was_changed_late: Bool = false,
}

// A lesson as it once was, which may have changed or gone since.
pub data Snapshot { id: Text, lesson: Lesson }

pub fn Lesson.is_taught(self) -> Bool { @status is :booked and not @is_canceled }

// Whether its time is offered for makeups. A canceled lesson's isn't, since the teacher is away.
pub fn Lesson.is_vacancy(self) -> Bool {
  @kind is :weekly and @status is not :booked and not @is_canceled
}

pub fn Lesson.is_booked_makeup(self) -> Bool { @kind is :makeup and @is_taught() }

// Lists leave these out, since it's as if they had never been booked.
pub fn Lesson.is_makeup_given_back(self) -> Bool { @kind is :makeup and @status is :released }

// By canceling it, the teacher has said that she won't be there, even where a vacancy lies under
// it.
pub fn Lesson.closes_its_time(self) -> Bool { @is_canceled and not @is_makeup_given_back() }

// What it adds to its family's balance, in minutes.
pub fn Lesson.credit(self) -> Int {
  spec minutes = @span.end - @span.start
  spec is_given_back = @is_canceled or @status is :released
  claim if @kind is :weekly {
    result == if is_given_back { minutes } else { 0 }
  }

  claim if @kind is :makeup {
    result == if is_given_back { 0 } else { -minutes }
  }

  credit_per_minute(@kind, @status, @is_canceled) * @span.minutes()
}

table credit_per_minute(kind: Kind, status: Status, is_canceled: Bool) -> Int {
  :weekly | _         | true  => 1
  :weekly | :released | false => 1
  :weekly | _         | false => 0
  :makeup | _         | true  => 0
  :makeup | :released | false => 0
  :makeup | _         | false => -1
}

// Whether this lesson has left that minute of its day free for that family.
pub fn Lesson.offers(self, minute: Int, family_id: Str) -> Bool {
  @is_vacancy() and @span.has(minute) and @family_id != family_id
}

// For messages, as in "Tue, Mar 9 at 3:00 PM".
pub fn Lesson.when(self) -> Text { "{day_in_words(@date)} at {times.in_words(@span.start)}" }

pub fn day_in_words(date: Date) -> Text { zone.format("%a, %b %-d", date.start_of_day()) }
