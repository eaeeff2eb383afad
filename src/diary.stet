// Every lesson, each family's minutes and the time that's closed. Only this module can change them,
// and each change to a lesson goes through `Diary.set`, whether it's a release, a booking or a new
// timetable.
part diary_proofs

import time { Date }
import server/store
import ../share/times { Span }
import ./lesson { Lesson }

pub type Diary {
  pub readonly lessons: store.Table<Text, Lesson, store.InMemory, LessonIndexes> = store.Table(),
  // by family and id
  pub readonly adjustments: store.Table<(Text, Text), Adjustment> = store.Table(),
  pub readonly balances: store.Table<Text, Balance> = store.Table(),  // by family id

  // The times that canceled lessons had before they were moved or removed. That's only part of
  // what's closed, so ask `closed_times`.
  pub readonly saved_closed_times: store.Table<Date, Closed> = store.Table(),
}

pub Diary is store.Tables { saved_closed_times as "left_closed" }

pub data Adjustment { family_id: Text, date: Date, minutes: Int }

pub data Closed { spans: List<Span> }

// Each part is the sum of one table's rows.
pub data Balance { from_lessons: Int = 0, adjusted: Int = 0 }

pub data LessonIndexes {
  date: store.Index<Date>,
  family: store.Index<Text>,
  changed: store.Index<Moment>,
  closing: store.Index<Date>,  // Each change may ask what's closed on every day to come.
}

pub LessonIndexes is store.Indexes<Text, Lesson> {
  fn add_keys(edit self, _id: Text, lesson: Lesson) {
    @date.add(lesson.date)
    @family.add(lesson.family_id)
    if lesson.changed_at is some(at) { @changed.add(at) }
    if lesson.closes_its_time() { @closing.add(lesson.date) }
  }
}

// What stands in the way of a change. Each caller words it, since a parent mustn't be told whose
// lesson is in the way.
pub type Obstacle = clashes_with(Lesson) | not_vacant | time_used_by(Lesson) | too_few_minutes

pub fn Diary.new() -> Diary { Diary {} }

pub fn Balance.minutes(self) -> Int { @from_lessons + @adjusted }

pub fn Diary.balance(self, family_id: Str) -> Balance { @balances.get(family_id) else Balance {} }

pub fn Diary.day(self, date: Date) -> List<Lesson> {
  @lessons.all_with_key(it => it.date, date).values()
}

// A time is closed if a canceled lesson has it, or had it before it was moved or removed.
pub fn Diary.closed_times(self, date: Date) -> List<Span> {
  claim every start: Int {
    every end: Int {
      @is_closed(date, start, end) == any span in result { span.start < end and start < span.end }
    }
  }

  var closed = @saved_closed_on(date)
  for row in @lessons.all_with_key(it => it.closing, date) {
    invariant every span in closed {
      @saved_closed_on(date).has(span) or any id: Text { @closed_by(id, date) == span }
    }

    invariant every span in @saved_closed_on(date) { closed.has(span) }
    invariant every id: Text {
      if @closed_by(id, date) is some(span) { _rest.rows_left().has(id) or closed.has(span) }
    }

    closed.push(row.value().span)
  }

  closed
}

pub fn Diary.has_closed_time(self, date: Date, span: Span) -> Bool {
  claim result == @is_closed(date, span.start, span.end)

  @closed_times(date).any(it => it.overlaps(span))
}

pub fn Diary.saved_closed_on(self, date: Date) -> List<Span> {
  @saved_closed_times.get(date)?.spans else []
}

// A lesson that's still canceled keeps its own time closed.
pub fn Diary.reopen(edit self, date: Date, span: Span) {
  claim identical(self, Diary { ..old self, saved_closed_times: @saved_closed_times })
  claim every day: Date {
    every minute: Int {
      @is_saved_as_closed(day, minute, minute + 1)
        == ((old self).is_saved_as_closed(day, minute, minute + 1)
          and not (day == date and span.has(minute)))
    }
  }

  left = times.without(@saved_closed_on(date), span)
  if left.is_empty() {
    @saved_closed_times.remove(date)
  } else {
    @saved_closed_times.put(date, Closed { spans: left })
  }
}

pub fn Diary.reopen_all(edit self) { @saved_closed_times.clear() }

// Adds or replaces the lesson with this id, or removes it if `wanted` is none.
pub fn Diary.set(edit self, id: Str, wanted: Lesson?) fails Obstacle {
  claim succeeds == ((old self).obstacle(id, wanted) is none)
  claim if fails { identical(self, old self) } else { @lessons.row(id) == wanted }
  claim @overdraws_nobody(old self)
  claim @follows_lessons(old self)
  claim if (old self).is_sound() { @is_sound() }

  // Closed time stays closed, whatever becomes of its lesson, until that's undone.
  claim every date: Date {
    every minute: Int {
      if (old self).is_closed(date, minute, minute + 1) {
        @is_closed(date, minute, minute + 1)
          or is_undone((old self).lessons.row(id), wanted, date, minute)
      }
    }
  }

  // No other time is saved as closed, and after an Undo none of its lesson's is.
  claim every date: Date {
    every minute: Int {
      if succeeds and @is_saved_as_closed(date, minute, minute + 1) {
        (old self).is_closed(date, minute, minute + 1)
          and not is_undone((old self).lessons.row(id), wanted, date, minute)
      }
    }
  }

  if @obstacle(id, wanted) is some(obstacle) { fail obstacle }
  if @lessons.get(id) is some(saved) {
    @add_credit(saved.family_id, -saved.credit())
    if saved.closes_its_time() { @close_unless_undone(saved, wanted) }
  }

  if wanted is some(lesson) {
    @add_credit(lesson.family_id, lesson.credit())
    @lessons.put(id, lesson)
  } else {
    @lessons.remove(id)
  }

  proof stays_sound(old self, self, id)
}

fn Diary.close_unless_undone(edit self, canceled: Lesson, wanted: Lesson?) {
  Lesson { date, span, .. } = canceled
  @reopen(date, span)  // so that no minute is listed twice
  is_undo = wanted is some(it) and not it.is_canceled and it.date == date and it.span == span
  if not is_undo {
    @saved_closed_times.put(date, Closed { spans: @saved_closed_on(date) + [span] })
  }
}

pub fn Diary.add(edit self, new_id: Str, lesson: Lesson) fails Obstacle {
  // The other rules would all hold if every makeup were refused.
  claim if lesson.is_booked_makeup() {
    succeeds
      == ((old self).is_all_open(lesson.family_id, lesson.date, lesson.span.start, lesson.span.end)
        and (old self).balance(lesson.family_id).minutes() >= lesson.span.end - lesson.span.start)
  }

  if @lessons.has(new_id) { panic("a new id is already in use") }
  proof fits_minute_by_minute(self, new_id, lesson)
  @set(new_id, lesson)
}

pub fn Diary.adjust(edit self, new_id: Str, adjustment: Adjustment) fails Obstacle {
  claim if (old self).is_sound() { @is_sound() }

  @add_adjusted(adjustment.family_id, adjustment.minutes)
  @adjustments.insert((adjustment.family_id, new_id), adjustment)
}

// Removes whatever spends minutes before whatever earns them, so that each step keeps the rules.
pub fn Diary.erase(edit self) fails Obstacle {
  claim if (old self).is_sound() { @is_sound() }

  for (id, lesson) in @lessons.all().to_list() {
    if lesson.kind is :makeup { @set(id, none) }
  }

  for (key, _) in @adjustments.all().to_list().sorted_by(row => row.1.minutes) {
    @remove_adjustment(key)
  }

  for id in @lessons.all().keys() { @set(id, none) }
  @reopen_all()
}

fn Diary.remove_adjustment(edit self, key: (Text, Text)) fails Obstacle {
  claim if (old self).is_sound() { @is_sound() }

  adjustment = @adjustments.get(key) else return
  @add_adjusted(adjustment.family_id, -adjustment.minutes)
  @adjustments.remove(key)
}

fn Diary.add_adjusted(edit self, family_id: Str, minutes: Int) fails Obstacle {
  var balance = @balance(family_id)
  balance.adjusted += minutes
  if balance.minutes() < 0 { fail Obstacle.too_few_minutes }
  @balances.put(family_id, balance)
}

fn Diary.add_credit(edit self, family_id: Str, minutes: Int) {
  var balance = @balance(family_id)
  balance.from_lessons += minutes
  @balances.put(family_id, balance)
}

// Why `set` would refuse. Queries ask this too, so the page offers just what the server allows.
pub fn Diary.obstacle(self, id: Str, wanted: Lesson?) -> Obstacle? {
  claim (result is none) == (@has_time_for(id, wanted) and @has_minutes_for(id, wanted))

  saved = @lessons.get(id)
  if @stranded_makeup(id, wanted) is some(makeup) { return :time_used_by(makeup) }
  if wanted is some(lesson) and lesson.is_taught() {
    if @taught_during(id, lesson) is some(other) { return :clashes_with(other) }
    if lesson.kind is :makeup and not @is_vacant_for(id, lesson) { return :not_vacant }
  }

  if not @can_afford(saved, wanted) { return :too_few_minutes }
  none
}

// Finds a makeup that would lose some of its time if the lesson with this id became `wanted`.
fn Diary.stranded_makeup(self, id: Str, wanted: Lesson?) -> Lesson? {
  claim (result is none) == @strands_nobody(id, wanted)

  vacancy = try @lessons.get(id)
  if not vacancy.is_vacancy() { return none }
  for row in @lessons.all_with_key(it => it.date, vacancy.date) {
    makeup = row.value()
    if makeup.is_booked_makeup() and @loses_time(makeup, id, vacancy, wanted) { return makeup }
  }

  none
}

fn Diary.loses_time(self, makeup: Lesson, id: Str, vacancy: Lesson, wanted: Lesson?) -> Bool {
  proved require @lessons.row(id) == vacancy and vacancy.date == makeup.date
  claim result != @keeps_its_time(makeup, id, wanted)

  for minute in makeup.span.start..makeup.span.end {
    if not vacancy.offers(minute, makeup.family_id) { continue }
    is_still_offered = wanted is some(lesson)
      and lesson.date == makeup.date
      and lesson.offers(minute, makeup.family_id)
    if not is_still_offered and @vacancy_at(makeup, minute, id) is none { return true }
  }

  false
}

// Finds another lesson that's taught at the same time as the one with this id.
fn Diary.taught_during(self, id: Str, lesson: Lesson) -> Lesson? {
  claim (result is none) == @is_free_during(lesson, id)

  for row in @lessons.all_with_key(it => it.date, lesson.date) {
    other = row.value()
    if row.key() != id and other.is_taught() and other.span.overlaps(lesson.span) { return other }
  }

  none
}

fn Diary.is_vacant_for(self, id: Str, makeup: Lesson) -> Bool {
  claim result == @has_room_for(makeup, id)

  for minute in makeup.span.start..makeup.span.end {
    if @vacancy_at(makeup, minute, id) is none { return false }
  }

  true
}

// The id of another lesson that has left this minute free for the makeup.
fn Diary.vacancy_at(self, makeup: Lesson, minute: Int, id: Str) -> Text? {
  claim if result is some(found) { found != id and @hosts(found, makeup, minute) }
  claim if result is none {
    every other: Text { other == id or not @hosts(other, makeup, minute) }
  }

  for row in @lessons.all_with_key(it => it.date, makeup.date) {
    if row.key() != id and row.value().offers(minute, makeup.family_id) { return row.key() }
  }

  none
}

fn Diary.can_afford(self, saved: Lesson?, wanted: Lesson?) -> Bool {
  (saved is not some(was) or @minutes_after(was.family_id, saved, wanted) >= 0)
    and (wanted is not some(now) or @minutes_after(now.family_id, saved, wanted) >= 0)
}

fn Diary.minutes_after(self, family_id: Str, saved: Lesson?, wanted: Lesson?) -> Int {
  @balance(family_id).minutes() - credit_to(family_id, saved) + credit_to(family_id, wanted)
}

fn credit_to(family_id: Str, lesson: Lesson?) -> Int {
  if lesson is some(theirs) and theirs.family_id == family_id { theirs.credit() } else { 0 }
}
