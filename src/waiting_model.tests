// Compares the waiting list with a plain one that's written from the ticket's words, among
// generated requests. The plain list tries every start on every date, one minute at a time.
import calls { Edit, Seen }
import server/backend { fake_user, Tx }
import server/private_rows { Private }
import server/saved_state { fake_tx }
import ../share/times { Span }
import ./diary { Adjustment }
import ./lesson { Lesson, march, quarters }
import ./lessons
import ./makeups
import ./notice { Settings }
import ./offering
import ./place
import ./roles { Role }
import ./state { Period, Profile, State, Weekday, WeeklyLesson }
import ./timetable
import ./waiting { Request }
import ./waiting_mail { queued_for }

// Times are in quarters of an hour from 3:00. A family's one parent has its id.
table Pupil | family: Str | weekday: Weekday | start: Int | length: Int {
  ada       | "ames"      | :monday          | 0          | 2
  ben       | "bell"      | :monday          | 2          | 3
  cleo      | "cole"      | :monday          | 5          | 3
  cal       | "cole"      | :tuesday         | 0          | 4
  dot       | "dunn"      | :tuesday         | 4          | 2
}

table Day      | of_march: Int | weekday: Weekday {
  today        | 1             | :monday
  tomorrow     | 2             | :tuesday
  next_monday  | 8             | :monday
  next_tuesday | 9             | :tuesday
}

table Pause | length: Duration {
  instant   | 1ms
  hour      | 1h
  morning   | 3h
  almost    | 12h - 1ms
  night     | 12h
}

type Quarter = Int where 0 <= it <= 7
type Quarters = Int where 1 <= it <= 3
type HoursEast = Int where -2 <= it <= 3

// The hours begin `early` minutes before `from`, and have `slack` quarters to spare.
data Asked { length: Quarters, only_on: Day?, from: Quarter, early: Quarter, slack: Quarter }

type Step =
  | ask(Pupil, Asked)
  | leave(Pupil)
  | accept(Pupil)
  | decline(Pupil)
  | book(Pupil, Day, Quarter, Quarters)
  | change(Pupil, Day, Quarter, Quarters)
  | release(Pupil, Day)
  | reclaim(Pupil, Day)
  | adjust(Pupil, Quarters, gives: Bool)
  | cancel(Pupil, Day)
  | add_break(Day)
  | move(HoursEast)
  // If the server is down, nothing happens until the next step.
  | pause(Pause, is_down: Bool)

fn Asked.hours(self) -> Span {
  Span { start: 900 + @from * 15 - @early, end: quarters(@from, @length + @slack).end }
}

fn Asked.request(self) -> Request {
  Request {
    minutes: @length * 15,
    weekdays: if @only_on is some(day) { [day.weekday] } else { [:monday, :tuesday] },
    earliest_start: times.on_the_clock(@hours().start),
    latest_finish: times.on_the_clock(@hours().end),
  }
}

// ## The plain list

data Held { day: Day, span: Span, made_at: Moment }

data Waiter {
  pupil: Pupil,
  asked: Asked,
  held: Held? = none,
  refused: List<Day> = [],
  lapses: Int = 0,
}

// `mails` has the family of each email that the latest change should send.
data World {
  db: State,
  now: Moment = march(1).start_of_day() + 9h,
  hours_east: Int = 0,
  breaks: List<Day> = [],
  line: List<Waiter> = [],
  mails: List<Text> = [],
  steps_taken: Int = 0,
}

fn World.start_of(self, day: Day, span: Span) -> Moment {
  march(day.of_march).start_of_day() + 1m * span.start - 1h * @hours_east
}

fn World.deadline(self, held: Held) -> Moment {
  min(held.made_at + 12h, @start_of(held.day, held.span) - 1h)
}

fn World.standing(self, waiter: Waiter) -> Held? {
  if waiter.held is some(held) and @now < @deadline(held) { held } else { none }
}

fn World.is_open(self, family: Str, day: Day, span: Span) -> Bool {
  lessons = @db.diary.day(march(day.of_march))
    .filter(it => it.kind is :weekly or it.status is not :released)
  for minute in span.start..span.end {
    then = lessons.filter(it => it.span.has(minute))
    if then.any(it => it.status is :booked or it.is_canceled) { return false }
    if not then.any(it => it.kind is :weekly and it.family_id != family) { return false }
  }

  others = @line.filter(it => it.pupil.family != family).filter_map(it => @standing(it))
  @now < @start_of(day, span)
    and not @breaks.has(day)
    and not others.any(it => it.day == day and it.span.overlaps(span))
}

fn World.could_book(self, family: Str, day: Day, span: Span) -> Bool {
  @db.diary.balance(family).minutes() >= span.minutes() and @is_open(family, day, span)
}

fn World.suits(self, waiter: Waiter, day: Day, span: Span) -> Bool {
  Waiter { pupil, asked, refused, .. } = waiter
  span.minutes() == asked.length * 15
    and (asked.only_on else day).weekday == day.weekday
    and asked.hours().start <= span.start
    and span.end <= asked.hours().end
    and not refused.has(day)
    and @could_book(pupil.family, day, span)
}

fn World.earliest(self, waiter: Waiter) -> Held? {
  for day in Day.all {
    for start in 840..1080 by 5 {
      span = Span { start, end: start + waiter.asked.length * 15 }
      if @start_of(day, span) - @now >= 3h and @suits(waiter, day, span) {
        return Held { day, span, made_at: @now }
      }
    }
  }

  none
}

// `before` has the time zone that each deadline came in.
fn World.serve(edit self, before: World) {
  for edit waiter in @line {
    held = copy (waiter.held else continue)
    if before.standing(waiter) is not none { continue }
    waiter = Waiter {
      ..waiter,
      held: none,
      refused: waiter.refused + [held.day],
      lapses: waiter.lapses + 1,
    }
  }

  @mails = @line.filter(it => it.lapses == 2).map(it => Text(it.pupil.family))
  @line.retain(it => it.lapses < 2)
  for i in 0..@line.size {
    if not (@standing(@line[i]) is some(held) and @suits(@line[i], held.day, held.span)) {
      @line[i].held = none
    }
  }

  for i in 0..@line.size {
    family = @line[i].pupil.family
    if @line.any(it => it.pupil.family == family and it.held is not none) { continue }
    @line[i].held = @earliest(@line[i])
    if @line[i].held is not none { @mails.push(family) }
  }
}

// ## The real one

// Everyone has 30 minutes, and has released every lesson but Cleo's.
fn new_world() -> World {
  var world = World { db: State {} }
  edit db = world.db
  db.periods.put("term", Period { kind: :term, name: "Term", first: march(1), last: march(9) })
  for pupil in Pupil.all {
    (family_id, profile) = (pupil.family, Private(pupil.family, Profile { name: pupil.name }))
    db.families.put(family_id, profile)
    db.parents.put(family_id, profile)
    db.pupils.put(pupil.name, profile)
    span = quarters(pupil.start, pupil.length)
    db.weekly_lessons.put(pupil.name, WeeklyLesson {
      family_id,
      pupil_id: pupil.name,
      weekday: pupil.weekday,
      span,
    })

    db.diary.adjust(pupil.name, Adjustment { family_id, date: march(1), minutes: 30 })
  }

  timetable.fill(edit db, march(1).start_of_day(), may_drop: :nothing)
  for (id, lesson) in db.diary.lessons.all().to_list() {
    if lesson.pupil_id != "cleo" {
      db.diary.set(id, Lesson { ..lesson, status: :released_late })
    }
  }

  world
}

// A lesson or a makeup that the pupil has on that day.
fn lesson_of(db: State, pupil: Pupil, day: Day) -> (Text, Lesson)? {
  theirs = db.diary.lessons.all().to_list().filter(row => row.1.pupil_id == pupil.name)
  theirs.first_where(row => row.1.date == march(day.of_march))
}

// The pupil's first makeup that's booked and still to come.
fn World.makeup_of(self, pupil: Pupil) -> (Text, Lesson)? {
  @db.diary.lessons.all().to_list().first_where(((_, it)) => {
    it.pupil_id == pupil.name and it.is_booked_makeup() and not @db.settings().has_started(it, @now)
  })
}

// Takes a step in both lists, and fails if the real one refuses it.
fn World.take_step(edit self, edit tx: Tx, step: Step) {
  user = fake_user(tx.user_id)
  match step {
    :ask(pupil, asked) => if @line.find_where(it => it.pupil == pupil) is some(i) {
      changing = Edit.of(@line[i].asked.request(), asked.request())
      _ = waiting.change(user, edit @db, pupil.name, changing)
      @line[i].asked = asked
    } else {
      waiting.join(user, edit @db, pupil.name, asked.request())
      @line.push(Waiter { pupil, asked })
    }
    :leave(pupil) => {
      waiting.leave(user, edit @db, pupil.name)
      @line.retain(it => it.pupil != pupil)
    }
    :accept(pupil) => {
      waiting.accept(user, edit @db, edit tx, saved_offer(@db, pupil) else return)
      @line.retain(it => it.pupil != pupil)
    }
    :decline(pupil) => {
      waiting.decline(user, edit @db, edit tx, saved_offer(@db, pupil) else return)
      edit waiter = @line[@line.find_where(it => it.pupil == pupil) else never]
      waiter.refused.push((waiter.held.take() else never).day)
    }
    :book(pupil, day, start, length) => {
      time = times.on_the_clock(quarters(start, length).start)
      makeups.book(user, edit @db, edit tx, pupil.name, march(day.of_march), time, length * 15)
      @line.retain(it => it.pupil != pupil)
    }
    :change(pupil, day, start, length) => {
      (id, makeup) = @makeup_of(pupil) else return
      seen = Seen.of(lessons.listed(@db, id, makeup, "", @now).lesson)
      time = times.on_the_clock(quarters(start, length).start)
      makeups.change(user, edit @db, edit tx, seen, march(day.of_march), time, length * 15)
    }
    :release(pupil, day) | :reclaim(pupil, day) => {
      (id, lesson) = lesson_of(@db, pupil, day) else return
      seen = Seen.of(lessons.listed(@db, id, lesson, "", @now).lesson)
      if step is :release(_, _) {
        lessons.release(user, edit @db, edit tx, seen, true)
      } else {
        lessons.reclaim(user, edit @db, edit tx, seen)
      }
    }
    :adjust(pupil, length, gives) => {
      minutes = length * if gives { 15 } else { -15 }
      @db.diary.adjust(tx.new_id(), Adjustment { family_id: pupil.family, date: march(1), minutes })
    }
    :cancel(pupil, day) => {
      (id, lesson) = lesson_of(@db, pupil, day) else return
      @db.diary.set(id, Lesson { ..lesson, is_canceled: true })
    }
    :add_break(day) => {
      date = march(day.of_march)
      @db.periods.put(day.name, Period { kind: :time_off, name: "Off", first: date, last: date })
      timetable.update(edit @db, edit tx, may_drop: :anything)
      @breaks.push(day)
    }
    :move(hours_east) => {
      // These zones' names have the opposite sign.
      time_zone = "Etc/GMT{if hours_east > 0 { "-" } else { "+" }}{hours_east.abs()}"
      @db.saved_settings = Settings { time_zone }
      timetable.update(edit @db, edit tx, may_drop: :anything)
      @hours_east = hours_east
    }
    :pause(_, _) => {}
  }
}

// What a stale screen would have, even after its deadline.
fn saved_offer(db: State, pupil: Pupil) -> Seen<waiting.ShownOffer>? {
  offer = try db.places.get(pupil.name)?.offer
  Seen.of(waiting.ShownOffer {
    id: offer.id,
    pupil_id: pupil.name,
    date: offer.date,
    span: offer.span,
  })
}

fn caller(step: Step, now: Moment) -> Tx {
  match step {
    :ask(pupil, _)
      | :leave(pupil)
      | :accept(pupil)
      | :decline(pupil)
      | :book(pupil, _, _, _)
      | :change(pupil, _, _, _)
      | :release(pupil, _)
      | :reclaim(pupil, _) => fake_tx(pupil.family, now)
    :pause(_, _) => fake_tx("", now)
    else => fake_tx("teacher", now, Role.teacher.rank())
  }
}

// Returns none if the step is refused.
fn World.after(self, step: Step) -> World? {
  var next = copy self, tx = caller(step, @now)

  // Fake changes at one instant would otherwise all get the same ids.
  for _ in 0..@steps_taken { _ = tx.new_id() }
  next.steps_taken += 1
  next.take_step(edit tx, step) catch _ { return none }
  diary = copy next.db.diary
  offering.settle(edit next.db, edit tx)
  saved_state.run_rules(@db, next.db, edit tx)
  expect tx.broken_rule is none
  expect next.db.diary.balances.all().to_list() == diary.balances.all().to_list()

  next.serve(self)
  for pupil in Pupil.all {
    expect queued_for(tx, pupil.family) == next.mails.count(it => it == pupil.family)
  }

  next
}

fn World.check(edit self, step: Step) {
  if step is :pause(pause, is_down) {
    @now += pause.length
    if is_down { return }
  }

  next = @after(step)
  match step {
    :book(pupil, day, start, length) => {
      expect (next is not none) == @could_book(pupil.family, day, quarters(start, length))
    }
    :change(pupil, day, start, length) => if @makeup_of(pupil) is some((id, makeup)) {
      var without = copy self
      without.db.diary.set(id, none)
      span = quarters(start, length)
      is_late = @now + 24h > @db.settings().start_of(makeup)
      expect (next is not none) == (without.could_book(pupil.family, day, span) and not is_late)
    }
    :accept(pupil) | :decline(pupil) => {
      waiter = @line.first_where(it => it.pupil == pupil and it.held is not none)
      expect (next is none) == (waiter is some(it) and @standing(it) is none)
    }
    :ask(_, _) | :pause(_, _) => expect next is not none
    // It's refused only if it would be with nobody waiting.
    :release(_, _)
        | :reclaim(_, _)
        | :adjust(_, _, _)
        | :cancel(_, _)
        | :add_break(_)
        | :move(_) => {
      var alone = copy self
      alone.line.clear()
      alone.db.places.clear()
      expect (next is none) == (alone.after(step) is none)
    }
    :leave(_) => {}
  }

  self = next else return
  @compare()
}

fn World.compare(self) {
  real = place.in_order(@db.places)
  expect real.map(row => copy row.0) == @line.map(it => Text(it.pupil.name))
  expect real.map(row => row.1.offer.map(it => (it.date, it.span, it.deadline)))
    == @line.map(waiter => waiter.held.map(it => (march(it.day.of_march), it.span, @deadline(it))))

  for family in ["ames", "cole"] {
    shown = makeups.offered(fake_user(family), @db, @now, family)
    for day in Day.all {
      for start in 0..8 {
        span = quarters(start, 1)
        expect shown.any(it => it.date == march(day.of_march) and it.span.contains(span))
          == @is_open(family, day, span)
      }
    }
  }
}

test "the waiting list agrees with a plain one" (first: List<(Pupil, Asked)>, steps: List<Step>) {
  set_time_limit(2m)
  var world = new_world()
  for (pupil, asked) in first { world.check(:ask(pupil, asked)) }
  for step in steps { world.check(step) }
}

test "the two lists agree as makeups are changed" (
  first: List<(Pupil, Asked)>,
  changes: List<(Pupil, Day, Quarter, Quarters)>,
) {
  set_time_limit(2m)
  var world = new_world()
  world.check(:book(:ada, :next_tuesday, 0, 2))
  world.check(:book(:ben, :next_tuesday, 3, 1))
  world.check(:book(:cleo, :today, 2, 1))
  world.check(:book(:dot, :next_monday, 1, 2))
  expect Pupil.all.count(it => world.makeup_of(it) is not none) == 4
  for (pupil, asked) in first { world.check(:ask(pupil, asked)) }
  for (pupil, day, start, length) in changes { world.check(:change(pupil, day, start, length)) }
}

test "a start that's exactly three hours off is offered, and a deadline is exact" {
  var world = new_world()
  anytime = Asked { length: 2, only_on: none, from: 0, early: 0, slack: 7 }
  is_late = each(false, true)
  world.check(:pause(:morning, is_down: false))
  if is_late { world.check(:pause(:instant, is_down: false)) }
  world.check(:ask(:dot, anytime))
  expect world.line[0].held?.span.start == if is_late { 905 } else { 900 }

  world.check(:decline(:dot))
  world.check(:pause(:almost, is_down: false))
  expect world.after(:accept(:dot)) is not none
  world.check(:pause(:instant, is_down: true))
  expect world.after(:accept(:dot)) is none
}
