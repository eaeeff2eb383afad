// Makes generated changes to both the real timetable and a plain one, and compares them after each.
// The plain one is written from NOTES.md, counts in days of March, and calls none of the real code.
import calls { CallError }
import server/private_rows { Private }
import ../share/consent { is_question }
import ../share/times { Span }
import ./diary { Adjustment }
import ./drop_consent { MayDrop }
import ./lesson { Kind, Lesson, march, quarters, Status }
import ./notice { Settings }
import ./pupils { WeeklyTime }
import ./state { Period, PeriodKind, Profile, State, Weekday }
import ./timetable

// ## What's generated

// With so few pupils, days and times, the steps often meet.
table Pupil | family: Str {
  ada       | "ames"
  alf       | "ames"
  ben       | "bell"
}

// None of these changes its clocks in March.
table Place | time_zone: Str     | hours_ahead: Int {
  greenwich | "UTC"              | 0
  auckland  | "Pacific/Auckland" | 13
  honolulu  | "Pacific/Honolulu" | -10
}

table Entry | kind: PeriodKind {
  recital   | :time_off
  half_term | :time_off
  spring    | :term
  extra     | :term
}

type Day = Int where 1 <= it <= 21
type Week = Int where 0 <= it < 3
type Quarter = Int where 0 <= it < 6  // of an hour, from 3:00
type Quarters = Int where 1 <= it <= 4
type DaysLater = Int where 0 <= it <= 3

data Days { first: Day, last: Day } where first <= last
data Slot { weekday: Weekday, start: Quarter, length: Quarters, first: Day?, last: Day? }
type Absence = released | released_late | canceled

type Change =
  | set_dates(Entry, Days?)
  | set_slot(Pupil, Slot?)
  | move_to_day(Pupil, Weekday)
  | move_in_day(Pupil, Quarter, Quarters, first: Day?)

// The box is under the last question that was asked. A button that removes something has none.
type Consent = box_clear | box_ticked | no_box

type Step =
  | change(Change, Consent)
  | miss(Pupil, Week, Absence)
  | undo(Pupil, Week)
  | fill_vacancies(Quarter)
  | spend_minutes(Pupil)
  | wait(DaysLater, until: Quarter)

// ## The plain version

// `underneath` is the absence that a canceled visit would have if that were undone.
data Visit {
  pupil: Pupil,
  kind: Kind = :weekly,
  day: Int,
  span: Span,
  absence: Absence? = none,
  underneath: Absence? = none,
}

fn Visit.is_canceled(self) -> Bool { @absence is some(:canceled) }

// Each quarter of an hour that it takes, as its day and its first minute.
fn Visit.times(self) -> List<(Int, Int)> {
  List.filled_by(length(self) / 15, i => (@day, @span.start + i * 15))
}

data Loss { pupil: Pupil, day: Int, minutes: Int }

data Model {
  dates: Map<Entry, Days?> = Map(),
  slots: Map<Pupil, Slot?> = Map(),
  visits: List<Visit> = [],
  written_off: Map<Text, Int> = Map(),
  now: (Int, Int) = (0, 0),  // the day, and the minute
  asked_about: List<Loss> = [],
  closed: Set<(Int, Int)> = Set(),  // each quarter that has been canceled, and not reopened
}

fn Model.close_canceled_times(edit self) {
  for time in @visits.filter(it => it.is_canceled()).flat_map(it => it.times()) {
    @closed.add(time)
  }
}

fn Model.slot(self, pupil: Pupil) -> Slot? { @slots.get(pupil) else none }

fn Model.has_started(self, visit: Visit) -> Bool { (visit.day, Int(visit.span.start)) <= @now }

fn Model.is_in(self, kind: PeriodKind, day: Int) -> Bool {
  @dates.any(
    (entry, days) => entry.kind == kind and days is some(it) and it.first <= day <= it.last
  )
}

fn Model.is_working(self, day: Int) -> Bool { @is_in(:term, day) and not @is_in(:time_off, day) }

fn Model.may_come(self, slot: Slot, day: Int) -> Bool {
  @is_working(day) and (slot.first else 1) <= day <= (slot.last else 21)
}

fn Model.weekly_visit(self, pupil: Pupil, week: Int) -> Visit? {
  @visits.first_where(it => it.pupil == pupil and it.kind is :weekly and (it.day - 1) / 7 == week)
}

// The lesson that the pupil should have in that week, now that the timetable has changed.
fn Model.due(self, pupil: Pupil, week: Int) -> Visit? {
  current = @weekly_visit(pupil, week)
  if current is some(given) and @has_started(given) { return given }
  slot = try @slot(pupil)
  day = 1 + 7 * week + Int(slot.weekday)
  fresh = Visit { pupil, day, span: quarters(slot.start, slot.length) }
  visit = if @has_started(fresh) {
    try current
  } else if current is some(same_day) and same_day.day == day {
    Visit { ..same_day, span: fresh.span }
  } else {
    fresh
  }

  if not @may_come(slot, visit.day) { return none }
  if visit == current or visit.is_canceled() or not visit.times().any(it => @closed.has(it)) {
    return visit
  }

  Visit { ..visit, absence: :canceled, underneath: visit.absence }
}

fn Model.balance(self, family: Str) -> Int {
  theirs = @visits.filter(it => it.pupil.family == family)
  earned = theirs.filter(it => it.absence is some(:released | :canceled))
  spent = theirs.filter(it => it.kind is :makeup)
  earned.sum(length) - spent.sum(length) - (@written_off.get(family) else 0)
}

fn length(visit: Visit) -> Int { visit.span.end - visit.span.start }

fn Model.keeps_the_rules(self) -> Bool {
  for visit in @visits.filter(it => it.absence is none) {
    for minute in visit.span.start..visit.span.end by 15 {
      then = @visits.filter(it => it.day == visit.day and it.span.start <= minute < it.span.end)
      if then.count(it => it.absence is none) > 1 { return false }
      is_vacant = then.any(it => {
        it.absence is some(:released | :released_late) and it.pupil.family != visit.pupil.family
      })

      if visit.kind is :makeup and not is_vacant { return false }
    }
  }

  Pupil.all.all(pupil => @balance(pupil.family) >= 0)
}

type Answer = saved | asks_first(List<Loss>) | refused

fn Model.refill(edit self, consent: Consent) -> Answer {
  var visits = @visits.filter(it => it.kind is :makeup), losses = List<Loss>()
  for pupil in Pupil.all {
    for week in 0..3 {
      due = @due(pupil, week)
      if @weekly_visit(pupil, week) is some(was)
          and was.absence is not none
          and due?.day != was.day {
        minutes = if was.absence is some(:released_late) { 0 } else { length(was) }
        losses.push(Loss { pupil, day: was.day, minutes })
      }

      if due is some(visit) { visits.push(visit) }
    }
  }

  @visits = visits
  if not @keeps_the_rules() { return :refused }
  if visits.any(it => it.kind is :makeup and not @has_started(it) and not @is_working(it.day)) {
    return :refused
  }

  is_agreed = consent is :no_box or (consent is :box_ticked and losses == @asked_about)
  if losses.is_empty() or is_agreed { :saved } else { :asks_first(losses) }
}

// Whether the slot has the pupil come at that minute of that day, in any term that might be added.
fn Model.is_expected(self, slot: Slot, day: Int, minute: Int) -> Bool {
  span = quarters(slot.start, slot.length)
  (day - 1).floor_mod(7) == Int(slot.weekday)
    and (slot.first else day) <= day <= (slot.last else day)
    and span.start <= minute < span.end
    and (day, Int(span.start)) > @now
}

// A slot is only taken if two pupils would one day come at once.
fn Model.has_room(self, pupil: Pupil, slot: Slot) -> Bool {
  for neighbor in Pupil.all.filter(it => it != pupil) {
    other = @slot(neighbor) else continue
    for day in @now.0..=@now.0 + 28 {
      for minute in 900..1050 by 15 {
        if @is_expected(slot, day, minute) and @is_expected(other, day, minute) { return false }
      }
    }
  }

  (slot.first else 1) <= (slot.last else 21)
}

// ## Both together

data Both { db: State, model: Model, place: Place, question: CallError? = none }

fn as_lesson(visit: Visit) -> Lesson {
  said = if visit.is_canceled() { visit.underneath } else { visit.absence }
  status: Status = match said {
    some(:released) => :released
    some(:released_late) => :released_late
    some(:canceled) | none => :booked
  }

  Lesson {
    family_id: visit.pupil.family,
    pupil_id: visit.pupil.name,
    kind: visit.kind,
    date: march(visit.day),
    span: visit.span,
    status,
    is_canceled: visit.is_canceled(),
  }
}

// A term of three weeks, in which everyone has half an hour on Wednesdays.
fn spring(place: Place) -> Both {
  db = State { saved_settings: Settings { time_zone: place.time_zone } }
  var both = Both { db, model: Model {}, place }
  both.take_step(:change(:set_dates(:spring, Days { first: 1, last: 21 }), :box_clear))
  for pupil in Pupil.all {
    both.db.pupils.put(pupil.name, Private(pupil.family, Profile { name: "Pupil" }))
    slot = Slot { weekday: :wednesday, start: 2 * Int(pupil), length: 2, first: none, last: none }
    both.take_step(:change(:set_slot(pupil, slot), :box_clear))
  }

  both
}

fn Both.take_step(edit self, step: Step) {
  match step {
    :change(change, consent) => {
      var tried = copy self  // The server undoes a change that fails.
      if not tried.enter(change) { return }
      match tried.refill(consent) {
        :saved => self = tried
        :asks_first(losses) => {
          @model.asked_about = losses
          @question = tried.question
        }
        :refused => {}
      }
    }
    :miss(pupil, week, absence) => @miss(pupil, week, absence)
    :undo(pupil, week) => @undo(pupil, week)
    :fill_vacancies(start) => @fill_vacancies(quarters(start, 1))
    :spend_minutes(pupil) => @write_off(pupil.family)
    :wait(days, until) => {
      later = (@model.now.0 + days, Int(quarters(until, 1).start))
      if later > @model.now { @model.now = later }
    }
  }
}

// Returns false if the form would be refused.
fn Both.enter(edit self, change: Change) -> Bool {
  match change {
    :set_dates(entry, days) => {
      @model.dates[entry] = days
      @db.periods.remove(entry.name)
      Days { first, last } = days else return true
      period = Period { kind: entry.kind, name: "Dates", first: march(first), last: march(last) }
      @db.periods.put(entry.name, period)
      true
    }
    :set_slot(pupil, slot) => @set_slot(pupil, slot)
    :move_to_day(pupil, weekday) => {
      moved = @model.slot(pupil).map(it => Slot { ..it, weekday })
      @set_slot(pupil, moved)
    }
    :move_in_day(pupil, start, length, first) => {
      moved = @model.slot(pupil).map(it => Slot { ..it, start, length, first })
      @set_slot(pupil, moved)
    }
  }
}

fn Both.set_slot(edit self, pupil: Pupil, wanted: Slot?) -> Bool {
  @model.slots[pupil] = wanted
  slot = wanted else {
    @db.weekly_lessons.remove(pupil.name)
    return true
  }

  time = WeeklyTime {
    weekday: slot.weekday,
    start: times.on_the_clock(quarters(slot.start, 1).start),
    minutes: slot.length * 15,
    first: slot.first.map(day => march(day)),
    last: slot.last.map(day => march(day)),
  }

  var is_saved = true
  pupils.save_weekly(edit @db, pupil.name, pupil.name, time, @now()) catch _ { is_saved = false }
  expect is_saved == @model.has_room(pupil, slot)
  is_saved
}

fn Both.now(self) -> Moment {
  (day, minute) = @model.now
  march(1).start_of_day() + 24h * (day - 1) + 1m * minute - 1h * @place.hours_ahead
}

fn Both.refill(edit self, consent: Consent) -> Answer {
  may_drop: MayDrop = match consent {
    :box_clear => :as_ticked(none)
    :box_ticked => :as_ticked(@question?.code)
    :no_box => :anything
  }

  var refusal: CallError? = none
  timetable.fill(edit @db, @now(), may_drop) catch e { refusal = e }
  expected = @model.refill(consent)
  match expected {
    :saved => expect refusal is none
    :refused => expect refusal is some(it) and not is_question(it)
    :asks_first(losses) => {
      expect refusal is some(it)
        and is_question(it)
        and it.message.starts_with("This would remove {losses.size} released")
        and it.message.ends_with("earned {losses.sum(loss => loss.minutes)} minutes.")
      @question = refusal
    }
  }

  expected
}

fn Both.miss(edit self, pupil: Pupil, week: Int, absence: Absence) {
  visit = @model.weekly_visit(pupil, week) else return
  if visit.absence is not none { return }
  missed = Visit { ..visit, absence }
  @model.visits = @model.visits.map(it => if it == visit { missed } else { it })
  @db.diary.set(timetable.lesson_id(pupil.name, march(visit.day)), as_lesson(missed))
}

fn Both.undo(edit self, pupil: Pupil, week: Int) {
  visit = @model.weekly_visit(pupil, week) else return
  if not visit.is_canceled() { return }
  restored = Visit { ..visit, absence: visit.underneath, underneath: none }
  var model = copy @model
  model.visits = model.visits.map(it => if it == visit { restored } else { it })
  for time in visit.times() { model.closed.swap_remove(time) }

  var is_saved = true
  id = timetable.lesson_id(pupil.name, march(visit.day))
  @db.diary.set(id, as_lesson(restored)) catch _ { is_saved = false }
  expect is_saved == model.keeps_the_rules()
  if is_saved { @model = model }
}

// Books a makeup at this time on every day on which the rules allow one.
fn Both.fill_vacancies(edit self, span: Span) {
  for vacancy in @model.visits.filter(it => it.absence is not none) {
    pupil: Pupil = if vacancy.pupil is :ben { :ada } else { :ben }
    makeup = Visit { pupil, kind: :makeup, day: vacancy.day, span }
    @model.visits.push(makeup)
    var is_booked = true
    @db.diary.add(
      "makeup {@model.visits.count(it => it.kind is :makeup)}",
      as_lesson(makeup),
    ) catch _ {
      is_booked = false
    }

    expect is_booked == @model.keeps_the_rules()
    if not is_booked { _ = @model.visits.pop() }
  }
}

fn Both.write_off(edit self, family_id: Str) {
  minutes = @model.balance(family_id)
  @model.written_off.get_or_insert(family_id, 0) += minutes
  id = "{@db.diary.adjustments.size()}"
  @db.diary.adjust(id, Adjustment { family_id, date: march(1), minutes: -minutes })
}

fn in_order(lessons: [Lesson]) -> List<Lesson> {
  lessons.sorted_by(it => (it.date, it.span.start, it.pupil_id[..], Int(it.kind)))
}

fn compare(place: Place, steps: [Step]) {
  var both = spring(place)
  for step in steps {
    both.take_step(step)
    both.model.close_canceled_times()
    expect in_order(both.db.diary.lessons.all().values())
      == in_order(both.model.visits.map(as_lesson))
    for pupil in Pupil.all {
      expect both.db.diary.balance(pupil.family).minutes() == both.model.balance(pupil.family)
    }

    for day in 1..=21 {
      for span in List.filled_by(9, start => quarters(start, 1)) {
        expect both.db.diary.has_closed_time(march(day), span)
          == both.model.closed.has((day, span.start))
      }
    }
  }
}

test "the diary is filled as a plain timetable would fill it" (place: Place, steps: List<Step>) {
  compare(place, steps)
}

// Steps alone seldom pile up so much for a change to disturb.
test "the two agree in a term that's under way, whose releases are spent" (
  place: Place,
  away: List<(Pupil, Week)>,
  makeups_at: Quarter?,
  days: DaysLater,
  changes: List<Change>,
) {
  var steps = away.map(((pupil, week)) => Step.miss(pupil, week, :released))
  if makeups_at is some(start) { steps.push(:fill_vacancies(start)) }
  steps += [:spend_minutes(:ada), :spend_minutes(:ben), :wait(days, until: 0)]
  compare(place, steps + changes.map(change => Step.change(change, :no_box)))
}

test "the two agree on what's closed, as canceled lessons are moved, removed and undone" (
  away: List<(Pupil, Week, Absence)>,
  moves: List<(Pupil, Quarter, Quarters, Week?)>,
  later: List<Step>,
) {
  var steps = away.map(((pupil, week, absence)) => Step.miss(pupil, week, absence))
  for (pupil, start, length, undone) in moves {
    steps.push(:change(:move_in_day(pupil, start, length, first: none), :no_box))
    if undone is some(week) { steps.push(:undo(pupil, week)) }
  }

  compare(:greenwich, steps + later)
}

test "a tick covers just what was asked about, whatever happens before it's sent" (
  away: List<(Pupil, Week, Absence)>,
  first: Change,
  meanwhile: List<Step>,
  second: Change?,
) {
  absences = away.map(((pupil, week, absence)) => Step.miss(pupil, week, absence))
  asking: List<Step> = [:change(first, :box_clear)]
  ticking = Step.change(second else first, :box_ticked)
  compare(:greenwich, absences + asking + meanwhile + [ticking, ticking])
}
