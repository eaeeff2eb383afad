// The openings that a family is offered, and booking a makeup in one or changing it.
import calls { Seen }
import time { Date }
import server/backend { Now, Tx, User }
import ../share/times { Length, Minute, Span, StartTime }
import ./access
import ./away
import ./diary { Obstacle }
import ./lesson { Lesson }
import ./lessons { ShownLesson }
import ./openings { is_bookable, will_be_there }
import ./place { is_held_from }
import ./state { State }

// This says nothing of who left it. If `is_short_notice`, it's already too late to get the minutes
// back for a makeup at its start.
pub data Opening { date: Date, span: Span, is_short_notice: Bool }

// `is_bookable`, as it would be if the makeup with this id weren't there.
spec fn is_bookable_without(
  db: State,
  id: Str,
  family_id: Str,
  date: Date,
  start: Minute,
  end: Int,
  now: Moment,
) -> Bool {
  db.diary.is_all_open_without(id, family_id, date, start, end)
    and will_be_there(db, date, start, end, now)
    and not is_held_from(db.places, family_id, date, start, end, now)
}

export query offered(user: User, db: State, now: Now, family_id: Text) -> List<Opening> {
  claim if succeeds {
    every opening in result {
      is_bookable(db, family_id, opening.date, opening.span.start, opening.span.end, now)
    }
  }

  family = access.family(db, user, family_id)
  settings = db.settings()
  var found = List<Opening>()
  for date in openings.dates_ahead(db, now) {
    for span in openings.for_family(db, family.id, date, now) {
      prove is_bookable(db, family_id, date, span.start, span.end, now)
      is_short_notice = settings.is_short_notice(date, span.start, now)
      found.push(Opening { date, span, is_short_notice })
    }
  }

  found
}

// The openings that its family would be offered if this makeup weren't there.
export query alternatives(
  user: User,
  db: State,
  now: Now,
  seen: Seen<ShownLesson>,
) -> List<Opening> {
  saved = changeable(db, user, seen, now)
  var without = copy db

  // allow(lost-edit): the makeup is only taken out to see what would be open.
  without.diary.set(seen.value.id, none) catch _ { panic("nothing depends on a makeup") }
  offered(user, without, now, saved.family_id)
}

// Whether the family could book just that time, and pay for it.
pub fn can_book(db: State, family_id: Str, date: Date, span: Span, now: Moment) -> Bool {
  claim if result {
    is_bookable(db, family_id, date, span.start, span.end, now)
      and db.diary.balance(family_id).minutes() >= span.end - span.start
  }

  db.diary.balance(family_id).minutes() >= span.minutes()
    and now < db.settings().moment_at(date, span.start)
    and openings.for_family(db, family_id, date, now).any(opening => opening.contains(span))
}

export mutation book(
  user: User,
  edit db: State,
  edit tx: Tx,
  pupil_id: Text,
  date: Date,
  start: StartTime,
  minutes: Length,
) {
  spec first = start.hour * 60 + start.minute
  claim succeeds
    == ((old db).pupils.row(pupil_id) is some(pupil)
      and access.is_teacher_or_parent(old db, user, pupil.owner)
      and first + minutes <= times.minutes_a_day
      and is_bookable(old db, pupil.owner, date, first, first + minutes, old tx.now)
      and (old db).diary.balance(pupil.owner).minutes() >= minutes)

  // It saves the makeup that was asked for, and charges that family for just its length.
  claim if succeeds and (old db).pupils.row(pupil_id) is some(pupil) {
    db.diary.balance(pupil.owner).minutes()
        == (old db).diary.balance(pupil.owner).minutes() - minutes
      and any id: Text {
        (old db).diary.lessons.row(id) is none
          and db.diary.lessons.row(id) is some(booked)
          and booked.pupil_id == pupil_id
          and booked.date == date
          and booked.span.start == first
          and booked.span.end == first + minutes
      }
  }

  claim if succeeds { db.places.row(pupil_id) is none }

  family_id = access.family_id_of_pupil(db, user, pupil_id)
  span = checked_span(db, family_id, date, start, minutes, tx.now)
  makeup = Lesson { family_id, pupil_id, kind: :makeup, date, span, changed_at: tx.now }
  balance = db.diary.balance(family_id).minutes()
  db.diary.add(tx.new_id(), makeup) catch obstacle {
    fail calls.invalid(explain(obstacle, "{minutes} minutes", balance))
  }

  db.places.remove(pupil_id)
}

// The makeup is rewritten where it's saved, so there's no moment at which it has both times or
// neither.
export mutation change(
  user: User,
  edit db: State,
  edit tx: Tx,
  seen: Seen<ShownLesson>,
  date: Date,
  start: StartTime,
  minutes: Length,
) {
  spec id = seen.value.id
  spec first = start.hour * 60 + start.minute
  claim if (old db).diary.lessons.row(id) is some(was) {
    extra = minutes - (was.span.end - was.span.start)
    succeeds
        == (lessons.may_change(old db, user, old tx.now, seen.value, was)
          and was.kind is :makeup
          and was.status is :booked
          and first + minutes <= times.minutes_a_day
          and is_bookable_without(
            old db,
            id,
            was.family_id,
            date,
            first,
            first + minutes,
            old tx.now,
          )
          and (old db).diary.balance(was.family_id).minutes() >= extra
          and (access.is_teacher(user) or has_notice(old db, was, old tx.now)))
      and if succeeds { lessons.gain(old db, db, was.family_id) == -extra }
  }

  // The family never ends up with both times or with neither, and no other lesson is touched.
  claim if fails { identical(db, old db) }
  claim if succeeds {
    db.diary.lessons.differs_only_at((old db).diary.lessons, id)
      and (old db).diary.lessons.row(id) is some(was)
      and db.diary.lessons.row(id) is some(moved)
      and moved.is_booked_makeup()
      and moved.family_id == was.family_id
      and moved.pupil_id == was.pupil_id
      and moved.was_changed_late == was.was_changed_late
      and moved.date == date
      and moved.span.start == first
      and moved.span.end == first + minutes
  }

  // It isn't a booking, so it takes nobody off the waiting list, and it queues no mail.
  claim identical(db, State { ..old db, diary: db.diary }) and identical(tx, old tx)

  saved = changeable(db, user, seen, tx.now)
  span = checked_span(db, saved.family_id, date, start, minutes, tx.now)
  balance = db.diary.balance(saved.family_id).minutes()
  changed = Lesson { ..saved, date, span, changed_at: tx.now }
  proof diary.moves_minute_by_minute(db.diary, seen.value.id, changed)
  db.diary.set(seen.value.id, changed) catch obstacle {
    fail calls.invalid(explain(obstacle, "{minutes - saved.span.minutes()} more minutes", balance))
  }
}

spec fn has_notice(db: State, makeup: Lesson, now: Moment) -> Bool {
  not makeup.was_changed_late
    and now <= db.settings().start_of(makeup) - 1h * db.settings().notice_hours
}

// The usual message says to try again, which from the same form would never work.
const is_stale =
  "That makeup has changed since you saw it. Please start again from the list of lessons."

fn changeable(db: State, user: User, seen: Seen<ShownLesson>, now: Moment) -> Lesson {
  saved = lessons.still_to_come(db, user, seen, now, if_stale: is_stale)
  if not saved.is_booked_makeup() { fail calls.invalid("Only a booked makeup can be changed.") }

  // The notice doesn't bind the teacher, who may give all of a makeup back until it starts.
  if not access.is_teacher(user) and not db.settings().is_in_time(saved, now) {
    fail calls.invalid(
      "That makeup's deadline has passed, so you can't change it. Please ask the teacher."
    )
  }

  saved
}

// Refuses a time that has gone by, is held, or is when the teacher is away. The diary decides
// whether it's vacant.
fn checked_span(
  db: State,
  family_id: Str,
  date: Date,
  start: StartTime,
  minutes: Length,
  now: Moment,
) -> Span {
  span = Span.lasting(start, minutes) else fail calls.invalid("A lesson has to end by midnight.")
  if now >= db.settings().moment_at(date, span.start) {
    fail calls.invalid("That time has already passed.")
  }

  teacher_away = away.on(db, date)
  if teacher_away is :canceled_day {
    fail calls.invalid("The teacher has canceled the rest of that day.")
  }

  is_held = place.held_from(db.places, family_id, date, now).any(it => it.overlaps(span))
  if is_held or teacher_away.overlaps(span) { fail calls.invalid(not_open) }

  span
}

// A time that's taken gets the same answer as one that was never open, so that nobody can map the
// other families' lessons by trying.
const not_open = "That time isn't open any more. Please choose another."

fn explain(obstacle: Obstacle, cost: Str, balance: Int) -> Text {
  match obstacle {
    :too_few_minutes => "That takes {cost}, and the family has {balance}."
    :clashes_with(_) | :not_vacant | :time_used_by(_) => not_open
  }
}
