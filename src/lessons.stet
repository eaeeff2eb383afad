// A family's lessons, and releasing and reclaiming them.
import calls { CallError, Seen }
import time { Date }
import server/backend { Now, Tx, User }
import ../share/times { Span }
import ./access
import ./away { is_away }
import ./diary { Obstacle }
import ./lesson { Kind, Lesson, Status }
import ./state { State }

// A lesson as someone saw it. Their screen may be out of date, so the page passes this back in
// place of an id, and a mutation refuses if any of it has changed since.
pub data ShownLesson {
  key id: Text,
  kind: Kind,
  date: Date,
  span: Span,
  status: Status,
  is_canceled: Bool,
}

// What its family can do about a lesson.
pub type Choice = release | release_late | reclaim | cannot_reclaim(reason: Text) | nothing

pub data ListedLesson {
  lesson: ShownLesson,
  pupil: Text,
  credit: Int,
  deadline: Moment,
  choice: Choice,
}

// The lessons that haven't started, in order.
export query upcoming(user: User, db: State, now: Now, family_id: Text) -> List<ListedLesson> {
  family = access.family(db, user, family_id)
  settings = db.settings()
  today = settings.today(now)
  var found = List<ListedLesson>()
  for (id, saved) in family.lessons(db) {
    if saved.date < today or settings.has_started(saved, now) { continue }
    if saved.is_makeup_given_back() { continue }
    found.push(listed(db, id, saved, family.pupil_name(db, saved.pupil_id), now))
  }

  found.sorted_by(it => (it.lesson.date, it.lesson.span.start))
}

// The deadline may pass while a screen is open. So a late release is refused unless the person has
// been told that it earns nothing, which is what `accepts_nothing` says.
export mutation release(
  user: User,
  edit db: State,
  edit tx: Tx,
  seen: Seen<ShownLesson>,
  accepts_nothing: Bool,
) {
  // No balance is below zero, as State.invariants proves.
  claim if (old db).diary.lessons.row(seen.value.id) is some(was)
      and (old db).diary.balance(was.family_id).minutes() >= 0 {
    has_notice = not was.was_changed_late
      and old tx.now <= (old db).settings().start_of(was) - 1h * (old db).settings().notice_hours
    earned = if has_notice { was.span.end - was.span.start } else { 0 }
    succeeds
        == (may_change(old db, user, old tx.now, seen.value, was)
          and was.status is :booked
          and (has_notice or accepts_nothing))
      and if succeeds { gain(old db, db, was.family_id) == earned }
  }

  // Even a release that earns nothing frees the lesson's time.
  claim if succeeds and (old db).diary.lessons.row(seen.value.id) is some(was) {
    db.diary.lessons.row(seen.value.id) is some(released)
      and released.status is not :booked
      and released == Lesson { ..was, status: released.status, changed_at: old tx.now }
  }

  saved = still_to_come(db, user, seen, tx.now)
  if not saved.is_taught() { fail calls.invalid("That lesson has already been given up.") }

  is_in_time = db.settings().is_in_time(saved, tx.now)
  if not is_in_time and not accepts_nothing {
    fail calls.invalid(
      "It's now too late to get minutes for that lesson, so it hasn't been released."
    )
  }

  status: Status = if is_in_time { :released } else { :released_late }
  save(edit db, seen.value.id, Lesson { ..saved, status, changed_at: tx.now })
}

export mutation reclaim(user: User, edit db: State, edit tx: Tx, seen: Seen<ShownLesson>) {
  claim if (old db).diary.lessons.row(seen.value.id) is some(was) {
    cost = if was.status is :released { was.span.end - was.span.start } else { 0 }
    succeeds
        == (may_change(old db, user, old tx.now, seen.value, was)
          and was.status is not :booked
          and has_its_time(old db, was)
          and not is_away(old db, was.date, was.span.start, was.span.end)
          and (old db).diary.balance(was.family_id).minutes() >= cost)
      and if succeeds { gain(old db, db, was.family_id) == -cost }
  }

  claim if succeeds and (old db).diary.lessons.row(seen.value.id) is some(was) {
    db.diary.lessons.row(seen.value.id) == Lesson { ..was, status: :booked, changed_at: old tx.now }
  }

  saved = still_to_come(db, user, seen, tx.now)
  if saved.is_canceled { fail calls.invalid("The teacher has canceled that lesson.") }
  if saved.status is :booked { fail calls.invalid("That lesson hasn't been released.") }
  if away.on(db, saved.date).overlaps(saved.span) { fail refusal(teacher_is_away) }
  reclaimed = Lesson { ..saved, status: :booked, changed_at: tx.now }
  proof diary.fits_minute_by_minute(db.diary, seen.value.id, reclaimed)
  save(edit db, seen.value.id, reclaimed)
}

// Whether the lesson is theirs, is as they saw it, and has neither started nor been canceled.
pub spec fn may_change(
  db: State,
  user: User,
  now: Moment,
  seen: ShownLesson,
  saved: Lesson,
) -> Bool {
  Lesson { family_id, kind, date, span, status, is_canceled, .. } = saved
  access.is_teacher_or_parent(db, user, family_id)
    and seen == ShownLesson { id: seen.id, kind, date, span, status, is_canceled }
    and now < db.settings().moment_at(date, span.start)
    and not is_canceled
}

spec fn has_its_time(db: State, released: Lesson) -> Bool {
  Lesson { family_id, kind, date, span, .. } = released
  match kind {
    :weekly => every minute in span.start..span.end { not db.diary.is_teaching(date, minute) }
    :makeup => db.diary.is_all_open(family_id, date, span.start, span.end)
  }
}

pub spec fn gain(before: State, after: State, family_id: Str) -> Int {
  after.diary.balance(family_id).minutes() - before.diary.balance(family_id).minutes()
}

pub fn still_to_come(
  db: State,
  user: User,
  seen: Seen<ShownLesson>,
  now: Moment,
  if_stale: Str? = none,
) -> Lesson {
  saved = as_seen(db, user, seen, if_stale: if_stale)
  if db.settings().has_started(saved, now) {
    fail calls.invalid("That lesson has already started.")
  }

  saved
}

pub fn as_seen(db: State, user: User, seen: Seen<ShownLesson>, if_stale: Str? = none) -> Lesson {
  saved = access.own_lesson(db, user, seen.value.id)
  seen.check_unchanged(shown(seen.value.id, saved), message: if_stale)
  saved
}

pub fn save(edit db: State, id: Str, changed: Lesson) {
  db.diary.set(id, changed) catch obstacle { fail refusal(reason(obstacle)) }
}

const teacher_is_away = "The teacher is away then."

fn refusal(why: Str) -> CallError { calls.invalid("That lesson can't be brought back. {why}") }

// Nothing stands in the way of giving a lesson up, so these are all about getting it back.
fn reason(obstacle: Obstacle) -> Text {
  match obstacle {
    :time_used_by(_) | :clashes_with(_) | :not_vacant => "Its time has been taken."
    :too_few_minutes => "Its minutes have been spent."
  }
}

pub fn listed(db: State, id: Str, saved: Lesson, pupil: Str, now: Moment) -> ListedLesson {
  ListedLesson {
    lesson: shown(id, saved),
    pupil,
    credit: saved.credit(),
    deadline: db.settings().deadline(saved),
    choice: choice(db, id, saved, now),
  }
}

fn shown(id: Str, saved: Lesson) -> ShownLesson {
  Lesson { kind, date, span, status, is_canceled, .. } = saved
  ShownLesson { id, kind, date, span, status, is_canceled }
}

fn choice(db: State, id: Str, saved: Lesson, now: Moment) -> Choice {
  if saved.is_canceled or db.settings().has_started(saved, now) { return :nothing }
  if saved.status is :booked {
    return if db.settings().is_in_time(saved, now) { :release } else { :release_late }
  }

  if away.on(db, saved.date).overlaps(saved.span) { return :cannot_reclaim(teacher_is_away) }
  obstacle = db.diary.obstacle(id, Lesson { ..saved, status: :booked }) else return :reclaim
  :cannot_reclaim(reason(obstacle))
}
