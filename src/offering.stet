// Keeps the waiting list's offers in step with everything else. No route has to ask for that, since
// `settle` runs at the end of every change.
import time { Date }
import server/backend { Tx }
import server/jobs
import ../share/times { Span }
import ./lesson { Lesson }
import ./makeups
import ./notice { Settings }
import ./openings { is_bookable }
import ./place { Offer, Place }
import ./state { database, State }
import ./waiting_mail

const least_warning = 3h
const longest_hold = 12h
const last_call = 1h  // before the start

// `openings` are those that any family has released, and that aren't held.
data OpenDay { date: Date, vacancies: List<Lesson>, openings: List<Span> }

// Each saved offer is before its deadline, which is before its start. It's what was asked for, its
// family could book it and pay for it, and no other family's offer has any minute of it.
pub spec fn are_offers_good(db: State, now: Moment) -> Bool {
  every pupil_id: Text { is_good(db, db.places.row(pupil_id), now) }
}

spec fn is_good(db: State, row: Place?, now: Moment) -> Bool {
  if row is some(waiting) and waiting.offer is some(offer) {
    Offer { date, span, deadline, .. } = offer
    now < deadline < db.settings().moment_at(date, span.start)
      and waiting.wish.is_met_by(date, span)
      and is_bookable(db, waiting.family_id, date, span.start, span.end, now)
      and db.diary.balance(waiting.family_id).minutes() >= span.end - span.start
  } else {
    true
  }
}

spec fn has_none_overdue(db: State, now: Moment) -> Bool {
  every pupil_id: Text {
    db.places.row(pupil_id)?.offer is not some(offer) or now < offer.deadline
  }
}

// It can't fail, and touches nothing but the list. So an offer never costs a minute or stops a
// change.
pub fn settle(edit db: State, edit tx: Tx) {
  claim succeeds and identical(db, State { ..old db, places: db.places })
  claim are_offers_good(db, old tx.now)

  lapse_overdue(edit db, edit tx)
  review_offers(edit db, tx.now)
  make_offers(edit db, edit tx)
}

// Makes a change at each deadline, until the server stops.
pub fn watch_deadlines() {
  jobs.when_due(
    database,
    db => db.places.times(it => it.deadline),
    (db, tx, _) => lapse_overdue(edit db, edit tx),
  )
}

// They all go before any new offer is made, so that after an outage the first in line has the pick.
fn lapse_overdue(edit db: State, edit tx: Tx) {
  claim identical(db, State { ..old db, places: db.places }) and tx.now == old tx.now
  claim has_none_overdue(db, tx.now)

  for (pupil_id, saved) in db.places.all().to_list() {
    offer = saved.offer else continue
    if tx.now < offer.deadline { continue }
    if saved.has_lapsed {
      db.places.remove(pupil_id)
      waiting_mail.tell_family(db, edit tx, saved.family_id, pupil_id, :taken_off)
    } else {
      db.places.put(pupil_id, Place { ..saved.passing_up(offer), has_lapsed: true })
    }
  }
}

fn review_offers(edit db: State, now: Moment) {
  proved require has_none_overdue(db, now)
  claim identical(db, State { ..old db, places: db.places })
  claim are_offers_good(db, now)

  rows = db.places.all().to_list()
  for done, (pupil_id, saved) in rows {
    invariant identical(db, State { ..old db, places: db.places }) and has_none_overdue(db, now)
    invariant every row in rows[done..] { db.places.row(row.0) == row.1 }
    invariant every id: Text {
      is_good(db, db.places.row(id), now) or any row in rows[done..] { row.0 == id }
    }

    offer = saved.offer else continue
    kept = still_good(db, saved, offer, now)
    if kept != offer { db.places.put(pupil_id, Place { ..saved, offer: kept }) }
  }
}

// The deadline is worked out afresh, since a new time zone moves the start.
fn still_good(db: State, saved: Place, offer: Offer, now: Moment) -> Offer? {
  claim if result is some(kept) {
    kept.date == offer.date
      and kept.span == offer.span
      and is_good(db, Place { ..saved, offer: kept }, now)
  }

  Offer { date, span, made_at, .. } = offer
  deadline = deadline_for(db.settings(), date, span, made_at)
  if now >= deadline or not saved.wish.is_met_by(date, span) { return none }
  if not makeups.can_book(db, saved.family_id, date, span, now) { return none }
  Offer { ..offer, deadline }
}

fn deadline_for(settings: Settings, date: Date, span: Span, made_at: Moment) -> Moment {
  min(made_at + longest_hold, settings.moment_at(date, span.start) - last_call)
}

fn make_offers(edit db: State, edit tx: Tx) {
  proved require are_offers_good(db, tx.now)
  claim identical(db, State { ..old db, places: db.places })
  claim are_offers_good(db, old tx.now)

  in_line = place.in_order(db.places).filter(row => is_ready(db, row.1))
  if in_line.is_empty() { return }
  var days = open_days(db, tx.now)
  for (pupil_id, saved) in in_line {
    invariant are_offers_good(db, old tx.now)

    if not is_ready(db, saved) { continue }  // A brother or sister has just had an offer.
    (date, span) = first_fit(db, days, saved, tx.now) else continue
    deadline = deadline_for(db.settings(), date, span, tx.now)
    offer = Offer { id: tx.new_id(), date, span, made_at: tx.now, deadline }
    db.places.put(pupil_id, Place { ..saved, offer })
    waiting_mail.tell_family(db, edit tx, saved.family_id, pupil_id, :offer(offer.id))
    for edit day in days {
      if day.date == date { day = open_day(db, date, tx.now) }
    }
  }
}

fn is_ready(db: State, waiting: Place) -> Bool {
  db.places.count_by(it => it.family, waiting.family_id) == 0
    and db.diary.balance(waiting.family_id).minutes() >= waiting.wish.minutes
}

// These are found once for the whole list, since it's too slow to find each family's own.
fn open_days(db: State, now: Moment) -> List<OpenDay> {
  openings.dates_ahead(db, now).map(date => open_day(db, date, now))
}

fn open_day(db: State, date: Date, now: Moment) -> OpenDay {
  OpenDay {
    date,
    vacancies: db.diary.day(date).filter(lesson => lesson.is_vacancy()),
    openings: openings.not_held(db, date, now),
  }
}

// `days` only narrows the search, and `can_book` decides.
fn first_fit(db: State, days: [OpenDay], waiting: Place, now: Moment) -> (Date, Span)? {
  claim if result is some((date, span)) {
    waiting.wish.is_met_by(date, span)
      and not waiting.passed_up.has(date)
      and db.settings().moment_at(date, span.start) >= now + 3h
      and is_bookable(db, waiting.family_id, date, span.start, span.end, now)
      and db.diary.balance(waiting.family_id).minutes() >= span.end - span.start
  }

  Place { family_id, wish, passed_up, .. } = waiting
  for day in days {
    if not wish.is_for(day.date) or passed_up.has(day.date) { continue }
    for opening in day.openings {
      first = times.next_mark(max(opening.start, wish.hours.start))
      for start in first..=min(opening.end, wish.hours.end) - wish.minutes by times.step {
        span = Span { start, end: start + wish.minutes }
        if is_left_by_others(day.vacancies, family_id, span)
            and now + least_warning <= db.settings().moment_at(day.date, start)
            and makeups.can_book(db, family_id, day.date, span, now) {
          return (day.date, span)
        }
      }
    }
  }

  none
}

fn is_left_by_others(vacancies: [Lesson], family_id: Str, span: Span) -> Bool {
  var minute = span.start
  while minute < span.end {
    vacancy = vacancies.first_where(it => it.offers(minute, family_id)) else return false
    minute = vacancy.span.end
  }

  true
}
