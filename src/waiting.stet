// Joining the waiting list and answering its offers, and what a family and the teacher see of it.
import calls { Edit, Seen }
import time { Date, TimeOfDay }
import server/backend { Now, Staff, Tx, User }
import ../share/times { Length, minutes_a_day, Span }
import ./access
import ./makeups
import ./offering
import ./place { Offer, Place, Wish }
import ./state { Name, State, Weekday }

pub type ClockTime = TimeOfDay
  where it.second == 0 and it.ms == 0, "Enter a time in whole minutes, such as 3:30."

// A `latest_finish` of midnight is the end of the day.
pub data Request {
  minutes: Length,
  weekdays: List<Weekday>,
  earliest_start: ClockTime,
  latest_finish: ClockTime,
}

// `request` is none unless they're waiting.
pub data ListedPupil { key id: Text, name: Name, usual_minutes: Length, request: Request? }

// The page passes this back with an answer, which is refused unless this very offer still stands.
pub data ShownOffer { id: Text, pupil_id: Text, date: Date, span: Span }

pub data ListedOffer { offer: ShownOffer, pupil: Text, deadline: Moment, is_short_notice: Bool }

// This says nothing of who else is waiting, or of how many.
pub data FamilyWaiting { pupils: List<ListedPupil>, offer: ListedOffer? }

pub data ListedPlace {
  key pupil_id: Text,
  position: Int,
  pupil: Text,
  family_id: Text,
  family: Text,
  balance: Int,
  request: Request,
  offer: ListedOffer?,
}

export query of_family(user: User, db: State, now: Now, family_id: Text) -> FamilyWaiting {
  family = access.family(db, user, family_id)
  pupils = family.pupils(db)
  FamilyWaiting {
    offer: pupils.filter_map(pupil => listed_offer(db, pupil.id, pupil.name, now)).first(),
    pupils: pupils.map(pupil => ListedPupil {
      id: pupil.id,
      name: pupil.name,
      usual_minutes: usual_minutes(db, pupil.id, db.settings().today(now)),
      request: db.places.get(pupil.id).map(it => shown(it.wish)),
    }),
  }
}

fn listed_offer(db: State, pupil_id: Str, pupil: Str, now: Moment) -> ListedOffer? {
  offer = try db.places.get(pupil_id)?.standing_offer(now)
  ListedOffer {
    offer: shown_offer(pupil_id, offer),
    pupil,
    deadline: offer.deadline,
    is_short_notice: db.settings().is_short_notice(offer.date, offer.span.start, now),
  }
}

fn shown_offer(pupil_id: Str, offer: Offer) -> ShownOffer {
  ShownOffer { id: offer.id, pupil_id, date: offer.date, span: offer.span }
}

// The length of the weekly lesson that they have now, or else of their next, or an earlier one.
fn usual_minutes(db: State, pupil_id: Str, today: Date) -> Length {
  theirs = db.weekly_lessons.all_with_key(it => it.pupil, pupil_id).values()
  usual = theirs.min_by(it => ((it.last else today) < today, max(it.first else today, today)))
  usual?.span.minutes() else 30
}

export query list(teacher: Staff, db: State, now: Now) -> List<ListedPlace> {
  var listed = List<ListedPlace>()
  for (pupil_id, saved) in place.in_order(db.places) {
    family = access.any_family(db, teacher, saved.family_id)
    pupil = family.pupil_name(db, pupil_id)
    listed.push(ListedPlace {
      pupil_id,
      position: listed.size + 1,
      pupil,
      family_id: family.id,
      family: family.name,
      balance: db.diary.balance(family.id).minutes(),
      request: shown(saved.wish),
      offer: listed_offer(db, pupil_id, pupil, now),
    })
  }

  listed
}

export mutation join(user: User, edit db: State, pupil_id: Text, request: Request) {
  family_id = access.family_id_of_pupil(db, user, pupil_id)
  if db.places.has(pupil_id) {
    fail calls.invalid("That pupil is already on the waiting list.")
  }

  last_turn = db.places.all().map(row => row.value().turn).max() else 0
  db.places.insert(pupil_id, Place { family_id, turn: last_turn + 1, wish: checked(request) })
}

export mutation change(
  user: User,
  edit db: State,
  pupil_id: Text,
  changed: Edit<Request>,
) -> Request {
  saved = own_place(db, user, pupil_id)
  wish = checked(changed.over(shown(saved.wish)))
  db.places.put(pupil_id, Place { ..saved, wish })
  shown(wish)
}

export mutation leave(user: User, edit db: State, pupil_id: Text) {
  _ = own_place(db, user, pupil_id)
  db.places.remove(pupil_id)
}

export mutation accept(user: User, edit db: State, edit tx: Tx, seen: Seen<ShownOffer>) {
  // Any offer that the last change left can be booked until its deadline, by its family or the
  // teacher. Each place is its own family's, as State.invariants checks.
  claim every last_change: Moment {
    if offering.are_offers_good(old db, last_change)
        and last_change <= old tx.now
        and (old db).places.row(seen.value.pupil_id) is some(waiting)
        and (old db).pupils.row(seen.value.pupil_id)?.owner == waiting.family_id
        and waiting.offer is some(held) {
      succeeds
        == (access.is_teacher_or_parent(old db, user, waiting.family_id)
          and seen.value
            == ShownOffer { ..seen.value, id: held.id, date: held.date, span: held.span }
          and old tx.now < held.deadline)
    }
  }

  claim if succeeds {
    any id: Text {
      (old db).diary.lessons.row(id) is none
        and db.diary.lessons.row(id) is some(booked)
        and booked.pupil_id == seen.value.pupil_id
        and booked.date == seen.value.date
        and booked.span == seen.value.span
    }
  }

  (_, offer) = still_standing(db, user, seen.value, tx.now)
  (start, minutes) = (times.on_the_clock(offer.span.start), offer.span.minutes())
  makeups.book(user, edit db, edit tx, seen.value.pupil_id, offer.date, start, minutes)
}

export mutation decline(user: User, edit db: State, edit tx: Tx, seen: Seen<ShownOffer>) {
  (saved, offer) = still_standing(db, user, seen.value, tx.now)
  db.places.put(seen.value.pupil_id, saved.passing_up(offer))
}

fn still_standing(db: State, user: User, seen: ShownOffer, now: Moment) -> (Place, Offer) {
  _ = access.family_id_of_pupil(db, user, seen.pupil_id)
  if db.places.get(seen.pupil_id) is some(saved)
      and saved.standing_offer(now) is some(offer)
      and shown_offer(seen.pupil_id, offer) == seen {
    return (saved, offer)
  }

  fail calls.invalid("That offer has ended.")
}

fn own_place(db: State, user: User, pupil_id: Str) -> Place {
  _ = access.family_id_of_pupil(db, user, pupil_id)
  db.places.get(pupil_id) else fail calls.invalid("That pupil is no longer on the waiting list.")
}

fn checked(request: Request) -> Wish {
  Request { minutes, weekdays, earliest_start, latest_finish } = request
  if weekdays.is_empty() {
    fail calls.invalid("Choose at least one day.", field: "weekdays")
  }

  start = earliest_start.hour * 60 + earliest_start.minute
  finish = latest_finish.hour * 60 + latest_finish.minute
  end = if finish == 0 { minutes_a_day } else { finish }
  if times.next_mark(start) + minutes > end {
    fail calls.invalid(
      "Those times don't leave room for {minutes} minutes.",
      field: "latest_finish",
    )
  }

  Wish {
    minutes,
    weekdays: Weekday.all.filter(day => weekdays.has(day)),
    hours: Span { start, end },
  }
}

fn shown(wish: Wish) -> Request {
  Request {
    minutes: wish.minutes,
    weekdays: wish.weekdays,
    earliest_start: times.on_the_clock(wish.hours.start),
    latest_finish: times.on_the_clock(wish.hours.end),
  }
}
