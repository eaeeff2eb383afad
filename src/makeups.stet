// The openings that a family is offered, and booking a makeup in one.
import calls
import time { Date }
import server/backend { Now, Tx, User }
import ../share/times { Length, Span, StartTime }
import ./access
import ./diary { Obstacle }
import ./lesson { Lesson }
import ./openings
import ./state { State }

// This says nothing of who left it. If `is_short_notice`, it's already too late to get the minutes
// back for a makeup at its start.
pub data Opening { date: Date, span: Span, is_short_notice: Bool }

export query offered(user: User, db: State, now: Now, family_id: Text) -> List<Opening> {
  family = access.family(db, user, family_id)
  settings = db.settings()
  ahead = db.diary.lessons.all_by(it => it.date).from(settings.today(now))
  var found = List<Opening>()
  for date in Set.of(ahead.map(row => row.value().date)) {
    for span in still_open(db, date, family.id, now) {
      is_short_notice = now + settings.notice() > settings.moment_at(date, span.start)
      found.push(Opening { date, span, is_short_notice })
    }
  }

  found
}

// A day's openings, less whatever has gone by.
pub fn still_open(db: State, date: Date, family_id: Str, now: Moment) -> List<Span> {
  if db.stopped_early_on == date { return [] }
  settings = db.settings()
  openings.on_day(db.diary.day(date), family_id).filter_map(span => {
    for start in span.start..=span.end - times.shortest_lesson by times.step {
      if now < settings.moment_at(date, start) { return some(Span { start, end: span.end }) }
    }

    none
  })
}

export mutation book(
  user: User,
  edit db: State,
  edit tx: Tx,
  pupil_id: Text,
  date: Date,
  start: StartTime,
  minutes: Length,
) {
  family_id = access.family_id_of_pupil(db, user, pupil_id)
  span = Span.lasting(start, minutes) else fail calls.invalid("A lesson has to end by midnight.")
  makeup = Lesson { family_id, pupil_id, kind: :makeup, date, span, changed_at: tx.now }
  if db.settings().has_started(makeup, tx.now) {
    fail calls.invalid("That time has already passed.")
  }

  if db.stopped_early_on == date {
    fail calls.invalid("The teacher has canceled the rest of that day.")
  }

  balance = db.diary.balance(family_id).minutes()
  db.diary.add(tx.new_id(), makeup) catch obstacle {
    fail calls.invalid(explain(obstacle, minutes, balance))
  }
}

// A time that's taken gets the same answer as one that was never open, so that nobody can map the
// other families' lessons by trying.
fn explain(obstacle: Obstacle, cost: Int, balance: Int) -> Text {
  match obstacle {
    :too_few_minutes => "That takes {cost} minutes, and the family has {balance}."
    :clashes_with(_) | :not_vacant | :time_used_by(_) =>
      "That time isn't open any more. Please choose another."
  }
}
