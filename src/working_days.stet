// The teacher works on each day that's in a term and isn't in a break. Any other is a day off.
import time { Date }
import ./state { PeriodKind, State }

pub spec fn is_working_day(db: State, date: Date) -> Bool {
  is_in(db, :term, date) and not is_in(db, :time_off, date)
}

spec fn is_in(db: State, kind: PeriodKind, date: Date) -> Bool {
  any id: Text {
    db.periods.row(id) is some(period)
      and period.kind == kind
      and period.first <= date <= period.last
  }
}

pub fn has(db: State, date: Date) -> Bool {
  claim result == is_working_day(db, date)

  has_period(db, :term, date) and not has_period(db, :time_off, date)
}

fn has_period(db: State, kind: PeriodKind, date: Date) -> Bool {
  claim result == is_in(db, kind, date)

  for row in db.periods.all() {
    if row.value().kind == kind and row.value().has(date) { return true }
  }

  false
}

pub fn all(db: State) -> List<Date> {
  claim every date: Date { result.has(date) == is_working_day(db, date) }

  days_off = days_in(db, :time_off)
  days_in(db, :term).filter(date => not days_off.has(date))
}

fn days_in(db: State, kind: PeriodKind) -> List<Date> {
  claim every date: Date { result.has(date) == is_in(db, kind, date) }

  var days = List<Date>()
  for row in db.periods.all() {
    invariant every date in days { is_in(db, kind, date) }
    invariant every id: Text {
      every date: Date {
        if db.periods.row(id) is some(done) and done.kind == kind and done.has(date) {
          _rest.rows_left().has(id) or days.has(date)
        }
      }
    }

    period = row.value()
    if period.kind == kind { days += period.first.through(period.last) }
  }

  days
}
