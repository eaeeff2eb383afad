// The teacher's settings, and the dates of her terms and breaks.
import calls { Edit, Seen }
import text_search
import time { Date }
import tzdata
import server/backend { Staff, Tx }
import ./notice { NoticeHours, Settings }
import ./state { Name, Period, PeriodKind, State }
import ./timetable

pub data Notice { notice_hours: NoticeHours = 24, time_zone: Text = "UTC" }

pub data Dates { kind: PeriodKind, name: Name, first: Date, last: Date }

pub data ListedPeriod { key id: Text, period: Dates }

// This is none until the teacher has saved it.
export query settings(_: Staff, db: State) -> Notice? { db.saved_settings.map(shown_settings) }

export mutation save_settings(
  _: Staff,
  edit db: State,
  edit tx: Tx,
  ticked: Text?,
  change: Edit<Notice>,
) -> Notice {
  wanted = change.over(shown_settings(db.settings()))
  if tzdata.load(wanted.time_zone) is none {
    fail calls.invalid(
      "Choose a time zone from the list, such as Europe/London.",
      field: "time_zone",
    )
  }

  // The zone decides which lessons are still to come.
  is_new_zone = wanted.time_zone != db.settings().time_zone
  db.saved_settings = Settings { notice_hours: wanted.notice_hours, time_zone: wanted.time_zone }
  if is_new_zone {
    timetable.update(edit db, edit tx, may_drop: :as_ticked(ticked))
  }

  wanted
}

export query time_zones(_: Staff, typed: Text) -> List<Text> {
  var found = tzdata.names().filter(name => text_search.contains(name, typed.replace(" ", "_")))
  found.truncate(8)
  found
}

export query periods(_: Staff, db: State) -> List<ListedPeriod> {
  db.periods.all().keys().map(id => listed(db, id)).sorted_by(it => it.period.first)
}

export mutation add_period(_: Staff, edit db: State, edit tx: Tx, ticked: Text?, dates: Dates) {
  db.periods.insert(tx.new_id(), checked(dates))
  timetable.update(edit db, edit tx, may_drop: :as_ticked(ticked))
}

export mutation change_period(
  _: Staff,
  edit db: State,
  edit tx: Tx,
  id: Text,
  ticked: Text?,
  change: Edit<Dates>,
) -> Dates {
  dates = change.over(listed(db, id).period)
  db.periods.put(id, checked(dates))
  timetable.update(edit db, edit tx, may_drop: :as_ticked(ticked))
  dates
}

export mutation remove_period(_: Staff, edit db: State, edit tx: Tx, seen: Seen<ListedPeriod>) {
  seen.check_unchanged(listed(db, seen.value.id))
  db.periods.remove(seen.value.id)
  timetable.update(edit db, edit tx, may_drop: :anything)
}

fn shown_settings(saved: Settings) -> Notice {
  Notice { notice_hours: saved.notice_hours, time_zone: saved.time_zone }
}

fn listed(db: State, id: Str) -> ListedPeriod {
  Period { kind, name, first, last } =
    db.periods.get(id) else fail calls.not_found("Those dates have been removed.")
  ListedPeriod { id, period: Dates { kind, name, first, last } }
}

fn checked(dates: Dates) -> Period {
  Dates { kind, name, first, last } = dates
  if last < first {
    fail calls.invalid("The last day can't be before the first.", field: "last")
  }

  // A slip in the year would otherwise fill the diary with centuries of lessons.
  if time.days_between(first, last) > 366 {
    fail calls.invalid("A term or a break can last a year at most.", field: "last")
  }

  Period { kind, name, first, last }
}
