// Who is told of a canceled lesson, or of losing one that was released or canceled. After each
// request, these compare a parent's mail with what has changed in their list of lessons.
import calls { Edit, Seen }
import server/scenarios { checkpoint, wait }
import ../share/times { Span }
import ./cancellations
import ./emails { mail_to }
import ./lesson { march }
import ./lessons { ShownLesson }
import ./main { play }
import ./pupils { WeeklyTime }
import ./spring_term { Cast, go_ahead, weekly_time, Who }
import ./state { Weekday }
import ./studio { Dates, Notice }

with scenarios

type Hour = Int where 17 <= it <= 19

table Day | weekday: Weekday | of_march: Int {
  wed     | :wednesday       | 10
  tue     | :tuesday         | 9
  thu     | :thursday        | 11
}

type Request =
  | add_pupil(Who, Day, Hour)
  | add_weekly(Who, Day, Hour)
  | move(Who, Day, Hour, ticks: Bool)
  | remove_latest_weekly(Who)
  | cancel_first(Who)
  | cancel_day(Day)
  | add_dates(Day, is_term: Bool)
  | remove_latest_dates
  | end_term(is_early: Bool)
  | move_west

fn at(day: Day, hour: Hour) -> WeeklyTime {
  weekly_time(day.weekday, Span { start: hour * 60, end: hour * 60 + 30 })
}

// Any request may be refused, but none may fail.
fn make(cast: Cast, request: Request) {
  teacher = cast.teacher
  periods = teacher.send(Server.studio.periods())
  reply = match request {
    :add_pupil(who, day, hour) => {
      teacher.post_call(Server.pupils.add(cast.parent(who).family_id, "New", at(day, hour)))
    }
    :add_weekly(who, day, hour) => {
      teacher.post_call(Server.pupils.add_weekly(cast.parent(who).pupil_id, at(day, hour)))
    }
    :move(who, day, hour, ticks) => {
      (parent, time) = (cast.parent(who), at(day, hour))
      go_ahead(teacher, code => cast.moving(parent, time, if ticks { code } else { none }))
    }
    :remove_latest_weekly(who) => {
      pupil = copy teacher.send(Server.pupils.list(cast.parent(who).family_id))[0]
      latest = pupil.weekly_lessons[1..].last() else return
      teacher.post_call(Server.pupils.remove_weekly(Seen.of(latest)))
    }
    :cancel_first(who) => {
      first = lessons_of(cast, who).first_where(it => not it.is_canceled) else return
      teacher.post_call(Server.cancellations.cancel(Seen.of(first)))
    }
    :cancel_day(day) => teacher.post_call(Server.cancellations.cancel_day(march(day.of_march)))
    :add_dates(day, is_term) => {
      date = march(day.of_march)
      dates = Dates {
        kind: if is_term { :term } else { :time_off },
        name: "New",
        first: date,
        last: date,
      }

      go_ahead(teacher, code => Server.studio.add_period(code, dates))
    }
    :remove_latest_dates => {
      latest = periods[1..].last() else return
      teacher.post_call(Server.studio.remove_period(Seen.of(latest)))
    }
    :end_term(is_early) => {
      term = periods[0]
      ending =
        Edit.of(term.period, Dates { ..term.period, last: march(if is_early { 8 } else { 26 }) })
      go_ahead(teacher, code => Server.studio.change_period(term.id, code, ending))
    }
    :move_west => {
      moving = Edit.of(Notice {}, Notice { time_zone: "America/New_York" })
      go_ahead(teacher, code => Server.studio.save_settings(code, moving))
    }
  }

  expect reply.status() < 500
}

fn lessons_of(cast: Cast, who: Who) -> List<ShownLesson> {
  family_id = cast.parent(who).family_id
  cast.teacher.send(Server.lessons.upcoming(family_id)).map(it => it.lesson)
}

// A canceled lesson is news unless the family already knew that it wasn't coming on that day.
fn news(before: [ShownLesson], after: [ShownLesson]) -> List<Text> {
  off = before.filter(it => it.is_canceled or it.status is not :booked)
  after
    .filter(
      now => now.is_canceled and not off.any(was => was.id == now.id and was.date == now.date)
    )
    .map(it => "Mar {it.date.day} at {times.in_words(it.span.start)} is canceled")
}

// The words that a mail has to have, if the family has lost any of its absences.
fn losses(before: [ShownLesson], after: [ShownLesson]) -> List<Text> {
  off = before.filter(it => it.is_canceled or it.status is not :booked)
  lost = off.filter(was => not after.any(now => now.id == was.id and now.date == was.date))
  if lost.is_empty() { return [] }
  minutes = lost.filter(it => it.is_canceled or it.status is :released).sum(it => it.span.minutes())
  lost.map(it => "Mar {it.date.day} at {times.in_words(it.span.start)}") + [" {minutes} minutes"]
}

// Returns how many mails it sent about canceled lessons.
fn check_mail(cast: Cast, request: Request) -> Int {
  (before, since) = (Who.all.map(who => lessons_of(cast, who)), checkpoint())
  make(cast, request)
  Who.all.sum(who => {
    (after, sent) = (lessons_of(cast, who), mail_to(who.name, since))
    (due, lost) = (news(before[Int(who)], after), losses(before[Int(who)], after))
    expect sent.size == due.size + min(lost.size, 1)
    expect due.all(words => sent.any(mail => mail.contains(words)))

    // This comes first, since it says that whatever is booked is on.
    expect lost.all(words => sent[0].contains(words))
    if not lost.is_empty() { expect sent[0].split_text("Mar ").list().size == lost.size }
    due.size
  })
}

test "a family is told once of each new cancellation and each loss, and of nothing else" (
  requests: List<Request>,
) {
  set_time_limit(2m)
  play(() => {
    cast = spring_term.with_releases()
    for request in [Request.cancel_day(:wed)] + requests { _ = check_mail(cast, request) }
  })
}

test "each way of bringing a lesson to a canceled day sends one mail" {
  ways: List<List<Request>> = [
    [:add_weekly(:bo, :wed, 17)],
    [:add_dates(:wed, is_term: false), :remove_latest_dates],
    [:end_term(is_early: true), :end_term(is_early: false)],
    [:end_term(is_early: true), :add_dates(:wed, is_term: true)],
    [
      :move(:bo, :wed, 17, ticks: false),
      :move(:bo, :wed, 17, ticks: true),
      :move(:bo, :wed, 18, ticks: true),
    ],
    [:cancel_day(:tue), :move(:cy, :tue, 17, ticks: true)],
  ]
  way = ways[each(0..6)]
  play(() => {
    cast = spring_term.with_releases()
    expect check_mail(cast, :cancel_day(:wed)) == 1
    expect way.sum(request => check_mail(cast, request)) == 1
  })
}

test "so does a new time zone, in which a lesson is still to come on a canceled day" {
  play(() => {
    cast = spring_term.with_releases()
    expect check_mail(cast, :cancel_day(:wed)) == 1
    wait(24h * 9 + 9h)
    expect check_mail(cast, :add_pupil(:ann, :wed, 17)) == 0
    since = checkpoint()
    make(cast, :move_west)
    expect mail_to("ann", since).size == 1 and mail_to("cy", since).is_empty()
  })
}
