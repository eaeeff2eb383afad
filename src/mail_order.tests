// A parent's last email about a lesson is true, however slow the relay is.
import server/scenarios { wait }
import ./cancellations
import ./leaving
import ./lesson { between, march }
import ./lessons
import ./pupils { WeeklyTime }
import ./main { play }
import ./relay { Attempt, Relay, Stage }
import ./spring_term { Cast, weekly_time }

with scenarios

const is_canceled = "Your piano lesson on Tue, Mar 9 at 3:30 PM is canceled"
const is_on = "Your piano lesson on Tue, Mar 9 at 3:30 PM is back on"

test "an Undo's email doesn't overtake a Cancel's that has stalled" {
  play(() => {
    cast = spring_term.begin()
    var relay = Relay()
    cast.cancel(cast.bo, 9)
    stalled = relay.hold(Stage.all[each(0..3)]) else never
    wait(3s)
    cast.undo(cast.bo, 9)
    relay.work(until_quiet_for: 7s)
    relay.accept(stalled)
    relay.work()
    expect relay.mail_to("bo") == [is_canceled, is_on]
  })
}

test "a Cancel's email doesn't overtake an Undo's that has stalled" {
  play(() => {
    cast = spring_term.begin()
    var relay = Relay()
    cast.cancel(cast.bo, 9)
    relay.work()
    cast.undo(cast.bo, 9)
    stalled = relay.hold(Stage.all[each(0..3)]) else never
    wait(3s)
    cast.cancel(cast.bo, 9)
    relay.work(until_quiet_for: 7s)
    relay.accept(stalled)
    relay.work()
    expect relay.mail_to("bo") == [is_canceled, is_on, is_canceled]
  })
}

test "an Undo's email still goes if the family has released the lesson meanwhile" {
  play(() => {
    cast = spring_term.begin()
    var relay = Relay()
    cast.cancel(cast.bo, 9)
    stalled = relay.hold(:end) else never
    cast.undo(cast.bo, 9)
    cast.bo.release(9)
    if each(false, true) { cast.cancel(cast.bo, 9) }
    relay.accept(stalled)
    relay.work()
    expect relay.mail_to("bo")
      == [is_canceled, "Your piano lesson on Tue, Mar 9 at 3:30 PM stands released"]
  })
}

test "so it does if the lesson has left the timetable, unless its pupil has too" {
  play(() => {
    cast = spring_term.begin()
    var relay = Relay()
    cast.cancel(cast.bo, 9)
    stalled = relay.hold(:end) else never
    cast.undo(cast.bo, 9)
    is_pupil_removed = each(false, true)
    if is_pupil_removed {
      cast.teacher.send(Server.leaving.remove_pupil(cast.bo.pupil_id))
    } else {
      cast.move(cast.bo, WeeklyTime {
        ..weekly_time(:tuesday, between(1530, 1615)),
        last: march(8),
      })
    }

    relay.accept(stalled)
    relay.work()
    has_left = "Your piano lesson on Tue, Mar 9 at 3:30 PM has left the timetable"
    expect relay.mail_to("bo")
      == if is_pupil_removed { [is_canceled] } else { [is_canceled, has_left] }
  })
}

// ## Whatever the relay does

// Each is about Ben's March 9, and undoes itself if it's done again.
type Act = cancel | release

// What becomes of the next mail. One that's held is let through later, or at the end.
type Fate = untouched | taken | held(Stage) | refused(Stage) | oldest_let_through

fn act_on(cast: Cast, act: Act) {
  seen = cast.bo.lesson(9)
  reply = cast.teacher.post_call(match act {
    :cancel if seen.value.is_canceled => Server.cancellations.restore(seen)
    :cancel => Server.cancellations.cancel(seen)
    :release if seen.value.status is :booked => Server.lessons.release(seen, false)
    :release => Server.lessons.reclaim(seen)
  })

  expect reply.status() < 500
}

fn meet(edit relay: Relay, edit stalled: List<Attempt>, fate: Fate) {
  match fate {
    :untouched => {}
    :taken => relay.accept(relay.hold(:end) else return)
    :held(stage) => stalled.push(relay.hold(stage) else return)
    :refused(stage) => (relay.hold(stage) else return).answer("451 4.3.0 Try again later")
    :oldest_let_through => if not stalled.is_empty() { relay.accept(stalled.remove(0)) }
  }
}

test "a parent's last email agrees with what the teacher last did" (steps: List<(Act, Fate)>) {
  set_time_limit(2m)
  play(() => {
    cast = spring_term.begin()
    var relay = Relay(), stalled = List<Attempt>()
    for (act, fate) in steps {
      act_on(cast, act)
      meet(edit relay, edit stalled, fate)
    }

    relay.work()
    while stalled.pop() is some(attempt) { relay.accept(attempt) }
    relay.work(until_quiet_for: 11m)

    lesson = cast.bo.lesson(9).value
    was_told_to_stay_away = relay.mail_to("bo").last() == is_canceled
    if was_told_to_stay_away { expect lesson.is_canceled }
    if lesson.is_canceled and lesson.status is :booked { expect was_told_to_stay_away }
  })
}
