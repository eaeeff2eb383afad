// An email about a lesson isn't lost while it could still help.
import tasks
import test_tabs { css }
import server/scenarios { checkpoint, power_loss, set_peer, start, stored_rows, wait }
import ./cancellations
import ./emails { let_mail_go, mail_to }
import ./families
import ./family
import ./leaving
import ./lesson { between, march }
import ./main { play }
import ./parents { invited }
import ./pupils
import ./relay { Relay, Stage }
import ./spring_term { Cast, weekly_time }

with scenarios, test_tabs

const is_canceled = "Your piano lesson on Tue, Mar 23 at 3:00 PM is canceled"

test "a cancellation's email outlasts an outage of 74 hours, and the teacher is warned" {
  set_time_limit(2m)
  play(() => {
    cast = spring_term.begin()
    let_mail_go()
    set_peer("smtp", :down)
    since = checkpoint()
    cast.cancel(cast.ann, 23)
    tab = cast.teacher.open_tab("/week")
    expect tab.count(css(".untold")) == 0
    wait(2h, jumps: 12)
    expect tab.texts(css(".untold")) == [
      "The Ames family hasn't been told about Ada's lesson on Tue, Mar 23 at 3:00 PM. The email is held up, so you may want to phone.",
    ]
    tab.close()

    wait(72h)
    later = cast.teacher.open_tab("/week")
    expect later.count(css(".untold")) == 1
    set_peer("smtp", :ok)
    wait(1h, jumps: 6)
    expect later.count(css(".untold")) == 0
    expect mail_to("ann", since) == ["{is_canceled}. Its 30 minutes are in your makeup balance."]
  })
}

test "it arrives within an hour of a full mailbox" {
  play(() => {
    cast = spring_term.begin()
    var relay = Relay()
    cast.cancel(cast.ann, 23)
    (relay.hold(Stage.all[each(0..3)]) else never).answer(Refusal.full.answer)
    relay.work(until_quiet_for: 30m)
    expect relay.mail_to("ann") == [is_canceled]
  })
}

test "each of several cancellations that race with the mail is emailed once" {
  play(() => {
    Cast { teacher, ann, .. } = spring_term.begin()
    let_mail_go()
    (attempts, since) =
      ([9, 16, 23].map(day => Server.cancellations.cancel(ann.lesson(day))), checkpoint())
    simulate(only: [], () => {
      _ = tasks.map_index(attempts.size, i => {
        wait(10ms * i)
        teacher.post_call(attempts[i])
      })

      sent = mail_to("ann", since)
      expect sent.size == 3 and Set.of(sent).size == 3
    })
  })
}

test "a warning comes after an hour, and goes when its email is dropped or its lesson starts" {
  play(() => {
    cast = spring_term.begin()
    _ = invited(cast.teacher, cast.ann.family_id, "al")
    let_mail_go()
    set_peer("smtp", :down)
    for day in [9, 2] { cast.cancel(cast.ann, day) }
    cast.undo(cast.ann, 9)
    cast.cancel(cast.cy, 10)
    wait(1h - 5s)
    expect cast.warnings().is_empty()
    wait(5s)
    expect cast.warnings() == [
      "Ames: Ada's lesson on Tue, Mar 2 at 3:00 PM",
      "Ames: Ada's lesson on Tue, Mar 9 at 3:00 PM",
      "Cole: Cleo's lesson on Wed, Mar 10 at 4:00 PM",
    ]

    cast.teacher.send(Server.leaving.remove_pupil(cast.cy.pupil_id))
    wait(29h)
    expect cast.warnings() == ["Ames: Ada's lesson on Tue, Mar 9 at 3:00 PM"]
  })
}

test "a family with no parent's account gets its minutes, and no warning" {
  play(() => {
    cast = spring_term.begin()
    Cast { teacher, cy, .. } = cast
    dunn = teacher.send(Server.families.add("Dunn"))
    _ = teacher.send(Server.pupils.add(dunn, "Dot", weekly_time(:wednesday, between(1700, 1730))))
    set_peer("smtp", :down)
    teacher.send(Server.cancellations.cancel_day(march(10)))
    expect teacher.send(Server.family.summary(dunn)).balance == 30 and cy.balance() == 60
    wait(2h)
    expect cast.warnings() == ["Cole: Cleo's lesson on Wed, Mar 10 at 4:00 PM"]
  })
}

test "an email about a lesson that has gone by brings no warning, and is still sent" {
  play(() => {
    cast = spring_term.begin()
    yesterday = cast.ann.lesson(2)
    wait(48h)
    set_peer("smtp", :down)
    cast.teacher.send(Server.cancellations.cancel(yesterday))
    expect cast.ann.balance() == 30
    wait(2h)
    expect cast.warnings().is_empty()

    since = checkpoint()
    set_peer("smtp", :ok)
    wait(59m)
    expect mail_to("ann", since) == [
      "Your piano lesson on Tue, Mar 2 at 3:00 PM is canceled. Its 30 minutes are in your makeup balance.",
    ]
  })
}

test "a makeup that's given back is warned of until its email has gone" {
  play(() => {
    cast = spring_term.with_releases()
    cast.cy.book(9, between(1500, 1530))
    set_peer("smtp", :down)
    cast.teacher.send(Server.cancellations.give_back(cast.cy.lesson(9, :makeup)))
    wait(1h)
    expect cast.warnings() == ["Cole: Cleo's makeup on Tue, Mar 9 at 3:00 PM"]

    since = checkpoint()
    set_peer("smtp", :ok)
    wait(59m)
    expect mail_to("cy", since) == [
      "Your piano makeup on Tue, Mar 9 at 3:00 PM is off. Its 30 minutes are back in your makeup balance.",
    ]
    expect cast.warnings().is_empty()
  })
}

// ## Whatever the relay answers

table Refusal    | answer: Str {
  full           | "552 5.2.2 Mailbox full"
  over_quota     | "550 Daily sending quota exceeded"
  unknown_user   | "550 5.1.1 No such user"
  taken_for_spam | "554 5.7.1 Rejected"
  deferred       | "451 4.3.0 Try again later"
  busy           | "421 4.7.0 Too many connections"
  nonsense       | "What?"
}

// Ada's lessons start 30 hours after the scene does, and 198.
table Week | day: Int | hours_off: Int {
  this     | 2        | 30
  next     | 9        | 198
}

// Each is just short of a limit, or just past it.
table Outage       | hours: Int {
  brief            | 0
  one_day          | 31
  under_three_days | 70
  over_three_days  | 73
  until_the_eve    | 196
  until_after      | 199
}

test "an email is tried for three days or until its lesson starts, and holds up nobody else's" (
  week: Week,
  first: (Stage, Refusal),
  second: (Stage, Refusal),
  outage: Outage,
) {
  set_time_limit(2m)
  play(() => {
    cast = spring_term.begin()
    var relay = Relay()
    cast.cancel(cast.ann, week.day)
    (relay.hold(first.0) else never).answer(first.1.answer)
    again = relay.hold(second.0, within: 11m)
    expect again is not none

    cast.cancel(cast.bo, 16)
    relay.work()
    expect relay.mail_to("bo").size == 1
    (again else never).answer(second.1.answer)

    relay.go_down(1h * outage.hours)
    relay.work(until_quiet_for: 15m)
    expect relay.mail_to("ann").size == if outage.hours < max(72, week.hours_off) { 1 } else { 0 }
  })
}

test "a relay that's slow over every mail still gets one" {
  play(() => {
    cast = spring_term.begin()
    var relay = Relay()
    cast.cancel(cast.ann, 23)
    slow = relay.hold(:sender) else never
    wait(4m)
    relay.accept(slow)
    expect relay.mail_to("ann") == [is_canceled]
  })
}

test "held-up emails are sent in order after a crash, unless their parent has been removed" {
  play(() => {
    cast = spring_term.begin()
    let_mail_go()
    set_peer("smtp", :down)
    for day in [23, 9, 16] { cast.cancel(cast.ann, day) }
    cast.cancel(cast.bo, 9)
    bo = copy cast.teacher.send(Server.parents.list(cast.bo.family_id))[0]
    cast.teacher.send(Server.parents.remove(bo.id))
    power_loss()
    start([])
    since = checkpoint()
    set_peer("smtp", :ok)
    wait(15m)
    expect mail_to("ann", since).map(it => Text(it.words().list()[6])) == ["23", "9", "16"]
    expect mail_to("bo", since).is_empty() and stored_rows("outbox").is_empty()
  })
}
