// A family is told when a change to the timetable takes away its releases or cancellations.
import calls { Seen }
import test_tabs { css }
import server/scenarios { checkpoint, set_peer, wait }
import ./emails { let_mail_go, mail_to, timetable_news }
import ./leaving
import ./lesson { between, march }
import ./lessons
import ./main { play }
import ./parents { invited }
import ./pupils { WeeklyTime }
import ./spring_term { Cast, weekly_time }
import ./studio { Dates }

with scenarios

test "giving a weekly lesson a last day and adding another tells the family of each step" {
  play(() => {
    (cast, since) = (spring_term.begin(), checkpoint())
    Cast { teacher, bo, .. } = cast
    bo.release(16)
    cast.cancel(bo, 23)
    expect bo.balance() == 90 and mail_to("bo", since).size == 1

    cast.move(bo, WeeklyTime { ..weekly_time(:tuesday, between(1530, 1615)), last: march(14) })
    expect bo.balance() == 0
    expect mail_to("bo", since)[1..]
      == [timetable_news("Tue, Mar 16 at 3:30 PM; Tue, Mar 23 at 3:30 PM", 90)]

    longer = WeeklyTime { ..weekly_time(:tuesday, between(1530, 1630)), first: march(15) }
    teacher.send(Server.pupils.add_weekly(bo.pupil_id, longer))
    expect bo.lesson(16).value.status is :booked and not bo.lesson(16).value.is_canceled
    expect bo.lesson(23).value.is_canceled and bo.balance() == 60
    expect mail_to("bo", since)[2..] == [
      "Your piano lesson on Tue, Mar 23 at 3:30 PM is canceled. Its 60 minutes are in your makeup balance.",
    ]
  })
}

test "moving a canceled lesson to another day tells its family, and moving a booked one doesn't" {
  play(() => {
    (cast, since) = (spring_term.begin(), checkpoint())
    Cast { ann, cy, .. } = cast
    cast.cancel(ann, 9)
    expect mail_to("ann", since).size == 1
    cast.move(ann, weekly_time(:thursday, between(1500, 1530)))
    expect not ann.lesson(11).value.is_canceled and ann.balance() == 0
    expect mail_to("ann", since)[1..] == [timetable_news("Tue, Mar 9 at 3:00 PM", 30)]
    expect cast.closed_on(9).map(it => it.span) == [between(1500, 1530)]

    later = checkpoint()
    cast.move(cy, weekly_time(:friday, between(1600, 1700)))
    expect mail_to("cy", later).is_empty() and later.outgoing_calls("MAIL").is_empty()
  })
}

test "each parent gets one email for a change, about all of their own family's lessons" {
  play(() => {
    Cast { teacher, ann, .. } = spring_term.with_releases()
    _ = invited(teacher, ann.family_id, "al")
    _ = teacher.send(
      Server.pupils.add(ann.family_id, "Alf", weekly_time(:friday, between(1500, 1545)))
    )
    ann.release(5)
    let_mail_go()
    since = checkpoint()
    teacher.send(Server.studio.remove_period(Seen.of(teacher.send(Server.studio.periods())[0])))
    ames = timetable_news("Fri, Mar 5 at 3:00 PM; Tue, Mar 9 at 3:00 PM", 75)
    expect mail_to("ann", since) == [ames] and mail_to("al", since) == [ames]
    expect mail_to("bo", since) == [timetable_news("Tue, Mar 9 at 3:30 PM", 45)]
    expect mail_to("cy", since) == [timetable_news("Wed, Mar 17 at 4:00 PM", 60)]
  })
}

test "a late release that a break takes away is asked about and emailed, with no minutes" {
  play(() => {
    (cast, since) = (spring_term.begin(), checkpoint())
    Cast { teacher, ann, bo, .. } = cast
    wait(7h)
    ann.client.send(Server.lessons.release(ann.lesson(2), true))
    away = Dates { kind: :time_off, name: "Away", first: march(2), last: march(2) }
    question = teacher.post_call(Server.studio.add_period(none, away))
    expect question.text_at("message")
      == "This would remove 1 released or canceled lesson, which earned 0 minutes."

    teacher.send(Server.studio.add_period(question.text_at("code"), away))
    expect mail_to("ann", since) == [timetable_news("Tue, Mar 2 at 3:00 PM", 0)]
    expect mail_to("bo", since).is_empty() and (ann.balance(), bo.balance()) == (0, 0)
  })
}

test "removing a pupil or a family sends none" {
  play(() => {
    Cast { teacher, ann, bo, .. } = spring_term.with_releases()
    let_mail_go()
    since = checkpoint()
    teacher.send(Server.leaving.remove_pupil(ann.pupil_id))
    teacher.send(Server.leaving.remove_family(bo.family_id, Seen.of(45)))
    wait(1m)
    expect since.outgoing_calls("MAIL").is_empty()
  })
}

test "that email is tried, and warned of, until a lesson that has moved starts" {
  play(() => {
    cast = spring_term.with_releases()
    let_mail_go()
    set_peer("smtp", :down)
    cast.move(cast.ann, weekly_time(:thursday, between(1500, 1530)))
    wait(1h)
    thursday = "Ames: Ada's lesson on Thu, Mar 11 at 3:00 PM"
    expect cast.warnings() == ["Ames: Ada's lesson on Tue, Mar 9 at 3:00 PM", thursday]
    wait(24h * 9)
    expect cast.warnings() == [thursday]

    since = checkpoint()
    set_peer("smtp", :ok)
    wait(15m)
    expect mail_to("ann", since) == [timetable_news("Tue, Mar 9 at 3:00 PM", 30)]
  })
}

test "the weekly lesson's form warns that releases don't carry over" with test_tabs {
  play(() => {
    Cast { teacher, bo, .. } = spring_term.begin()
    tab = teacher.open_tab("/families/{bo.family_id}/people")
    tab.click("Edit Ben's Tuesday lesson")
    expect tab.has_text(css("dialog"), "add another. Releases don't carry over to the new one")
  })
}
