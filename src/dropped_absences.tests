// A family is told when a change to the timetable takes away its releases or cancellations.
import server/scenarios { checkpoint }
import ./closed_time { closed_on }
import ./lesson { between, march }
import ./lesson_mail { mail_to }
import ./main { play }
import ./pupils { WeeklyTime }
import ./spring_term { Cast, weekly_time }

with scenarios

fn timetable_news(lessons: Str, minutes: Int) -> Text {
  "Your piano timetable has changed. These released or canceled lessons have been removed, or moved to another day: {lessons}. That takes {minutes} minutes back from your makeup balance. Any lesson booked in their place is on, unless you release it afresh."
}

test "giving a weekly lesson a last day and adding another tells the family of each step" {
  play(() => {
    (cast, since) = (spring_term.begin(), checkpoint())
    Cast { teacher, bo, .. } = cast
    bo.release(16)
    cast.cancel(bo, 23)
    expect bo.balance() == 90 and mail_to("bo", since).size == 1

    cast.move(bo, WeeklyTime { ..weekly_time(:tuesday, between(1530, 1615)), last: march(14) })
    expect bo.balance() == 0
    expect mail_to("bo", since)[1..]
      == [timetable_news("Tue, Mar 16 at 3:30 PM; Tue, Mar 23 at 3:30 PM", 90)]

    longer = WeeklyTime { ..weekly_time(:tuesday, between(1530, 1630)), first: march(15) }
    teacher.send(Server.pupils.add_weekly(bo.pupil_id, longer))
    expect bo.lesson(16).value.status is :booked and not bo.lesson(16).value.is_canceled
    expect bo.lesson(23).value.is_canceled and bo.balance() == 60
    expect mail_to("bo", since)[2..] == [
      "Your piano lesson on Tue, Mar 23 at 3:30 PM is canceled. Its 60 minutes are in your makeup balance.",
    ]
  })
}

test "moving a canceled lesson to another day tells its family, and moving a booked one doesn't" {
  play(() => {
    (cast, since) = (spring_term.begin(), checkpoint())
    Cast { ann, cy, .. } = cast
    cast.cancel(ann, 9)
    expect mail_to("ann", since).size == 1
    cast.move(ann, weekly_time(:thursday, between(1500, 1530)))
    expect not ann.lesson(11).value.is_canceled and ann.balance() == 0
    expect mail_to("ann", since)[1..] == [timetable_news("Tue, Mar 9 at 3:00 PM", 30)]
    expect closed_on(cast, 9).map(it => it.span) == [between(1500, 1530)]

    later = checkpoint()
    cast.move(cy, weekly_time(:friday, between(1600, 1700)))
    expect mail_to("cy", later).is_empty() and later.outgoing_calls("MAIL").is_empty()
  })
}
