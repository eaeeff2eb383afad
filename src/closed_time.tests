// Time that the teacher has canceled stays closed, whatever becomes of its lesson.
import calls { Seen }
import test_tabs { css }
import server/scenarios { checkpoint, wait }
import ./cancellations
import ./emails { mail_to }
import ./leaving
import ./lesson { between, march }
import ./lessons
import ./main { play }
import ./spring_term { Cast, go_ahead, Parent, weekly_time }
import ./studio { Dates }

with scenarios, test_tabs

fn canceled_days(parent: Parent) -> List<Int> {
  upcoming = parent.client.send(Server.lessons.upcoming(parent.family_id)).map(it => it.lesson)
  upcoming.filter(it => it.is_canceled).map(it => Int(it.date.day))
}

test "a canceled makeup's time stays closed when its pupil or its family is removed" {
  play(() => {
    cast = spring_term.with_releases()
    Cast { teacher, ann, bo, cy } = cast
    cy.book(9, between(1530, 1615))
    cast.cancel(cy, 9, :makeup)
    ann.join(30, :tuesday)
    teacher.send(
      if each(false, true) {
        Server.leaving.remove_family(cy.family_id, Seen.of(60))
      } else {
        Server.leaving.remove_pupil(cy.pupil_id)
      }
    )

    expect ann.offered() == "" and ann.openings(9).is_empty()
    expect ann.book(9, between(1530, 1600)) fails e
      and e.message.starts_with("That time isn't open")
    expect bo.reclaim(9) fails e and e.message.ends_with("The teacher is away then.")

    tab = teacher.open_tab("/week?date=2027-03-09")
    expect tab.texts(css(".absences button")) == ["Ada away", "Ben away", "Closed 3:30 – 4:15 PM"]
    tab.click("Closed 3:30 – 4:15 PM")
    expect tab.is_visible("Reopen Tue, Mar 9, 3:30 – 4:15 PM?")
    tab.click("Reopen it")
    expect ann.offered() == "Ada 9 3:30 PM to 4:00 PM" and tab.count(css(".is-closed")) == 0
  })
}

// Ada's canceled March 9 moves to 5:00, and Ben's moves onto the time that it had.
fn move_ben_onto_closed_time(cast: Cast) {
  cast.cancel(cast.ann, 9)
  cast.move(cast.ann, weekly_time(:tuesday, between(1700, 1730)))
  cast.move(cast.bo, weekly_time(:tuesday, between(1500, 1545)))
}

test "a weekly lesson that's moved onto canceled time arrives canceled" {
  play(() => {
    (cast, since) = (spring_term.begin(), checkpoint())
    move_ben_onto_closed_time(cast)
    expect canceled_days(cast.ann) == [9] and canceled_days(cast.bo) == [9]
    expect cast.bo.balance() == 45
    expect mail_to("bo", since) == [
      "Your piano lesson on Tue, Mar 9 at 3:00 PM is canceled. Its 45 minutes are in your makeup balance.",
    ]
  })
}

test "so does a released one, which leaves no opening and needs no email" {
  play(() => {
    cast = spring_term.begin()
    cast.bo.release(9)
    cast.cy.release(17)
    since = checkpoint()
    move_ben_onto_closed_time(cast)
    expect cast.bo.balance() == 45 and mail_to("bo", since).is_empty()
    expect cast.cy.openings(9).is_empty()
  })
}

test "Undo reopens the time that its lesson has now, and no other" {
  play(() => {
    cast = spring_term.begin()
    cast.cancel(cast.ann, 9)
    cast.move(cast.ann, weekly_time(:tuesday, between(1445, 1515)))
    expect cast.closed_on(9).map(it => it.span) == [between(1515, 1530)]
    cast.undo(cast.ann, 9)
    expect cast.closed_on(9).map(it => it.span) == [between(1515, 1530)]
    cast.ann.release(9)
    cast.ann.reclaim(9)

    cast.move(cast.bo, weekly_time(:tuesday, between(1525, 1615)))
    expect canceled_days(cast.ann).is_empty() and canceled_days(cast.bo) == [9]
  })
}

test "undoing one of two canceled lessons that overlap leaves the other's time closed" {
  play(() => {
    (cast, since) = (spring_term.with_releases(), checkpoint())
    Cast { ann, bo, cy, .. } = cast
    cy.book(9, between(1530, 1615))
    cast.cancel(cy, 9, :makeup)
    cast.move(bo, weekly_time(:tuesday, between(1530, 1630)))
    expect canceled_days(bo) == [9] and bo.balance() == 60

    cast.undo(bo, 9)
    expect canceled_days(bo).is_empty() and bo.lesson(9).value.status is :released
    expect bo.balance() == 60 and mail_to("bo", since).is_empty()
    expect ann.openings(9) == [between(1615, 1630)]
    expect bo.reclaim(9) fails e and e.message.ends_with("The teacher is away then.")

    cast.undo(cy, 9, :makeup)
    expect canceled_days(cy).is_empty() and cy.lesson(9, :makeup).value.status is :booked
    expect cy.balance() == 15
  })
}

test "a canceled lesson is still canceled when a break over it has come and gone" {
  play(() => {
    cast = spring_term.begin()
    cast.cancel(cast.ann, 9)
    away = Dates { kind: :time_off, name: "Away", first: march(9), last: march(9) }
    _ = go_ahead(cast.teacher, code => Server.studio.add_period(code, away))
    added = copy cast.teacher.send(Server.studio.periods())[1]
    cast.teacher.send(Server.studio.remove_period(Seen.of(added)))
    expect canceled_days(cast.ann) == [9] and canceled_days(cast.bo).is_empty()
  })
}

test "only the teacher reopens a time, and only as she saw it" {
  play(() => {
    cast = spring_term.begin()
    cast.cancel(cast.ann, 9)
    cast.move(cast.ann, weekly_time(:tuesday, between(1700, 1730)))
    reopening = Server.cancellations.reopen(Seen.of(cast.closed_on(9)[0]))
    expect cast.ann.client.send(reopening) fails e and e.kind is :forbidden

    cast.move(cast.bo, weekly_time(:tuesday, between(1515, 1600)))
    expect cast.teacher.send(reopening) fails e and e.message.ends_with("since you saw it.")
    expect cast.closed_on(9).map(it => it.span) == [between(1500, 1515)]
    wait(24h * 8 + 6h + 15m)
    expect cast.closed_on(9).is_empty()
  })
}

test "reopening some of a canceled day reopens the day, and no other lesson's time" {
  play(() => {
    cast = spring_term.begin()
    cast.teacher.send(Server.cancellations.cancel_day(march(9)))
    cast.move(cast.ann, weekly_time(:friday, between(1500, 1530)))
    cast.teacher.send(Server.cancellations.reopen(Seen.of(cast.closed_on(9)[0])))
    cast.move(cast.cy, weekly_time(:tuesday, between(1430, 1530)))
    expect canceled_days(cast.cy).is_empty() and canceled_days(cast.bo) == [9]
  })
}

test "a canceled day with no lessons left is shown, even in an empty week, and can be reopened" {
  play(() => {
    cast = spring_term.begin()
    cast.move(cast.cy, weekly_time(:saturday, between(1000, 1100)))
    cast.teacher.send(Server.cancellations.cancel_day(march(13)))
    away = Dates { kind: :time_off, name: "Away", first: march(8), last: march(14) }
    _ = go_ahead(cast.teacher, code => Server.studio.add_period(code, away))

    tab = cast.teacher.open_tab("/week?date=2027-03-13")
    expect tab.texts(css(".day:has(.is-closed) h2")) == ["Sat 13"]
    tab.click("Closed all day")
    tab.click("Reopen it")
    added = copy cast.teacher.send(Server.studio.periods())[1]
    cast.teacher.send(Server.studio.remove_period(Seen.of(added)))
    expect not cast.cy.lesson(13).value.is_canceled
  })
}
