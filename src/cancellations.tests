import calls { Edit }
import test_tabs { css, role }
import server/scenarios { checkpoint, wait }
import ./emails { mail_to, timetable_news }
import ./forms { consent_box, expect_question }
import ./lesson { between, march }
import ./lessons
import ./main { play }
import ./pupils
import ./spring_term { Cast, enroll, weekly_time }
import ./studio { Dates }

with scenarios

test "a day off refunds its makeups, closes its openings, and tells who was coming" with test_tabs {
  play(() => {
    Cast { teacher, ann, bo, cy } = spring_term.with_releases()
    ann.reclaim(9)
    cy.book(9, between(1530, 1600))
    (tab, since) = (teacher.open_tab("/week?date=2027-03-09"), checkpoint())
    tab.click("Cancel Tue, Mar 9")
    tab.click("Cancel the lessons")
    expect (ann.balance(), bo.balance(), cy.balance()) == (30, 45, 60)
    expect tab.texts(css(".absences button")) == ["Ada canceled", "Ben canceled", "Cleo canceled"]
    expect cy.all_openings().is_empty()
    expect cy.book(9, between(1530, 1600)) fails _
    expect ann.reclaim(9) fails e and e.message == "The teacher has canceled that lesson."
    for (name, start) in [("ann", "3:00"), ("cy", "3:30")] {
      expect mail_to(name, since) == [
        "Your piano lesson on Tue, Mar 9 at {start} PM is canceled. Its 30 minutes are in your makeup balance.",
      ]
    }

    expect mail_to("bo", since).is_empty()
  })
}

test "canceling the rest of today leaves the lessons that have been given" {
  play(() => {
    Cast { teacher, ann, bo, .. } = spring_term.begin()
    wait(30h + 20m)
    teacher.send(Server.cancellations.cancel_day(march(2)))
    expect (ann.balance(), bo.balance()) == (0, 45)
  })
}

test "canceling the rest of today closes a vacancy that's under way" {
  play(() => {
    Cast { teacher, cy, .. } = spring_term.with_releases()
    wait(24h * 8 + 6h + 2m)
    teacher.send(Server.cancellations.cancel_day(march(9)))
    expect cy.all_openings().is_empty()
    expect cy.book(9, between(1510, 1530)) fails e
      and e.message == "The teacher has canceled the rest of that day."
  })
}

test "the rest of today can be canceled during a makeup that lies across two vacancies" {
  play(() => {
    Cast { teacher, ann, bo, cy } = spring_term.with_releases()
    cy.book(9, between(1515, 1545))
    ann.book(9, between(1545, 1615))
    wait(24h * 8 + 6h + 20m)
    teacher.send(Server.cancellations.cancel_day(march(9)))
    expect (ann.balance(), bo.balance(), cy.balance()) == (30, 45, 30)
    expect cy.all_openings().is_empty()
  })
}

test "the rest of today can be canceled when only an opening is left" with test_tabs {
  play(() => {
    Cast { teacher, cy, .. } = spring_term.with_releases()
    cy.book(9, between(1530, 1545))
    wait(24h * 8 + 6h + 47m)
    tab = teacher.open_tab("/week")
    tab.click("Cancel Tue, Mar 9")
    tab.click("Cancel the lessons")
    expect cy.all_openings().is_empty()
    expect not tab.is_visible("Cancel Tue, Mar 9")
  })
}

test "undoing a lesson that has gone by leaves the rest of its day canceled" {
  play(() => {
    cast = spring_term.with_releases()
    Cast { teacher, ann, bo, cy } = cast
    _ = teacher.send(
      Server.pupils.add(bo.family_id, "Bea", weekly_time(:tuesday, between(1700, 1730)))
    )
    cast.cancel(ann, 9)
    earlier = ann.lesson(9)
    wait(24h * 8 + 6h + 32m)
    teacher.send(Server.cancellations.cancel_day(march(9)))
    teacher.send(Server.cancellations.restore(earlier))
    expect cy.all_openings().is_empty()
  })
}

test "a lesson that's added or moved to a canceled day is canceled too" {
  play(() => {
    cast = spring_term.begin()
    Cast { teacher, ann, cy, .. } = cast
    teacher.send(Server.cancellations.cancel_day(march(9)))
    dee = enroll(teacher, "Dunn", "Dot", "dee", weekly_time(:tuesday, between(1700, 1730)))
    cast.move(cy, weekly_time(:tuesday, between(1800, 1900)), may_ask: false)
    expect dee.lesson(9).value.is_canceled and cy.lesson(9).value.is_canceled
    expect (dee.balance(), cy.balance()) == (30, 60)

    // Putting a lesson back says that she'll be there after all.
    cast.undo(ann, 9)
    eve = enroll(teacher, "Eyre", "Ed", "eve", weekly_time(:tuesday, between(1730, 1800)))
    expect not eve.lesson(9).value.is_canceled and dee.lesson(9).value.is_canceled
  })
}

test "a family is told once of a lesson that's added to a canceled day" {
  play(() => {
    Cast { teacher, bo, .. } = spring_term.with_releases()
    since = checkpoint()
    teacher.send(Server.cancellations.cancel_day(march(10)))
    expect mail_to("cy", since).size == 1
    wednesdays = weekly_time(:wednesday, between(1700, 1730))
    _ = teacher.send(Server.pupils.add(bo.family_id, "Bea", wednesdays))
    expect bo.balance() == 75
    expect mail_to("bo", since) == [
      "Your piano lesson on Wed, Mar 10 at 5:00 PM is canceled. Its 30 minutes are in your makeup balance.",
    ]

    away = Dates { kind: :time_off, name: "Away", first: march(22), last: march(22) }
    teacher.send(Server.studio.add_period(none, away))
    expect ["ann", "bo", "cy"].map(name => mail_to(name, since).size) == [0, 1, 1]
  })
}

test "a family is told of a move to a canceled day only once it's saved" with test_tabs {
  play(() => {
    Cast { teacher, ann, .. } = spring_term.with_releases()
    teacher.send(Server.cancellations.cancel_day(march(10)))
    (tab, since) = (teacher.open_tab("/families/{ann.family_id}/people"), checkpoint())
    tab.click("Edit Ada's Tuesday lesson")
    tab.type("Day", "Wednesday")
    tab.type("Starts at", "15:30")
    tab.click("Save")
    expect_question(tab, lessons: 1, minutes: 30)
    expect mail_to("ann", since).is_empty()

    tab.click(consent_box)
    tab.click("Save")
    expect ann.balance() == 30 and ann.lesson(10).value.is_canceled
    expect mail_to("ann", since) == [
      timetable_news("Tue, Mar 9 at 3:00 PM", 30),
      "Your piano lesson on Wed, Mar 10 at 3:30 PM is canceled. Its 30 minutes are in your makeup balance.",
    ]
  })
}

test "a canceled makeup's time is closed until the teacher undoes that" {
  play(() => {
    cast = spring_term.with_releases()
    Cast { teacher, ann, cy, .. } = cast
    cy.book(9, between(1500, 1530))
    cast.cancel(cy, 9, :makeup)
    expect cy.all_openings() == [between(1530, 1615)]
    expect cy.book(9, between(1525, 1555)) fails e and e.message.starts_with("That time isn't open")
    expect ann.reclaim(9) fails e and e.message.ends_with("The teacher is away then.")

    cast.undo(cy, 9, :makeup)
    teacher.send(Server.lessons.release(cy.lesson(9, :makeup), false))
    ann.reclaim(9)
  })
}

test "undoing a cancellation brings back what the family had said" with test_tabs {
  play(() => {
    cast = spring_term.with_releases()
    Cast { teacher, ann, .. } = cast
    for day in [2, 9] { cast.cancel(ann, day) }
    wait(1m)
    (tab, since) = (teacher.open_tab("/week"), checkpoint())
    tab.click(role(:button, "Ada's lesson on Tue, Mar 2"))
    tab.click("Undo")
    cast.undo(ann, 9)
    expect ann.lesson(9).value.status is :released and ann.balance() == 30
    expect mail_to("ann", since) == [
      "Your piano lesson on Tue, Mar 2 at 3:00 PM is back on. Its 30 minutes have left your makeup balance again.",
    ]
  })
}

test "the teacher can't strand a makeup, or take back minutes that are spent" {
  play(() => {
    cast = spring_term.begin()
    Cast { ann, cy, .. } = cast
    cy.release(10)
    cast.cancel(ann, 9)
    ann.book(10, between(1600, 1630))
    expect cast.cancel(cy, 10) fails e and e.message.ends_with("Give it back first.")
    expect cast.undo(ann, 9) fails e and e.message.starts_with("The family has spent those minutes")
  })
}

test "only the teacher waives the notice, and she may do it afterward" with test_tabs {
  play(() => {
    Cast { teacher, ann, .. } = spring_term.begin()
    wait(24h)
    ann.client.send(Server.lessons.release(ann.lesson(2), true))
    expect ann.client.send(Server.cancellations.waive_notice(ann.lesson(2))) fails e
      and e.kind is :forbidden
    wait(24h)
    tab = teacher.open_tab("/week")
    tab.click(role(:button, "Ada's lesson on Tue, Mar 2"))
    tab.click("Waive the notice")
    expect ann.balance() == 30
  })
}
