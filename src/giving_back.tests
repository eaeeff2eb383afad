// The teacher gives a makeup back, which unlike canceling it doesn't say that she's away.
import calls { Edit, ExportCall }
import test_tabs { BrowserTab, css, role }
import server/scenarios { checkpoint, wait }
import ../share/times { Span }
import ./lesson { between }
import ./lesson_mail { mail_to }
import ./main { play }
import ./makeups
import ./pupils { WeeklyTime }
import ./spring_term { Cast, enroll, Parent, weekly_time }

with scenarios

fn offered_to(parent: Parent) -> List<Span> {
  parent.client.send(Server.makeups.offered(parent.family_id)).map(it => it.span)
}

fn moving(cast: Cast, parent: Parent, time: WeeklyTime) -> ExportCall<WeeklyTime> {
  weekly = copy cast.teacher.send(Server.pupils.list(parent.family_id))[0].weekly_lessons[0]
  Server.pupils.change_weekly(weekly.id, none, Edit.of(weekly.time, time))
}

fn open_cleos_makeup(cast: Cast) -> BrowserTab {
  tab = cast.teacher.open_tab("/week?date=2027-03-09")
  tab.click(role(:button, "Cleo's makeup on Tue, Mar 9"))
  tab
}

test "the teacher can clear a makeup out of her way without seeming to be away" with test_tabs {
  play(() => {
    cast = spring_term.with_releases()
    Cast { teacher, bo, cy, .. } = cast
    cy.book(9, between(1600, 1615))
    expect cy.balance() == 45
    (shortening, since) =
      (moving(cast, bo, weekly_time(:tuesday, between(1530, 1600))), checkpoint())
    expect teacher.send(shortening) fails e
      and e.message == "The makeup on Tue, Mar 9 at 4:00 PM needs that time. Give it back first."

    open_cleos_makeup(cast).click("Give it back")
    expect cy.balance() == 60
    _ = teacher.send(shortening)
    expect bo.balance() == 30
    expect mail_to("cy", since) == [
      "Your piano makeup on Tue, Mar 9 at 4:00 PM is off. Its 15 minutes are back in your makeup balance.",
    ]

    dee = enroll(teacher, "Dunn", "Dev", "dee", weekly_time(:tuesday, between(1600, 1630)))
    dee.release(9)
    expect offered_to(cy) == [between(1500, 1630)]
    dee.reclaim(9)
  })
}
