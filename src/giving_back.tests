// The teacher gives a makeup back, which unlike canceling it doesn't say that she's away.
import calls { Edit, ExportCall, Seen }
import test_tabs { BrowserTab, css, role }
import server/scenarios { checkpoint, Reply, wait }
import ../share/times { Span }
import ./cancellations
import ./leaving
import ./lesson { between, march }
import ./lesson_mail { mail_to }
import ./lessons { ListedLesson }
import ./main { play }
import ./makeups
import ./pupils { WeeklyTime }
import ./spring_term { Cast, enroll, Parent, weekly_time }
import ./studio { Dates }

with scenarios

fn offered_to(parent: Parent) -> List<Span> {
  parent.client.send(Server.makeups.offered(parent.family_id)).map(it => it.span)
}

fn moving(cast: Cast, parent: Parent, time: WeeklyTime) -> ExportCall<WeeklyTime> {
  weekly = copy cast.teacher.send(Server.pupils.list(parent.family_id))[0].weekly_lessons[0]
  Server.pupils.change_weekly(weekly.id, none, Edit.of(weekly.time, time))
}

fn open_cleos_makeup(cast: Cast) -> BrowserTab {
  tab = cast.teacher.open_tab("/week?date=2027-03-09")
  tab.click(role(:button, "Cleo's makeup on Tue, Mar 9"))
  tab
}

test "the teacher can clear a makeup out of her way without seeming to be away" with test_tabs {
  play(() => {
    cast = spring_term.with_releases()
    Cast { teacher, bo, cy, .. } = cast
    cy.book(9, between(1600, 1615))
    expect cy.balance() == 45
    (shortening, since) =
      (moving(cast, bo, weekly_time(:tuesday, between(1530, 1600))), checkpoint())
    expect teacher.send(shortening) fails e
      and e.message == "The makeup on Tue, Mar 9 at 4:00 PM needs that time. Give it back first."

    open_cleos_makeup(cast).click("Give it back")
    expect cy.balance() == 60
    _ = teacher.send(shortening)
    expect bo.balance() == 30
    expect mail_to("cy", since) == [
      "Your piano makeup on Tue, Mar 9 at 4:00 PM is off. Its 15 minutes are back in your makeup balance.",
    ]

    dee = enroll(teacher, "Dunn", "Dev", "dee", weekly_time(:tuesday, between(1600, 1630)))
    dee.release(9)
    expect offered_to(cy) == [between(1500, 1630)]
    dee.reclaim(9)
  })
}

// ## Following the app's advice

// Each of these is refused while Cleo has a makeup that runs from Ada's time into Ben's.
type Change =
  | break_on_its_day
  | break_on_the_day_that_paid_for_it
  | end_term
  | move_ben
  | remove_ada
  | remove_cleo
  | remove_the_coles
  | withdraw_opening

type Steps = Int where 2 <= it <= 6  // of five minutes, from 3:30

fn attempt(cast: Cast, change: Change) -> Reply {
  Cast { teacher, ann, bo, cy } = cast
  match change {
    :break_on_its_day | :break_on_the_day_that_paid_for_it => {
      day = march(if change is :break_on_its_day { 9 } else { 17 })
      away = Dates { kind: :time_off, name: "Away", first: day, last: day }
      teacher.post_call(Server.studio.add_period(none, away))
    }
    :end_term => {
      term = copy teacher.send(Server.studio.periods())[0]
      teacher.post_call(Server.studio.remove_period(Seen.of(term)))
    }
    :move_ben => teacher.post_call(moving(cast, bo, weekly_time(:tuesday, between(1700, 1745))))
    :remove_ada => teacher.post_call(Server.leaving.remove_pupil(ann.pupil_id))
    :remove_cleo => teacher.post_call(Server.leaving.remove_pupil(cy.pupil_id))
    :remove_the_coles => {
      teacher.post_call(Server.leaving.remove_family(cy.family_id, Seen.of(cy.balance())))
    }
    :withdraw_opening => teacher.post_call(Server.cancellations.cancel(bo.lesson(9)))
  }
}

fn follow(cast: Cast, advice: Str) {
  makeup = cast.cy.lesson(9, :makeup)
  if advice.contains("Cancel ") {
    cast.teacher.send(Server.cancellations.cancel(makeup))
  } else {
    expect advice.contains("Release ")
    cast.teacher.send(Server.lessons.release(makeup, true))
  }
}

fn what_families_see(cast: Cast) -> List<(Int, List<Span>, List<ListedLesson>)> {
  [cast.ann, cast.bo, cast.cy].map(parent => {
    upcoming = parent.client.send(Server.lessons.upcoming(parent.family_id))
    (parent.balance(), offered_to(parent), upcoming)
  })
}

test "following a refusal's advice leaves every family as if the makeup had never been booked" (
  earlier: Steps,
  later: Steps,
  is_short_notice: Bool,
) {
  set_time_limit(2m)
  play(() => {
    cast = spring_term.with_releases()
    if is_short_notice { wait(24h * 8 + 1h) }
    unbooked = what_families_see(cast)
    for change in Change.all {
      cast.cy.book(9, Span { start: 930 - 5 * earlier, end: 930 + 5 * later })
      follow(cast, attempt(cast, change).text_at("message"))
      expect what_families_see(cast) == unbooked
    }
  })
}
