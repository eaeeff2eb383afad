// The teacher gives a makeup back, which unlike canceling it doesn't say that she's away.
import calls { Seen }
import tasks
import test_tabs { BrowserTab, css, role }
import server/scenarios { checkpoint, Reply, wait }
import ../share/times { Span }
import ./cancellations
import ./emails { mail_to }
import ./leaving
import ./lesson { between, march }
import ./lessons { ListedLesson }
import ./main { play }
import ./spring_term { Cast, enroll, on_the_morning, weekly_time }
import ./studio { Dates }

with scenarios

fn open_cleos_makeup(cast: Cast) -> BrowserTab {
  tab = cast.teacher.open_tab("/week?date=2027-03-09")
  tab.click(role(:button, "Cleo's makeup on Tue, Mar 9"))
  tab
}

test "the teacher can clear a makeup out of her way without seeming to be away" with test_tabs {
  play(() => {
    cast = spring_term.with_releases()
    Cast { teacher, bo, cy, .. } = cast
    cy.book(9, between(1600, 1615))
    expect cy.balance() == 45
    (shortening, since) =
      (cast.moving(bo, weekly_time(:tuesday, between(1530, 1600))), checkpoint())
    expect teacher.send(shortening) fails e
      and e.message == "The makeup on Tue, Mar 9 at 4:00 PM needs that time. Give it back first."

    open_cleos_makeup(cast).click("Give it back")
    expect cy.balance() == 60
    _ = teacher.send(shortening)
    expect bo.balance() == 30
    expect mail_to("cy", since) == [
      "Your piano makeup on Tue, Mar 9 at 4:00 PM is off. Its 15 minutes are back in your makeup balance.",
    ]

    dee = enroll(teacher, "Dunn", "Dev", "dee", weekly_time(:tuesday, between(1600, 1630)))
    dee.release(9)
    expect cy.all_openings() == [between(1500, 1630)]
    dee.reclaim(9)
  })
}

test "inside the notice, a makeup's minutes all come back, and its time stays open" with test_tabs {
  play(() => {
    (cast, since) = (on_the_morning(:cy, between(1500, 1530)), checkpoint())
    tab = open_cleos_makeup(cast)
    tab.click("Give it back")
    expect tab.is_visible("Cleo's makeup on Tue, Mar 9 has been given back.")
    expect tab.count(css("dialog")) == 0 and tab.texts(css(".slot .is-open b"))[0] == "75 min open"
    expect cast.cy.balance() == 60 and mail_to("cy", since).size == 1
    expect cast.cy.all_openings() == [between(1500, 1615)]
    cast.ann.reclaim(9)
  })
}

test "canceling that makeup instead still says that she's away" with test_tabs {
  play(() => {
    cast = on_the_morning(:cy, between(1500, 1530))
    tab = open_cleos_makeup(cast)
    tab.click("Cancel the lesson")
    tab.click("Cancel it")
    expect not tab.is_visible("Give it back")
    expect cast.teacher.send(Server.cancellations.give_back(cast.cy.lesson(9, :makeup))) fails e
      and e.message == only_makeups
    expect cast.cy.balance() == 60 and cast.cy.all_openings() == [between(1530, 1615)]
    expect cast.ann.reclaim(9) fails e and e.message.ends_with("The teacher is away then.")
  })
}

const only_makeups = "Only a booked makeup can be given back."

test "only the teacher gives back, and only a makeup that hasn't started" with test_tabs {
  play(() => {
    (cast, since) = (on_the_morning(:cy, between(1500, 1530)), checkpoint())
    Cast { teacher, ann, cy, .. } = cast
    (giving_back, vacancy) = (Server.cancellations.give_back(cy.lesson(9, :makeup)), ann.lesson(9))
    expect cy.client.send(giving_back) fails e and e.kind is :forbidden
    expect cy.balance() == 30

    wait(5h + 5m)
    expect teacher.send(giving_back) fails e and e.message == "That lesson has already started."
    expect teacher.send(Server.cancellations.give_back(cy.lesson(10))) fails e
      and e.message == only_makeups
    expect cy.balance() == 30 and mail_to("cy", since).is_empty()

    // She isn't offered it then, or told to do it.
    tab = open_cleos_makeup(cast)
    expect tab.is_visible("Cancel the lesson") and not tab.is_visible("Give it back")
    tab.click("Close")
    tab.click(role(:button, "Cleo's lesson on Wed, Mar 10"))
    expect tab.is_visible("Cancel the lesson") and not tab.is_visible("Give it back")
    expect teacher.send(Server.cancellations.cancel(vacancy)) fails e
      and e.message.ends_with("needs that time. It's too late to give it back.")
  })
}

test "a makeup that's given back twice at once is refunded and mailed once" {
  play(() => {
    (cast, since) = (on_the_morning(:cy, between(1500, 1530)), checkpoint())
    giving_back = Server.cancellations.give_back(cast.cy.lesson(9, :makeup))
    simulate(only: [], () => {
      replies = tasks.map_index(2, _ => cast.teacher.post_call(giving_back))
      expect replies.count(reply => reply.status() == 200) == 1
    })

    expect cast.cy.balance() == 60 and mail_to("cy", since).size == 1
  })
}

// ## Following the app's advice

// Each of these is refused while Cleo has a makeup that runs from Ada's time into Ben's.
type Change =
  | break_on_its_day
  | break_on_the_day_that_paid_for_it
  | end_term
  | move_ben
  | remove_ada
  | remove_cleo
  | remove_the_coles
  | withdraw_opening

type Steps = Int where 2 <= it <= 6  // of five minutes, from 3:30

fn attempt(cast: Cast, change: Change) -> Reply {
  Cast { teacher, ann, bo, cy } = cast
  match change {
    :break_on_its_day | :break_on_the_day_that_paid_for_it => {
      day = march(if change is :break_on_its_day { 9 } else { 17 })
      away = Dates { kind: :time_off, name: "Away", first: day, last: day }
      teacher.post_call(Server.studio.add_period(none, away))
    }
    :end_term => {
      term = copy teacher.send(Server.studio.periods())[0]
      teacher.post_call(Server.studio.remove_period(Seen.of(term)))
    }
    :move_ben => teacher.post_call(cast.moving(bo, weekly_time(:tuesday, between(1700, 1745))))
    :remove_ada => teacher.post_call(Server.leaving.remove_pupil(ann.pupil_id))
    :remove_cleo => teacher.post_call(Server.leaving.remove_pupil(cy.pupil_id))
    :remove_the_coles => {
      teacher.post_call(Server.leaving.remove_family(cy.family_id, Seen.of(cy.balance())))
    }
    :withdraw_opening => teacher.post_call(Server.cancellations.cancel(bo.lesson(9)))
  }
}

fn follow(cast: Cast, advice: Str) {
  expect advice.ends_with("Give it back first.")
    or advice.contains("Give back one of that family's")
  cast.teacher.send(Server.cancellations.give_back(cast.cy.lesson(9, :makeup)))
}

fn what_families_see(cast: Cast) -> List<(Int, List<Span>, List<ListedLesson>)> {
  [cast.ann, cast.bo, cast.cy].map(parent => {
    upcoming = parent.client.send(Server.lessons.upcoming(parent.family_id))
    (parent.balance(), parent.all_openings(), upcoming)
  })
}

test "following a refusal's advice leaves every family as if the makeup had never been booked" (
  earlier: Steps,
  later: Steps,
  is_short_notice: Bool,
) {
  set_time_limit(2m)
  play(() => {
    cast = spring_term.with_releases()
    if is_short_notice { wait(24h * 8 + 1h) }
    unbooked = what_families_see(cast)
    for change in Change.all {
      cast.cy.book(9, Span { start: 930 - 5 * earlier, end: 930 + 5 * later })
      follow(cast, attempt(cast, change).text_at("message"))
      expect what_families_see(cast) == unbooked
    }
  })
}
