// The question that a form asks before it removes released or canceled lessons, and what a tick
// covers.
import tasks
import test_tabs { BrowserTab, css }
import server/scenarios { wait }
import ./cancellations
import ./forms { add_dates, consent_box, expect_question }
import ./lesson { march }
import ./lessons
import ./main { play }
import ./spring_term { Cast }
import ./studio { Dates }

with scenarios, test_tabs

fn balances(cast: Cast) -> List<Int> { [cast.ann.balance(), cast.bo.balance(), cast.cy.balance()] }

fn break_count(cast: Cast) -> Int {
  cast.teacher.send(Server.studio.periods()).count(it => it.period.kind is :time_off)
}

fn begin_break(cast: Cast, first: Str, last: Str) -> BrowserTab {
  tab = cast.teacher.open_tab("/term")
  add_dates(tab, "Add a break", "Away", "2027-03-{first}", "2027-03-{last}")
  tab
}

fn add_with_days(tab: BrowserTab, first: Str, last: Str) {
  tab.type("First day", "2027-03-{first}")
  tab.type("Last day", "2027-03-{last}")
  tab.click("Add")
}

test "a tick doesn't cover the lessons that a change of dates brings in" {
  play(() => {
    cast = spring_term.with_releases()
    tab = begin_break(cast, "17", "17")
    tab.click(consent_box)
    add_with_days(tab, "08", "17")
    expect break_count(cast) == 0 and balances(cast) == [30, 45, 60]
    expect_question(tab, lessons: 3, minutes: 135)

    tab.click(consent_box)
    tab.click("Add")
    expect break_count(cast) == 1 and balances(cast) == [0, 0, 0]
  })
}

test "a tick doesn't cover a release that comes in while she's reading" {
  play(() => {
    cast = spring_term.with_releases()
    tab = begin_break(cast, "08", "12")
    cast.cy.release(10)
    tab.click(consent_box)
    tab.click("Add")
    expect break_count(cast) == 0 and balances(cast) == [30, 45, 120]
    expect_question(tab, lessons: 3, minutes: 135)

    add_with_days(tab, "22", "22")
    expect break_count(cast) == 1 and balances(cast) == [30, 45, 120]
    expect tab.count(css("dialog")) == 0
  })
}

test "a tick for one lesson doesn't cover another" {
  play(() => {
    cast = spring_term.with_releases()
    cast.bo.reclaim(9)
    tab = begin_break(cast, "17", "17")
    tab.click(consent_box)
    add_with_days(tab, "09", "09")
    expect break_count(cast) == 0 and balances(cast) == [30, 0, 60]
    expect_question(tab, lessons: 1, minutes: 30)
  })
}

test "the question gives the lessons and their minutes, just above the box" {
  play(() => {
    (first, last, lessons, minutes) = each(("17", "17", 1, 60), ("08", "12", 2, 75))
    expect_question(begin_break(spring_term.with_releases(), first, last), lessons, minutes)
  })
}

test "a tick doesn't cover minutes that a lesson has earned since" {
  play(() => {
    cast = spring_term.begin()
    wait(24h)
    cast.ann.client.send(Server.lessons.release(cast.ann.lesson(2), true))
    tab = begin_break(cast, "02", "02")
    expect_question(tab, lessons: 1, minutes: 0)
    tab.click(consent_box)
    cast.teacher.send(Server.cancellations.waive_notice(cast.ann.lesson(2)))
    tab.click("Add")
    expect_question(tab, lessons: 1, minutes: 30)
    expect cast.ann.balance() == 30
  })
}

test "a tick outlasts a slip, and covers other dates that remove the same lessons" {
  play(() => {
    cast = spring_term.with_releases()
    tab = begin_break(cast, "17", "17")
    tab.click(consent_box)
    add_with_days(tab, "17", "15")
    expect tab.has_text(css("dialog"), "The last day can't be before the first.")
    add_with_days(tab, "15", "19")
    expect break_count(cast) == 1 and balances(cast) == [30, 45, 0]
  })
}

test "editing a term asks afresh, even if it would now remove fewer lessons" {
  play(() => {
    cast = spring_term.with_releases()
    tab = cast.teacher.open_tab("/term")
    tab.click("Edit Spring")
    for (last, lessons, minutes) in [("2027-03-08", 3, 135), ("2027-03-12", 1, 60)] {
      tab.type("Last day", last)
      tab.click("Save")
      expect_question(tab, lessons, minutes)
      tab.click(consent_box)
    }

    tab.click("Save")
    expect balances(cast) == [30, 45, 0]
  })
}

test "moving a weekly lesson asks afresh about a cancellation that has come in" {
  play(() => {
    cast = spring_term.with_releases()
    Cast { teacher, ann, .. } = cast
    tab = teacher.open_tab("/families/{ann.family_id}/people")
    tab.click("Edit Ada's Tuesday lesson")
    tab.type("Day", "Friday")
    tab.click("Save")
    expect_question(tab, lessons: 1, minutes: 30)
    tab.click(consent_box)
    cast.cancel(ann, 16)
    tab.click("Save")
    expect_question(tab, lessons: 2, minutes: 60)
    expect ann.balance() == 60

    tab.click(consent_box)
    tab.click("Save")
    expect ann.balance() == 0 and tab.count(css("dialog")) == 0
  })
}

test "of a tick and a release that race, only one gets through" {
  play(() => {
    Cast { teacher, cy, .. } = spring_term.with_releases()
    away = Dates { kind: :time_off, name: "Away", first: march(8), last: march(12) }
    ticked = teacher.post_call(Server.studio.add_period(none, away)).text_at("code")
    attempts = [
      (copy teacher, Server.studio.add_period(ticked, away)),
      (copy cy.client, Server.lessons.release(cy.lesson(10), false)),
    ]
    simulate(only: [], () => {
      replies = tasks.map_index(attempts.size, i => attempts[i].0.post_call(attempts[i].1))
      expect replies.count(reply => reply.status() == 200) == 1
    })
  })
}
