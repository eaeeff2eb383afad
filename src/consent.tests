// The question that a form asks before it removes released or canceled lessons, and what a tick
// covers.
import test_tabs { BrowserTab, css }
import server/scenarios
import ./main { play }
import ./spring_term { Cast }
import ./studio { add_dates }

with scenarios, test_tabs

const go_ahead = "Go ahead, and take back those minutes"

fn balances(cast: Cast) -> List<Int> { [cast.ann.balance(), cast.bo.balance(), cast.cy.balance()] }

fn break_count(cast: Cast) -> Int {
  cast.teacher.send(Server.studio.periods()).count(it => it.period.kind is :time_off)
}

// The question has to be just above the box, and the box clear.
pub fn expect_question(tab: BrowserTab, lessons: Int, minutes: Int) {
  noun = if lessons == 1 { "lesson" } else { "lessons" }
  expect tab.texts(css("p:has(+ label > [type=checkbox])"))
    == ["This would remove {lessons} released or canceled {noun}, which earned {minutes} minutes."]
  expect not tab.is_checked(go_ahead) and tab.count(css(".form-error")) == 0
}

fn begin_break(cast: Cast, first: Str, last: Str) -> BrowserTab {
  tab = cast.teacher.open_tab("/term")
  add_dates(tab, "Add a break", "Away", "2027-03-{first}", "2027-03-{last}")
  tab
}

fn add_with_days(tab: BrowserTab, first: Str, last: Str) {
  tab.type("First day", "2027-03-{first}")
  tab.type("Last day", "2027-03-{last}")
  tab.click("Add")
}

test "a tick doesn't cover the lessons that a change of dates brings in" {
  play(() => {
    cast = spring_term.with_releases()
    tab = begin_break(cast, "17", "17")
    tab.click(go_ahead)
    add_with_days(tab, "08", "17")
    expect break_count(cast) == 0 and balances(cast) == [30, 45, 60]
    expect_question(tab, lessons: 3, minutes: 135)

    tab.click(go_ahead)
    tab.click("Add")
    expect break_count(cast) == 1 and balances(cast) == [0, 0, 0]
  })
}

test "a tick doesn't cover a release that comes in while she's reading" {
  play(() => {
    cast = spring_term.with_releases()
    tab = begin_break(cast, "08", "12")
    cast.cy.release(10)
    tab.click(go_ahead)
    tab.click("Add")
    expect break_count(cast) == 0 and balances(cast) == [30, 45, 120]
    expect_question(tab, lessons: 3, minutes: 135)

    add_with_days(tab, "22", "22")
    expect break_count(cast) == 1 and balances(cast) == [30, 45, 120]
    expect tab.count(css("dialog")) == 0
  })
}

test "a tick for one lesson doesn't cover another" {
  play(() => {
    cast = spring_term.with_releases()
    cast.bo.reclaim(9)
    tab = begin_break(cast, "17", "17")
    tab.click(go_ahead)
    add_with_days(tab, "09", "09")
    expect break_count(cast) == 0 and balances(cast) == [30, 0, 60]
    expect_question(tab, lessons: 1, minutes: 30)
  })
}

test "the question gives the lessons and their minutes, just above the box" {
  play(() => {
    (first, last, lessons, minutes) = each(("17", "17", 1, 60), ("08", "12", 2, 75))
    expect_question(begin_break(spring_term.with_releases(), first, last), lessons, minutes)
  })
}
