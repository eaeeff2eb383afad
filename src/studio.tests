import test_tabs { BrowserTab, css }
import server/scenarios { wait }
import ./account { signed_in }
import ./forms { add_dates, consent_box, expect_question }
import ./leaving
import ./lesson { between }
import ./main { play }
import ./pupils
import ./spring_term { Cast, weekly_time }

test "the teacher saves her notice, in a time zone that exists" with scenarios, test_tabs {
  play(() => {
    teacher = signed_in("teacher")
    tab = teacher.open_tab("/term")
    tab.type("Hours of notice", "48")
    tab.type("Time zone", "Narnia")
    tab.click("Save notice")
    expect tab.has_text(css("form"), "Choose a time zone from the list")
    tab.type("Time zone", "new york")
    tab.click("America/New_York")
    tab.click("Save notice")
    expect teacher.send(Server.studio.settings())
      == Notice { notice_hours: 48, time_zone: "America/New_York" }
  })
}

test "the teacher adds, edits and removes dates, and is told of a slip" with scenarios, test_tabs {
  play(() => {
    tab = signed_in("teacher").open_tab("/term")
    tab.click("Save notice")
    add_dates(tab, "Add a break", "Recital", "2027-03-17", "2027-03-17")
    add_dates(tab, "Add a term", "Spring", "2027-03-01", "2027-02-26")
    expect tab.has_text(css("dialog"), "The last day can't be before the first.")
    tab.type("Last day", "2072-03-26")
    tab.click("Add")
    expect tab.has_text(css("dialog"), "A term or a break can last a year at most.")
    tab.type("Last day", "2027-03-26")
    tab.click("Add")
    expect tab.texts(css(".periods small"))
      == ["Mon, Mar 1 – Fri, Mar 26, 2027", "Wed, Mar 17, 2027"]

    tab.click("Edit Spring")
    tab.type("Last day", "2027-04-02")
    tab.click("Save")
    tab.click("Remove Recital")
    tab.click("Remove")
    expect tab.texts(css(".periods small")) == ["Mon, Mar 1 – Fri, Apr 2, 2027"]
  })
}

fn move_studio(tab: BrowserTab, time_zone: Str) {
  tab.type("Time zone", time_zone)
  tab.press("escape")
  tab.click("Save notice")
}

test "correcting the time zone adds a lesson that had seemed to be over" with scenarios, test_tabs {
  play(() => {
    Cast { teacher, ann, .. } = spring_term.begin()
    _ = teacher.send(
      Server.pupils.add(ann.family_id, "Alf", weekly_time(:monday, between(800, 830)))
    )
    move_studio(teacher.open_tab("/term"), "America/New_York")
    expect ann.lesson(1).value.span == between(800, 830)
  })
}

test "the teacher is asked before a new time zone takes back a release" with scenarios, test_tabs {
  play(() => {
    Cast { teacher, ann, .. } = spring_term.with_releases()
    wait(24h * 8 + 7h)
    teacher.send(Server.leaving.remove_pupil(ann.pupil_id))
    tab = teacher.open_tab("/term")
    move_studio(tab, "America/New_York")
    expect_question(tab, lessons: 1, minutes: 30)
    expect ann.balance() == 30
    tab.click(consent_box)
    tab.click("Save notice")
    expect ann.balance() == 0 and not tab.is_visible(consent_box)
  })
}
