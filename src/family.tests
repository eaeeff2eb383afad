// A family's list of lessons, through the page.
import calls { Edit }
import test_tabs { css, open_blank_tab, open_tab }
import server/scenarios { becomes_true, wait }
import ./account { sign_in_by_form }
import ./forms { add_dates, consent_box }
import ./lesson { between }
import ./main { play }
import ./parents { joined }
import ./spring_term { Cast }
import ./studio { Notice }

with scenarios

test "a parent signs in, releases a lesson and reclaims it" with test_tabs {
  play(() => {
    (_, tab) = (spring_term.begin(), open_tab("/"))
    sign_in_by_form(tab, "bo", "a-password")
    expect tab.texts(css(".lessons time b")) == ["2", "9", "16", "23"]
    tab.click("Release Ben's lesson on Tue, Mar 9")
    tab.click("Keep it")
    expect tab.texts(css(".balance p")) == ["0 minutes"]

    tab.click("Release Ben's lesson on Tue, Mar 9")
    tab.click("Release it")
    expect tab.texts(css(".balance p")) == ["45 minutes"]
    expect tab.texts(css(".lessons p"))[..2]
      == ["Ben 3:30 – 4:15 PM", "Ben 3:30 – 4:15 PM Released"]
    expect tab.texts(css(".lessons small"))[..2]
      == ["Release by Mon, Mar 1 at 3:30 PM to keep the minutes.", "Earned 45 minutes."]

    wait(1s)
    tab.click("Reclaim Ben's lesson on Tue, Mar 9")
    expect tab.texts(css(".balance p")) == ["0 minutes"] and not tab.is_visible("Released")
  })
}

test "a deadline that passes while the question is open doesn't cost the lesson" with test_tabs {
  play(() => {
    Cast { ann, .. } = spring_term.begin()
    wait(5h + 59m)
    tab = ann.open_tab()
    tab.click("Release Ada's lesson on Tue, Mar 2")
    wait(2m)
    tab.click("Release it")
    expect tab.has_text(css("body"), "It's now too late to get minutes for that lesson")

    tab.click("Release Ada's lesson on Tue, Mar 2")
    expect tab.has_text(css("dialog"), "It's too late to get any minutes")
    tab.click("Release it")
    expect tab.is_visible("Released late") and tab.texts(css(".balance p")) == ["0 minutes"]
  })
}

test "Reclaim gives way to the reason when another family takes the time" with test_tabs {
  play(() => {
    Cast { ann, cy, .. } = spring_term.with_releases()
    tab = ann.open_tab()
    expect tab.is_visible("See 2 openings")
    cy.book(9, between(1515, 1615))
    expect becomes_true(
      5s,
      () => tab.is_visible("Earned 30 minutes. It can't be reclaimed. Its time has been taken."),
    )
    expect not tab.is_visible("Reclaim Ada's lesson on Tue, Mar 9")
      and tab.is_visible("See 1 opening")
    expect ["Cleo", "Cole", "Ben", "Bell"].all(name => not tab.screen().contains(name))
  })
}

test "the teacher is asked before a break takes a family's minutes" with test_tabs {
  play(() => {
    Cast { teacher, bo, .. } = spring_term.with_releases()
    tab = teacher.open_tab("/term")
    add_dates(tab, "Add a break", "Half term", "2027-03-08", "2027-03-12")
    expect tab.has_text(css("dialog"), "This would remove 2 released or canceled lessons")
      and bo.balance() == 45
    tab.click(consent_box)
    tab.click("Add")
    expect bo.balance() == 0 and bo.open_tab().texts(css(".lessons time b")) == ["2", "16", "23"]
  })
}

test "a family with no lessons is told so" with test_tabs {
  play(() => {
    expect joined("di").open_tab("/").is_visible("There are no lessons coming up.")
  })
}

test "lessons are listed under their months, and drop off once they start" with test_tabs {
  play(() => {
    Cast { teacher, ann, .. } = spring_term.begin()
    office = teacher.open_tab("/term")
    add_dates(office, "Add a term", "Summer", "2027-04-12", "2027-04-23")
    office.close()
    wait(30h + 1m)
    expect ann.open_tab().texts(css(".stack > h2, .lessons time b"))
      == ["March 2027", "9", "16", "23", "April 2027", "13", "20"]
  })
}

test "a parent who is abroad sees times and deadlines by the studio's clock" with test_tabs {
  play(() => {
    teacher = spring_term.begin().teacher
    chicago = Notice { notice_hours: 36, time_zone: "America/Chicago" }
    _ = teacher.send(Server.studio.save_settings(none, Edit.of(Notice {}, chicago)))
    tab = open_blank_tab()
    tab.set_time_zone("Asia/Tokyo")
    tab.visit("/")
    sign_in_by_form(tab, "cy", "a-password")
    expect tab.texts(css(".lessons p"))[0] == "Cleo 4:00 – 5:00 PM"
    expect tab.texts(css(".lessons small"))[0]
      == "Release by Tue, Mar 2 at 4:00 AM to keep the minutes."
  })
}
