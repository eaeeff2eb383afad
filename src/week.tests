import test_tabs { css }
import server/scenarios { becomes_true }
import ./lesson { between }
import ./main { play }
import ./pupils
import ./spring_term { Cast, weekly_time }

with scenarios

test "the week shows who comes, who's away, what's open and what's owed" with test_tabs {
  play(() => {
    Cast { teacher, cy, .. } = spring_term.with_releases()
    tab = teacher.open_tab("/")
    expect tab.texts(css(".slot"))
      == ["Ada 3:00 – 3:30 PM", "Ben 3:30 – 4:15 PM", "Cleo 4:00 – 5:00 PM"]
    tab.click("Next week")
    expect tab.texts(css(".slot")) == ["75 min open 3:00 – 4:15 PM", "Cleo 4:00 – 5:00 PM"]
    expect tab.texts(css(".absences button")) == ["Ada away", "Ben away"]

    cy.book(9, between(1500, 1540))
    expect becomes_true(5s, () => tab.count(css(".slot")) == 3)
    expect tab.texts(css(".slot"))[..2]
      == ["Cleo · makeup 3:00 – 3:40 PM", "35 min open 3:40 – 4:15 PM"]
    expect tab.texts(css(".stats dd")) == ["60 min", "40 min", "35 min", "135 min"]
    expect tab.texts(css(".owed :is(a, strong)"))
      == ["Cole", "60 min", "Bell", "45 min", "Ames", "30 min"]
    expect tab.texts(css(".owed small"))[0] == "40 booked, 20 still to book"
    expect tab.texts(css(".news a"))[..2]
      == ["Cleo's makeup on Tue, Mar 9", "Cleo's lesson on Wed, Mar 17"]

    tab.visit("/week?date=2027-04-01")
    expect tab.is_visible("Week of Mar 29") and tab.is_visible("There are no lessons this week.")
  })
}

test "a lesson is drawn at its day and time, with the empty hours left out" with test_tabs {
  play(() => {
    Cast { teacher, ann, .. } = spring_term.begin()
    _ = teacher.send(
      Server.pupils.add(ann.family_id, "Alf", weekly_time(:saturday, between(945, 1015)))
    )
    tab = teacher.open_tab("/week")
    expect tab.texts(css(".day h2")) == ["Mon 1", "Tue 2", "Wed 3", "Thu 4", "Fri 5", "Sat 6"]
    expect tab.texts(css(".hours span")) == ["9:00 AM", "10:00 AM", "3:00 PM", "4:00 PM"]

    // Ben's 3:30 to 4:15 starts halfway down the third of those hours.
    (tuesday, ben) = (tab.bounding_boxes(css(".track"))[1], tab.bounding_boxes(css(".slot"))[1])
    hour = tab.bounding_boxes(css(".hours span"))[2]
    expect (ben.x - tuesday.x).abs() < 2.0
    expect (ben.y - hour.y - hour.height / 2.0).abs() < 1.0
    expect (ben.height - hour.height * 0.75).abs() < 1.0
  })
}

test "the teacher releases a lesson for a family that has phoned" with test_tabs {
  play(() => {
    Cast { teacher, cy, .. } = spring_term.begin()
    tab = teacher.open_tab("/week")
    tab.click("Cleo's lesson on Wed, Mar 3")
    tab.click("Release Cleo's lesson on Wed, Mar 3")
    tab.click("Release it")
    expect tab.is_visible("Earned 60 minutes.") and cy.balance() == 60
  })
}
