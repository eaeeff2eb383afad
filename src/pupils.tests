import test_tabs { BrowserTab, css }
import server/scenarios { wait }
import ./account { signed_in }
import ./families
import ./lesson { between, march }
import ./main { play }
import ./spring_term { Cast, weekly_time }

fn enter_time(tab: BrowserTab, day: Str, start: Str, minutes: Str) {
  tab.type("Day", day)
  tab.type("Starts at", start)
  tab.type("Length in minutes", minutes)
}

test "the teacher enters weekly lessons, and is told why one won't do" with scenarios, test_tabs {
  play(() => {
    teacher = signed_in("teacher")
    tab = teacher.open_tab("/families/{teacher.send(Server.families.add("Ames"))}/people")
    tab.click("Add a pupil")
    tab.type("Name", "Ada")
    enter_time(tab, "Tuesday", "15:00", "45")
    tab.type("Last day (optional)", "2027-03-16")
    tab.click("Add")

    tab.click("Add a pupil")
    tab.type("Name", "Alf")
    for (start, minutes, reason) in [
      ("15:30", "32", "A lesson lasts from 15 to 240 minutes, in steps of 5."),
      ("23:45", "30", "A lesson has to end by midnight."),
      ("15:30", "30", "That overlaps another weekly lesson, from 3:00 PM to 3:45 PM."),
    ] {
      enter_time(tab, "Tuesday", start, minutes)
      tab.click("Add")
      expect tab.has_text(css("dialog"), reason)
    }

    // Alf may have that time once Ada has left it.
    tab.type("First day (optional)", "2027-03-17")
    tab.click("Add")
    expect tab.texts(css(".pupil h3")) == ["Ada", "Alf"]
    expect tab.texts(css(".pupil small"))
      == ["45 minutes, until Mar 16, 2027", "30 minutes, from Mar 17, 2027"]

    tab.click("Add a weekly lesson for Ada")
    enter_time(tab, "Friday", "16:00", "30")
    tab.click("Add")
    tab.click("Edit Alf's Tuesday lesson")
    tab.type("Day", "Saturday")
    tab.click("Save")
    tab.click("Remove Ada's Tuesday lesson")
    tab.click("Remove")
    expect tab.texts(css(".pupil li span")) == ["Fridays at 4:00 PM", "Saturdays at 3:30 PM"]
  })
}

test "a time is free for another pupil once its last lesson has gone by" with scenarios {
  play(() => {
    Cast { teacher, ann, bo, .. } = spring_term.begin()
    fridays = weekly_time(:friday, between(1500, 1530))
    _ = teacher.send(Server.pupils.add(ann.family_id, "Alf", WeeklyTime {
      ..fridays,
      last: march(7),
    }))

    adding_bea = Server.pupils.add(bo.family_id, "Bea", fridays)
    wait(24h * 4 + 5h)
    expect teacher.send(adding_bea) fails e and e.message.starts_with("That overlaps")
    wait(2h)
    _ = teacher.send(adding_bea)
    expect bo.lesson(12).value.span == between(1500, 1530)
  })
}
