import calls { Seen }
import test_tabs { css, open_tab }
import server/scenarios { wait }
import ./account { sign_in_by_form, signed_in }
import ./cancellations
import ./lesson { between, march }
import ./lessons
import ./main { play }
import ./minutes
import ./parents { invited }
import ./pupils
import ./spring_term { Cast, weekly_time }
import ./studio

with scenarios

test "the sample loads on any day, and clears without a trace" with test_tabs {
  play(() => {
    // It releases 480 minutes, and has makeups of 30 on Tuesday and Friday.
    (days, owed) = each((0, "480 min"), (3, "450 min"), (6, "420 min"))
    wait(24h * days)
    teacher = signed_in("teacher")
    tab = teacher.open_tab("/")
    tab.click("Look round a sample studio first")
    expect tab.texts(css(".stats dd"))[3] == owed

    parent = invited(teacher, "sample-chen", "wen")
    teacher.send(Server.minutes.adjust("sample-chen", 15, "A gift"))
    teacher.send(Server.minutes.adjust("sample-chen", -45, "Refunded"))
    tab.click("Clear the sample")
    tab.click("Clear it")
    expect parent.send(Server.account.me()) fails e and e.kind is :signed_out
    tab.click("Look round a sample studio first")
    expect tab.texts(css(".stats dd"))[3] == owed
  })
}

test "the example in README.md runs as shown, on any day of the week" with test_tabs {
  play(() => {
    wait(24h * each(0..7))
    tab = open_tab("/")
    sign_in_by_form(tab, "teacher", "a-password")
    tab.click("Look round a sample studio first")
    tab.click("Families")
    tab.click("Whitfield")
    expect tab.texts(css(".balance p")) == ["0 minutes"]

    tab.click("Release Noah's lesson on Tue, May 4")
    tab.click("Release it")
    expect tab.texts(css(".balance p")) == ["45 minutes"]

    tab.click("Openings")
    expect tab.texts(css(".openings :is(h2, p)")).reversed()[..2]
      == ["3:00 – 3:30 PM", "Tue, Mar 23"]
    tab.click("Book on Tue, Mar 23 from 3:00 PM")
    tab.type("Pupil", "Noah")
    expect tab.is_visible("This spends 30 of your 45 minutes, and leaves 15.")
    tab.click("Book the makeup")

    tab.click("Lessons")
    expect tab.texts(css(".balance p")) == ["15 minutes"]
    expect tab.texts(css(".lessons p")).has("Noah 3:00 – 3:30 PM Makeup")
    tab.click("Week")
    expect tab.texts(css(".owed li")).has("Whitfield 30 booked, 15 still to book 45 min")
  })
}

test "a day that was canceled in the sample is open in the real studio" {
  play(() => {
    teacher = signed_in("teacher")
    teacher.send(Server.sample.load("UTC"))
    for day in [1, 2] { teacher.send(Server.cancellations.cancel_day(march(day))) }
    teacher.send(Server.sample.clear())

    Cast { bo, cy, .. } = spring_term.with_releases()
    expect not bo.lesson(2).value.is_canceled
    _ = teacher.send(
      Server.pupils.add(bo.family_id, "Bea", weekly_time(:monday, between(1500, 1530)))
    )
    bo.client.send(Server.lessons.release(bo.lesson(1), true))
    cy.book(1, between(1500, 1530))
  })
}

test "the sample loads into an emptied studio that had canceled one of its days" {
  play(() => {
    Cast { teacher, ann, bo, cy } = spring_term.begin()
    teacher.send(Server.cancellations.cancel_day(march(2)))
    teacher.send(Server.studio.remove_period(Seen.of(teacher.send(Server.studio.periods())[0])))
    for parent in [ann, bo, cy] {
      teacher.send(Server.leaving.remove_family(parent.family_id, Seen.of(0)))
    }

    teacher.send(Server.sample.load("UTC"))
    expect teacher.send(Server.minutes.statement("sample-lindqvist")).tally.booked == 30
  })
}

test "a real studio can't be replaced by the sample, or cleared as if it were one" {
  play(() => {
    teacher = spring_term.begin().teacher
    expect teacher.send(Server.sample.load("UTC")) fails e and e.kind is :invalid
    expect teacher.send(Server.sample.clear()) fails e and e.kind is :invalid
  })
}
