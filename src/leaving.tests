import test_tabs { css }
import server/scenarios { wait }
import ./lesson { between }
import ./lessons { ShownLesson }
import ./main { play }
import ./spring_term { Cast }
import ./minutes
import ./cancellations

with scenarios

test "a family that leaves is signed out, and its name leaves the calendar" with test_tabs {
  play(() => {
    Cast { teacher, ann, cy, .. } = spring_term.with_releases()
    cy.book(9, between(1500, 1530))
    wait(24h * 9)
    tab = teacher.open_tab("/families/{ann.family_id}/people")
    tab.click("More for the Ames family")
    tab.click("Remove the Ames family")
    expect tab.has_text(css("dialog"), "balance of 30 minutes")
    tab.click("Remove")
    expect tab.texts(css("td a")) == ["Bell", "Cole"]
    expect ann.balance() fails e and e.kind is :signed_out

    for (monday, names) in [
      ("01", "Former pupil, Ben, Cleo"),
      ("08", "Cleo · makeup, Cleo"),
      ("22", "Ben, Cleo"),
    ] {
      tab.visit("/week?date=2027-03-{monday}")
      expect tab.texts(css(".slot b")).join(", ") == names
    }
  })
}

test "nobody is removed while a makeup depends on them" {
  play(() => {
    Cast { teacher, ann, cy, .. } = spring_term.with_releases()
    cy.book(9, between(1500, 1530))
    expect teacher.send(Server.leaving.remove_pupil(cy.pupil_id)) fails e
      and e.message.starts_with("They have a makeup on Tue, Mar 9")
    expect teacher.send(Server.leaving.remove_family(ann.family_id, Seen.of(30))) fails e
      and e.message.ends_with("Give it back first.")
    expect ann.balance() == 30
  })
}

test "a removed pupil's makeup can't be brought back" {
  play(() => {
    Cast { teacher, cy, .. } = spring_term.with_releases()
    teacher.send(Server.minutes.adjust(cy.family_id, 30, "From last term"))
    cy.book(9, between(1500, 1530))
    (makeup, is_canceled) = (cy.lesson(9, :makeup).value, each(false, true))
    (giving_up, bringing_back) = if is_canceled {
      canceled = Seen.of(ShownLesson { ..makeup, is_canceled })
      (Server.cancellations.cancel(Seen.of(makeup)), Server.cancellations.restore(canceled))
    } else {
      released = Seen.of(ShownLesson { ..makeup, status: :released })
      (Server.lessons.release(Seen.of(makeup), false), Server.lessons.reclaim(released))
    }

    teacher.send(giving_up)
    teacher.send(Server.leaving.remove_pupil(cy.pupil_id))
    expect teacher.send(bringing_back) fails e
      and e.message == "That lesson is no longer on the calendar."
    expect cy.client.send(Server.lessons.upcoming(cy.family_id)).is_empty() and cy.balance() == 30
  })
}

test "the teacher corrects two names, and removes a pupil" with test_tabs {
  play(() => {
    Cast { teacher, ann, .. } = spring_term.begin()
    tab = teacher.open_tab("/families/{ann.family_id}/people")
    for (who, name) in [("the Ames family", "Amis"), ("Ada", "Ida")] {
      tab.click("More for {who}")
      tab.click("Rename")
      tab.type("Name", name)
      tab.click("Save")
    }

    expect tab.is_visible("Amis family")
    tab.click("More for Ida")
    tab.click("Remove Ida")
    tab.click("Remove")
    expect ann.open_tab().is_visible("There are no lessons coming up.")
  })
}
