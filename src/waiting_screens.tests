// The waiting list, through the page.
import test_tabs { css, open_tab }
import server/scenarios { becomes_true, wait }
import ./account { sign_in_by_form }
import ./lesson { between }
import ./lessons
import ./main { play }
import ./spring_term { ada_and_then_ben, asking, Cast }
import ./waiting

with scenarios, test_tabs

test "a parent joins, is told what's wrong with a request, and books the offer" {
  play(() => {
    cast = spring_term.with_releases()
    tab = cast.cy.open_tab("/openings")
    expect tab.texts(css(".waiting small")) == ["Not waiting"] and tab.count(css(".offer")) == 0
    tab.click("Join the waiting list for Cleo")
    expect tab.value("Length in minutes") == "60"
    tab.type("Length in minutes", "45")
    tab.type("Earliest start", "15:15")
    tab.type("Latest finish", "15:45")
    tab.click("Join the list")
    expect tab.is_visible("Choose at least one day.")
    tab.click("Friday")
    tab.click("Tuesday")
    tab.click("Join the list")
    expect tab.is_visible("Those times don't leave room for 45 minutes.")
    tab.type("Latest finish", "18:00")
    tab.click("Join the list")
    expect tab.texts(css(".waiting small"))
      == ["45 minutes on Tuesdays or Fridays, between 3:15 PM and 6:00 PM"]

    if each(false, true) { tab.click("Lessons") }
    expect tab.texts(css(".offer :is(h2, p)")) == [
      "Held for Cleo: Tue, Mar 9, 3:15 – 4:00 PM",
      "Nothing is booked yet. It's held until Mon, Mar 1 at 9:00 PM.",
      "This spends 45 of your 60 minutes, and leaves 15.",
    ]
    tab.click("Book it")
    expect tab.is_visible("Booked for Tue, Mar 9 at 3:15 PM.") and tab.count(css(".offer")) == 0
    expect cast.cy.balance() == 15 and cast.in_line().is_empty()
  })
}

test "a parent, or the teacher for them, changes a request, says no and leaves" {
  play(() => {
    cast = ada_and_then_ben()
    client = if each(false, true) { cast.teacher } else { cast.ann.client }
    tab = client.open_tab("/families/{cast.ann.family_id}/openings")
    tab.click("Change Ada's request")
    expect tab.is_checked("Wednesday") and not tab.is_checked("Tuesday")
    tab.type("Earliest start", "16:30")
    tab.click("Save")
    expect tab.texts(css(".offer h2")) == ["Held for Ada: Wed, Mar 17, 4:30 – 5:00 PM"]
    tab.click("No thanks")
    expect tab.is_visible("Ada is still waiting, but won't be offered Wed, Mar 17 again.")
    expect tab.count(css(".offer")) == 0 and cast.in_line() == ["Ada", "Ben"]
    tab.click("Leave the waiting list for Ada")
    tab.click("Leave the list")
    expect tab.texts(css(".waiting small")) == ["Not waiting"] and cast.in_line() == ["Ben"]
  })
}

test "an offer appears by itself, warns of short notice, and goes at its deadline" {
  play(() => {
    Cast { ann, cy, .. } = spring_term.with_releases()
    ann.reclaim(9)
    cy.join(30, :tuesday, between(1500, 1530))
    wait(26h + 55m)
    tab = cy.open_tab()
    ann.client.send(Server.lessons.release(ann.lesson(2), true))
    expect becomes_true(5s, () => tab.count(css(".offer")) == 1)
    expect tab.has_text(css(".offer"), "until Tue, Mar 2 at 2:00 PM.")
    expect tab.has_text(css(".offer"), "This is at short notice.")
    wait(2h + 6m)
    expect tab.count(css(".offer")) == 0
  })
}

test "an email's link leads to the offer, by way of signing in" {
  play(() => {
    tab = open_tab("/families/{ada_and_then_ben().ann.family_id}/openings", browser: "phone")
    sign_in_by_form(tab, "ann", "a-password")
    expect tab.texts(css(".offer h2")) == ["Held for Ada: Wed, Mar 17, 4:00 – 4:30 PM"]
  })
}

test "a press that was meant for one offer doesn't book the one that has just replaced it" {
  play(() => {
    Cast { ann, .. } = ada_and_then_ben()
    tab = ann.open_tab()
    ann.ask_for(asking(30, :wednesday, between(1630, 1800)))
    expect becomes_true(5s, () => tab.has_text(css(".offer"), "4:30 – 5:00 PM"))
    tab.click("Book it")
    expect ann.balance() == 30
    wait(2s)
    tab.click("Book it")
    expect ann.balance() == 0
  })
}

test "an offer is booked once, whatever the network does" {
  play(() => {
    Cast { cy, .. } = spring_term.with_releases()
    cy.join(15, :tuesday)
    tab = cy.open_tab()
    tab.set_network(each(:lost_request(1), :lost_reply(1), :repeat(5s)))
    tab.click("Book it")
    wait(45s)
    expect cy.balance() == 45 and tab.count(css(".offer")) == 0
  })
}

test "the teacher has the list in order, and her week shows who a time is held for" {
  play(() => {
    Cast { teacher, ann, .. } = ada_and_then_ben()
    ann.ask_for(asking(30, :wednesday, between(1630, 1800)))
    tab = teacher.open_tab("/week?date=2027-03-17")
    expect tab.texts(css(".slot"))[2..]
      == ["30 min open 4:00 – 4:30 PM", "Held for Ada 4:30 – 5:00 PM"]
    expect tab.texts(css(".stats dd")) == ["75 min", "0 min", "30 min", "135 min"]

    tab.click("Waiting")
    expect tab.texts(css("tbody td")) == [
      "Ada",
      "Ames",
      "1",
      "30 minutes on Wednesdays, between 4:30 PM and 6:00 PM",
      "30",
      "Wed, Mar 17, 4:30 – 5:00 PM, until Mon, Mar 1 at 9:00 PM",
      "Ben",
      "Bell",
      "2",
      "45 minutes on Wednesdays, between 3:00 PM and 6:00 PM",
      "45",
      "",
    ]
    tab.click("Ada")
    tab.click("Book it")
    tab.visit("/week?date=2027-03-17")
    expect tab.texts(css(".slot"))[3..] == ["Ada · makeup 4:30 – 5:00 PM"]
  })
}

test "the teacher's list says when nobody is waiting, and a family sees only its own part" {
  play(() => {
    Cast { teacher, ann, bo, .. } = spring_term.with_releases()
    expect teacher.open_tab("/waiting")
      .is_visible("Nobody is waiting. A family joins on its Openings screen.")

    bo.join(45, :friday)
    alone = bo.client.send(Server.waiting.of_family(bo.family_id))
    bo.leave()
    ann.join(30, :wednesday)
    bo.join(45, :friday)
    expect bo.client.send(Server.waiting.of_family(bo.family_id)) == alone
    expect bo.client.send(Server.waiting.of_family(ann.family_id)) fails e and e.kind is :not_found
    expect bo.client.send(Server.waiting.list()) fails e and e.kind is :forbidden
    for screen in ["", "/openings"] { expect not bo.open_tab(screen).screen().contains("Ada") }
  })
}
