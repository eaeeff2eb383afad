// Changing a makeup, through the page.
import test_tabs { BrowserTab, css }
import server/scenarios { becomes_true, wait }
import ./cancellations
import ./lesson { between }
import ./lessons
import ./main { play }
import ./spring_term { Cast, on_the_morning }

with scenarios, test_tabs

const is_stale = "That makeup has changed since you saw it. Please start again"

fn options(tab: BrowserTab, position: Int) -> List<Text> {
  tab.texts(css(".pair label:nth-child({position}) option"))
}

fn change_buttons(tab: BrowserTab) -> Int { tab.count(css("button", text: "Change")) }

test "a parent, or the teacher for them, starts from the present time and sees what's left" {
  play(() => {
    Cast { teacher, cy, .. } = spring_term.with_releases()
    cy.book(9, between(1505, 1550))
    client = if each(false, true) { copy teacher } else { copy cy.client }
    tab = client.open_tab("/families/{cy.family_id}")
    tab.click("Change Cleo's makeup on Tue, Mar 9")
    expect ["Date", "Length", "Starts at"].map(it => tab.value(it)) == ["2027-03-09", "45", "905"]
    expect tab.is_visible("This spends no more minutes, and leaves 15.")
    expect options(tab, 2).last() == "60 minutes" and tab.count(css("dialog .warning")) == 0

    tab.type("Starts at", "3:30 PM")
    tab.type("Length", "60 minutes")
    expect tab.texts(css(".placement .is-makeup")) == ["3:15 – 4:15 PM"]
    expect tab.is_visible("This spends 15 more minutes, and leaves 0.")
    tab.type("Length", "30 minutes")
    expect tab.is_visible("This returns 15 minutes, and leaves 30.")

    tab.click("Save the change")
    expect tab.is_visible("Changed to Tue, Mar 9, 3:15 – 3:45 PM.")
      and tab.count(css("dialog")) == 0
    expect tab.texts(css(".lessons p")).filter(it => it.ends_with("Makeup"))
      == ["Cleo 3:15 – 3:45 PM Makeup"]
    expect tab.texts(css(".balance p")) == ["30 minutes"]
  })
}

test "a family with no minutes chooses among the dates, and each of a day's openings" {
  play(() => {
    Cast { ann, bo, .. } = spring_term.with_releases()
    ann.book(9, between(1530, 1600))
    bo.book(17, between(1620, 1640))
    tab = ann.open_tab()
    tab.click("Change Ada's makeup on Tue, Mar 9")
    expect options(tab, 1) == ["Tue, Mar 9", "Wed, Mar 17"]
    expect options(tab, 3) == ["3:30 PM", "3:35 PM", "3:40 PM", "3:45 PM"]

    tab.type("Date", "Wed, Mar 17")
    expect options(tab, 2) == ["15 minutes", "20 minutes"] and tab.value("Length") == "20"
    expect options(tab, 3) == ["4:00 PM", "4:40 PM"]
    tab.type("Date", "Tue, Mar 9")
    expect tab.value("Length") == "30"
    tab.type("Date", "Wed, Mar 17")
    tab.type("Starts at", "4:40 PM")
    tab.click("Save the change")
    expect ann.makeups() == ["17 4:40 PM to 5:00 PM"] and ann.balance() == 10
  })
}

test "only the makeup has the button, and saving is refused once it has been given back" {
  play(() => {
    Cast { teacher, cy, .. } = spring_term.with_releases()
    cy.book(9, between(1500, 1530))
    tab = cy.open_tab()
    expect change_buttons(tab) == 1 and tab.count(css(".lessons li")) == 5
    tab.click("Change Cleo's makeup on Tue, Mar 9")
    tab.type("Starts at", "3:30 PM")
    teacher.send(Server.cancellations.give_back(cy.lesson(9, :makeup)))
    expect becomes_true(5s, () => tab.count(css(".lessons li")) == 4)
    tab.click("Save the change")
    expect tab.has_text(css("dialog"), is_stale)
    expect cy.makeups().is_empty() and cy.balance() == 60
  })
}

test "a form doesn't undo someone else's change, however often it's saved" {
  play(() => {
    Cast { teacher, cy, .. } = spring_term.with_releases()
    cy.book(9, between(1500, 1530))
    tab = cy.open_tab()
    tab.click("Change Cleo's makeup on Tue, Mar 9")
    tab.type("Starts at", "3:15 PM")
    teacher.send(cy.changing(9, 9, between(1545, 1615)))
    for _ in 0..2 {
      wait(5s)
      tab.click("Save the change")
      expect tab.has_text(css("dialog"), is_stale)
    }

    expect cy.makeups() == ["9 3:45 PM to 4:15 PM"]
    tab.click("Cancel")
    tab.click("Change Cleo's makeup on Tue, Mar 9")
    expect tab.texts(css(".placement .is-makeup")) == ["3:45 – 4:15 PM"]
  })
}

test "a makeup has no button once it's released, is canceled or has started" {
  play(() => {
    cast = on_the_morning(:ann, between(1530, 1600))
    Cast { teacher, ann, .. } = cast
    address: Text = "/families/{ann.family_id}"
    expect change_buttons(teacher.open_tab(address)) == 1
    match each(0, 1, 2) {
      0 => ann.client.send(Server.lessons.release(ann.lesson(9, :makeup), true))
      1 => cast.cancel(ann, 9, :makeup)
      else => wait(5h + 31m)
    }

    expect change_buttons(teacher.open_tab(address)) == 0 and change_buttons(ann.open_tab()) == 0
  })
}

test "inside the notice, a parent has no button, and is told to ask the teacher, who has one" {
  play(() => {
    Cast { teacher, ann, .. } = on_the_morning(:ann, between(1530, 1600))
    office = teacher.open_tab("/families/{ann.family_id}")
    office.click("Change Ada's makeup on Tue, Mar 9")
    expect options(office, 2).first() == "15 minutes"
    expect office.has_text(css("dialog"), "This is at short notice.")

    tab = ann.open_tab()
    expect change_buttons(tab) == 0
    expect tab.is_visible(
      "It's too late to get minutes for this one. To change it, ask the teacher."
    )
    expect not office.screen().contains("ask the teacher")
  })
}

test "a form that's saved after the deadline is refused, and the teacher can make the change" {
  play(() => {
    Cast { teacher, ann, bo, cy } = spring_term.with_releases()
    ann.release(23)
    bo.release(23)
    cy.book(9, between(1500, 1515))
    wait(24h * 7 + 5h + 57m)
    tab = cy.open_tab()
    tab.click("Change Cleo's makeup on Tue, Mar 9")
    tab.type("Date", "Tue, Mar 23")
    tab.type("Length", "60 minutes")
    wait(4m)
    tab.click("Save the change")
    expect cy.makeups() == ["9 3:00 PM to 3:15 PM"] and cy.balance() == 45
    expect tab.has_text(css("dialog"), "Please ask the teacher.")
    tab.click("Cancel")
    expect change_buttons(tab) == 0

    teacher.send(cy.changing(9, 23, between(1500, 1600)))
    expect cy.balance() == 0
    cy.client.send(Server.lessons.release(cy.lesson(23, :makeup), false))
    expect cy.balance() == 60
  })
}

test "the form starts from the present time even if that could no longer be booked" {
  play(() => {
    cast = on_the_morning(:ann, between(1530, 1600))
    Cast { teacher, ann, cy, .. } = cast
    ann.client.send(Server.lessons.release(ann.lesson(9, :makeup), true))
    cy.book(9, between(1515, 1545))
    cast.cancel(ann, 9, :makeup)
    tab = teacher.open_tab("/families/{cy.family_id}")
    tab.click("Change Cleo's makeup on Tue, Mar 9")
    expect tab.value("Starts at") == "915" and options(tab, 3) == ["3:00 PM", "3:15 PM"]
    tab.type("Starts at", "3:00 PM")
    tab.click("Save the change")
    expect cy.makeups() == ["9 3:00 PM to 3:30 PM"]
  })
}

test "a makeup is changed once, whatever the network does" {
  play(() => {
    Cast { cy, .. } = spring_term.with_releases()
    cy.book(9, between(1500, 1530))
    tab = cy.open_tab()
    tab.click("Change Cleo's makeup on Tue, Mar 9")
    tab.type("Length", "45 minutes")
    tab.set_network(each(:lost_request(1), :lost_reply(1), :repeat(5s)))
    tab.click("Save the change")
    wait(45s)
    expect cy.balance() == 15 and tab.count(css("dialog")) == 0
  })
}
