import test_tabs { css }
import server/scenarios { wait }
import ./lesson { between }
import ./main { play }
import ./spring_term { Cast }

with scenarios

// It's March 10. Cy has earned 120 minutes, used 45 and booked 15. Ann has 60, and Bo has 45.
fn mid_term() -> Cast {
  cast = spring_term.with_releases()
  cast.cy.release(24)
  cast.ann.release(16)
  cast.cy.book(9, between(1500, 1545))
  cast.cy.book(16, between(1500, 1515))
  wait(24h * 9)
  cast
}

test "a statement accounts for every minute" with test_tabs {
  play(() => {
    Cast { teacher, cy, .. } = mid_term()
    teacher.send(Server.minutes.adjust(cy.family_id, -10, "Ran over"))
    tab = cy.open_tab("/minutes")
    expect tab.texts(css(".stats dt")) == ["Earned", "Adjusted", "Used", "Booked", "Left to spend"]
    expect tab.texts(css(".stats dd")) == ["120 min", "-10 min", "45 min", "15 min", "50 min"]
    expect tab.texts(css("td:nth-child(3)")) == ["+60", "+60", "-15", "-10", "-45"]
    expect tab.texts(css("td:nth-child(2)"))[1..4]
      == ["Cleo's lesson, released", "Cleo's makeup", "From the teacher: Ran over"]
    expect not tab.is_visible("Adjust the balance")
    expect cy.client.send(Server.minutes.adjust(cy.family_id, 60, "Why not")) fails e
      and e.kind is :forbidden
  })
}

test "the teacher owes what's unspent, and the makeups that she hasn't yet taught" with test_tabs {
  play(() => {
    tab = mid_term().teacher.open_tab("/families")
    expect tab.texts(css(".stats dd")) == ["165 min", "15 min", "180 min"]
    expect tab.texts(css("td")).join(" ") == "Ames Ada 60 0 60 Bell Ben 45 0 45 Cole Cleo 60 15 75"

    tab.click("Add a family")
    tab.type("Surname", "Dunn")
    tab.click("Add")
    expect tab.is_visible("Dunn family") and tab.is_visible("Add a pupil")
  })
}

test "the teacher can write off a balance, but no more, and that uses its credit" with test_tabs {
  play(() => {
    Cast { teacher, ann, .. } = spring_term.with_releases()
    tab = teacher.open_tab("/families/{ann.family_id}/minutes")
    tab.click("Adjust the balance")
    tab.type("Minutes to add", "-35")
    tab.type("Reason", "Refunded")
    tab.click("Adjust")
    expect tab.is_visible("They have only 30 minutes.")
    tab.type("Minutes to add", "-30")
    tab.click("Adjust")
    expect ann.balance() == 0
    expect ann.reclaim(9) fails e and e.message.ends_with("Its minutes have been spent.")
  })
}
