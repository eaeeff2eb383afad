import tasks
import test_tabs { css }
import server/scenarios { becomes_true, kill, start, wait }
import ./lesson { between, march }
import ./lessons
import ./main { play }
import ./spring_term { Cast }
import ./studio { Dates }

with scenarios

test "two short lessons make room for a long one, and then neither can be reclaimed" {
  play(() => {
    Cast { ann, bo, cy, .. } = spring_term.with_releases()
    expect cy.all_openings() == [between(1500, 1615)]
    cy.book(9, between(1515, 1615))
    expect cy.balance() == 0 and cy.all_openings() == [between(1500, 1515)]
    expect ann.reclaim(9) fails e and e.message.ends_with("Its time has been taken.")
    expect bo.reclaim(9) fails e and e.message.ends_with("Its time has been taken.")
    expect cy.reclaim(17) fails e and e.message.ends_with("Its minutes have been spent.")

    // Releasing the makeup frees both its time and its minutes.
    cy.client.send(Server.lessons.release(cy.lesson(9, :makeup), false))
    bo.reclaim(9)
    cy.reclaim(17)
  })
}

test "a caller can't book what the page wouldn't offer" {
  play(() => {
    Cast { teacher, ann, bo, cy } = spring_term.with_releases()
    expect cy.book(9, between(1455, 1525)) fails e and e.message == not_open
    expect cy.book(9, between(1550, 1620)) fails e and e.message == not_open
    expect cy.book(16, between(1500, 1530)) fails e and e.message == not_open
    expect cy.book(30, between(1500, 1530)) fails e and e.message == not_open
    expect ann.book(9, between(1500, 1530)) fails e and e.message == not_open
    expect bo.client.send(cy.booking(9, between(1500, 1530))) fails e and e.kind is :not_found
    for client in [copy ann.client, copy teacher] {
      expect client.send(ann.booking(9, between(1530, 1605))) fails e
        and e.message == "That takes 35 minutes, and the family has 30."
    }
  })
}

test "an opening shrinks as its time goes by" {
  play(() => {
    Cast { cy, .. } = spring_term.with_releases()
    wait(24h * 8 + 6h + 32m)
    expect cy.all_openings() == [between(1535, 1615)]
    expect cy.book(9, between(1530, 1600)) fails e and e.message == "That time has already passed."
    wait(30m)
    expect cy.all_openings().is_empty()
  })
}

test "a break that starts today covers a vacancy that's under way" {
  play(() => {
    cast = spring_term.with_releases()
    Cast { teacher, ann, bo, .. } = cast
    ann.book(17, between(1630, 1700))
    wait(24h * 16 + 7h + 5m)
    ill = Dates { kind: :time_off, name: "Ill", first: march(17), last: march(19) }
    expect teacher.send(Server.studio.add_period(none, ill)) fails e
      and e.message == "The makeup on Wed, Mar 17 at 4:30 PM needs that time. Give it back first."

    cast.cancel(ann, 17, :makeup)
    teacher.send(Server.studio.add_period(none, ill))
    expect bo.all_openings().is_empty()
    expect bo.book(17, between(1610, 1630)) fails e and e.message == not_open
    expect cast.undo(ann, 17, :makeup) fails e
      and e.message == "That's now a day off, so that lesson can't be put back."
  })
}

test "a makeup that's released late frees its time, and its minutes are lost" {
  play(() => {
    Cast { cy, .. } = spring_term.with_releases()
    cy.book(9, between(1500, 1545))
    wait(24h * 8)
    cy.client.send(Server.lessons.release(cy.lesson(9, :makeup), true))
    expect cy.balance() == 15 and cy.all_openings() == [between(1500, 1615)]
  })
}

test "of two bookings and a reclaim that race for one time, just one succeeds" {
  play(() => {
    Cast { ann, bo, cy, .. } = spring_term.with_releases()
    attempts = [
      (copy ann.client, ann.booking(9, between(1530, 1600))),
      (copy cy.client, cy.booking(9, between(1545, 1615))),
      (copy bo.client, Server.lessons.reclaim(bo.lesson(9))),
    ]
    simulate(only: [], () => {
      replies = tasks.map_index(attempts.size, i => attempts[i].0.post_call(attempts[i].1))
      expect replies.count(reply => reply.status() == 200) == 1
    })
  })
}

test "a parent and the teacher can't both spend the same minutes" {
  play(() => {
    Cast { teacher, ann, .. } = spring_term.with_releases()
    attempts = [
      (copy ann.client, ann.booking(9, between(1530, 1600))),
      (copy teacher, ann.booking(17, between(1600, 1630))),
    ]
    simulate(only: [], () => {
      replies = tasks.map_index(attempts.size, i => attempts[i].0.post_call(attempts[i].1))
      expect replies.count(reply => reply.status() == 200) == 1 and ann.balance() == 0
    })
  })
}

test "a makeup is paid for once, through crashes, a failing disk and a restart" {
  play(() => {
    Cast { cy, .. } = spring_term.with_releases()
    (same_call, booking) =
      (cy.client.with_header("idempotency-key", "once"), cy.booking(9, between(1500, 1530)))
    _ = simulate(() => same_call.post_call(booking))
    same_call.send(booking)
    kill()
    start([])
    expect cy.balance() == 30 and cy.all_openings() == [between(1530, 1615)]
  })
}

// ## Through the page

test "a parent chooses a length and a start, and sees what's left" with test_tabs {
  play(() => {
    tab = spring_term.with_releases().cy.open_tab("/openings")
    expect tab.texts(css(".openings :is(h2, p, .badge)"))
      == ["Tue, Mar 9", "3:00 – 4:15 PM", "75 minutes"]
    tab.click("Book on Tue, Mar 9 from 3:00 PM")
    expect tab.is_visible("This spends 60 of your 60 minutes, and leaves 0.")
    tab.type("Length", "15 minutes")
    tab.type("Starts at", "4:00 PM")
    tab.type("Length", "45 minutes")
    expect tab.texts(css(".placement .is-makeup")) == ["3:30 – 4:15 PM"]
    drawn = tab.attribute(css(".placement .is-makeup"), "style") else ""
    expect drawn.contains("start: 40%") and drawn.contains("width: 60%")
    expect tab.is_visible("This spends 45 of your 60 minutes, and leaves 15.")

    tab.click("Book the makeup")
    expect tab.texts(css(".openings p")) == ["3:00 – 3:30 PM"]
      and tab.texts(css("hgroup strong")) == ["15 minutes"]
    tab.click("Lessons")
    expect tab.texts(css(".lessons p"))[1] == "Cleo 3:30 – 4:15 PM Makeup"
  })
}

test "a family with no minutes sees the openings, but can't book" with test_tabs {
  play(() => {
    Cast { ann, bo, .. } = spring_term.begin()
    bo.release(9)
    expect ann.open_tab("/openings").is_disabled("Book on Tue, Mar 9 from 3:30 PM")
    expect ann.book(9, between(1530, 1545)) fails e and e.message.ends_with("the family has 0.")
  })
}

test "of two parents who choose one opening, the slower is told" with test_tabs {
  play(() => {
    Cast { bo, cy, .. } = spring_term.with_releases()
    tab = cy.open_tab("/openings")
    tab.click("Book on Tue, Mar 9 from 3:00 PM")
    bo.book(9, between(1500, 1515))
    expect becomes_true(5s, () => tab.has_text(css(".openings"), "3:15 – 4:15 PM"))
    tab.click("Book the makeup")
    expect tab.has_text(css("dialog"), not_open) and cy.balance() == 60
  })
}

test "a makeup is booked once, whatever the network does" with test_tabs {
  play(() => {
    Cast { bo, .. } = spring_term.with_releases()
    tab = bo.open_tab("/openings")
    tab.click("Book on Tue, Mar 9 from 3:00 PM")
    tab.set_network(each(:lost_request(1), :lost_reply(1), :repeat(5s)))
    tab.click("Book the makeup")
    wait(45s)
    expect bo.balance() == 15 and tab.count(css("dialog")) == 0
  })
}

test "a parent is warned when a makeup couldn't be released in time" with test_tabs {
  play(() => {
    Cast { cy, .. } = spring_term.with_releases()
    hours = each(5, 7)  // The deadline is at 3:00 on the 8th.
    wait(24h * 7 + 1h * hours)
    tab = cy.open_tab("/openings")
    tab.click("Book on Tue, Mar 9 from 3:00 PM")
    expect tab.has_text(css("dialog"), "This is at short notice.") == (hours == 7)
  })
}
