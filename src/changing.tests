// Changing a makeup's time or length in one step.
import calls { Seen }
import tasks
import server/backend { fake_user }
import server/private_rows { Private }
import server/saved_state { fake_tx }
import server/scenarios { checkpoint, kill, start, wait }
import ./cancellations
import ./emails { mail_to }
import ./families
import ./lesson { between, Lesson, makeup, march, weekly }
import ./lessons
import ./main { play }
import ./makeups
import ./minutes
import ./spring_term { Cast, not_open, on_the_morning }
import ./state { Period, Profile, State }
import ./week
import ../share/times

with scenarios

test "a family with no minutes moves its makeup, which then shows once, and nobody is emailed" {
  play(() => {
    Cast { teacher, ann, bo, cy } = spring_term.with_releases()
    since = checkpoint()
    ann.book(9, between(1530, 1600))
    expect ann.balance() == 0
    ann.change(9, 17, between(1630, 1700))
    expect ann.balance() == 0 and ann.makeups() == ["17 4:30 PM to 5:00 PM"]
    entries = ann.client.send(Server.minutes.statement(ann.family_id)).entries
    expect entries.filter(it => it.what == "Ada's makeup").map(it => (it.date.day, it.minutes))
      == [(17, -30)]

    days = [9, 17].flat_map(day => teacher.send(Server.week.around(march(day))).days)
    shown = days.flat_map(day => day.appointments.map(it => it.listed.lesson))
    expect shown.filter(it => it.kind is :makeup).map(it => (it.date.day, it.span))
      == [(17, between(1630, 1700))]

    expect cy.openings(9) == [between(1500, 1615)]
    bo.reclaim(9)
    wait(1m)
    expect since.outgoing_calls("MAIL").is_empty()
  })
}

test "a makeup may overlap its old time, and costs or returns the difference" {
  play(() => {
    Cast { teacher, cy, .. } = spring_term.with_releases()
    cy.book(9, between(1500, 1545))
    expect cy.balance() == 15
    for (end, left) in [(1600, 15), (1615, 0), (1545, 30)] {
      cy.change(9, 9, between(1515, end))
      expect cy.balance() == left and cy.makeups() == ["9 {between(1515, end).in_words()}"]
      coles = teacher.send(Server.families.list()).first_where(it => it.id == cy.family_id)
      expect coles?.owed == 60
    }
  })
}

test "a change that couldn't be booked is refused, and leaves the makeup as it was" {
  play(() => {
    Cast { teacher, ann, .. } = spring_term.with_releases()
    ann.book(17, between(1600, 1630))
    for client in [copy ann.client, copy teacher] {
      expect client.send(ann.changing(17, 17, between(1600, 1645))) fails e
        and e.message == "That takes 15 more minutes, and the family has 0."
      for (day, span) in [
        (17, between(1645, 1715)), (9, between(1500, 1530)), (16, between(1530, 1600)),
      ] {
        expect client.send(ann.changing(17, day, span)) fails e and e.message == not_open
      }
    }

    expect ann.makeups() == ["17 4:00 PM to 4:30 PM"] and ann.balance() == 0
  })
}

test "the time that a makeup leaves goes to the waiting list, and can't be taken back while held" {
  play(() => {
    Cast { teacher, ann, bo, .. } = spring_term.with_releases()
    ann.book(17, between(1600, 1630))
    since = checkpoint()
    bo.join(45, :wednesday)
    expect bo.offered() == ""
    ann.change(17, 9, between(1530, 1600))
    expect bo.offered() == "Ben 17 4:00 PM to 4:45 PM"
    expect mail_to("bo", since).size == 1 and mail_to("ann", since).is_empty()

    for client in [copy ann.client, copy teacher] {
      expect client.send(ann.changing(9, 17, between(1630, 1700))) fails e and e.message == not_open
    }

    ann.change(9, 17, between(1645, 1700))
    bo.accept()
  })
}

test "the teacher changes a makeup, and its pupil is still waiting" {
  play(() => {
    cast = spring_term.with_releases()
    Cast { teacher, cy, .. } = cast
    cy.book(9, between(1500, 1530))
    cy.join(30, :friday)
    teacher.send(cy.changing(9, 9, between(1545, 1615)))
    expect cy.makeups() == ["9 3:45 PM to 4:15 PM"]
    expect cast.in_line() == ["Cleo"] and cy.balance() == 30
  })
}

test "only a booked makeup can be changed, and not by another family" {
  play(() => {
    cast = spring_term.with_releases()
    Cast { teacher, bo, cy, .. } = cast
    cy.book(9, between(1500, 1530))
    expect bo.client.send(cy.changing(9, 9, between(1530, 1600))) fails e and e.kind is :not_found

    if each(false, true) {
      cast.cancel(cy, 9, :makeup)
    } else {
      wait(24h * 8)
      cy.client.send(Server.lessons.release(cy.lesson(9, :makeup), true))
    }

    for seen in [cy.lesson(9, :makeup), cy.lesson(10)] {
      changing = Server.makeups.change(seen, march(9), times.on_the_clock(930), 30)
      expect teacher.send(changing) fails e and e.message == "Only a booked makeup can be changed."
    }
  })
}

test "a makeup can't be changed once it has started" {
  play(() => {
    Cast { teacher, cy, .. } = spring_term.with_releases()
    cy.book(9, between(1500, 1530))
    changing = cy.changing(9, 9, between(1545, 1615))
    wait(24h * 8 + 6h + 5m)
    for client in [copy cy.client, copy teacher] {
      expect client.send(changing) fails e and e.message == "That lesson has already started."
    }
  })
}

// ## Notice

const too_late =
  "That makeup's deadline has passed, so you can't change it. Please ask the teacher."

test "inside the notice, only the teacher can move, shorten or lengthen a makeup" {
  play(() => {
    Cast { teacher, ann, .. } = on_the_morning(:ann, between(1530, 1600))
    expect ann.client.send(Server.makeups.alternatives(ann.lesson(9, :makeup))) fails e
      and e.message == too_late
    for (day, span) in [
      (9, between(1530, 1545)), (9, between(1545, 1615)), (17, between(1600, 1630)),
    ] {
      expect ann.change(9, day, span) fails e and e.message == too_late
    }

    teacher.send(ann.changing(9, 9, between(1545, 1600)))
    expect ann.balance() == 15
    expect ann.change(9, 9, between(1545, 1615)) fails e and e.message == too_late
    teacher.send(ann.changing(9, 9, between(1545, 1615)))
    expect ann.balance() == 0
  })
}

test "the teacher can waive the notice for a makeup that's released late" {
  play(() => {
    Cast { teacher, ann, .. } = on_the_morning(:ann, between(1530, 1600))
    ann.client.send(Server.lessons.release(ann.lesson(9, :makeup), true))
    expect ann.balance() == 0
    teacher.send(Server.cancellations.waive_notice(ann.lesson(9, :makeup)))
    expect ann.balance() == 30
  })
}

test "a makeup that's moved in time, or by the teacher, has the deadline of its new time" {
  play(() => {
    Cast { teacher, ann, .. } = spring_term.with_releases()
    ann.book(9, between(1530, 1600))
    is_by_teacher = each(false, true)
    if is_by_teacher { wait(24h * 8 + 1h) }
    client = if is_by_teacher { copy teacher } else { copy ann.client }
    client.send(ann.changing(9, 17, between(1600, 1630)))
    wait(24h * if is_by_teacher { 1 } else { 9 })
    ann.client.send(Server.lessons.release(ann.lesson(17, :makeup), false))
    expect ann.balance() == 30
  })
}

test "with notice, a makeup can be shortened as it's moved to a time that's close" {
  play(() => {
    Cast { ann, .. } = spring_term.with_releases()
    ann.book(17, between(1600, 1630))
    wait(24h * 8 + 1h)
    ann.change(17, 9, between(1530, 1545))
    expect ann.balance() == 15
  })
}

// No route makes such a makeup any more, so this has no server.
test "a makeup that was already changed late stays past its deadline" {
  var db = State {}
  db.periods.put("term", Period { kind: :term, name: "Term", first: march(1), last: march(26) })
  db.parents.put("ann", Private("ames", Profile { name: "Ann" }))
  db.diary.set("earned", weekly("ames", between(1400, 1430), :released))
  db.diary.set("vacancy", weekly("bell", between(1500, 1600), :released))
  db.diary.set("late", Lesson { ..makeup("ames", between(1500, 1530)), was_changed_late: true })
  var tx = fake_tx("ann", march(1).start_of_day())
  (ann, half_past) = (fake_user("ann"), times.on_the_clock(930))
  saved = db.diary.lessons.get("late") else never
  seen = Seen.of(lessons.listed(db, "late", saved, "Ada", tx.now).lesson)

  expect makeups.change(ann, edit db, edit tx, seen, march(9), half_past, 30) fails calls.CallError(
    e
  ) and e.message == too_late
  expect lessons.release(ann, edit db, edit tx, seen, false) fails calls.CallError(e)
    and e.message.starts_with("It's now too late to get minutes")
  lessons.release(ann, edit db, edit tx, seen, true)
  expect db.diary.balance("ames").minutes() == 0
}

// ## Races and crashes

test "of two changes and a giving back that race for one makeup, just one succeeds" {
  play(() => {
    Cast { teacher, cy, .. } = spring_term.with_releases()
    cy.book(9, between(1500, 1530))
    attempts = [
      (copy cy.client, cy.changing(9, 9, between(1530, 1615))),
      (copy teacher, cy.changing(9, 9, between(1515, 1530))),
      (copy teacher, Server.cancellations.give_back(cy.lesson(9, :makeup))),
    ]
    simulate(only: [], () => {
      replies = tasks.map_index(attempts.size, i => attempts[i].0.post_call(attempts[i].1))
      expect replies.count(reply => reply.status() == 200) == 1
      expect (cy.makeups(), cy.balance()) == match replies.find_where(it => it.status() == 200) {
        some(0) => (["9 3:30 PM to 4:15 PM"], 15)
        some(1) => (["9 3:15 PM to 3:30 PM"], 45)
        else => ([], 60)
      }
    })
  })
}

test "a change that loses a race for its new time keeps the old one" {
  play(() => {
    Cast { ann, bo, .. } = spring_term.with_releases()
    ann.book(9, between(1530, 1600))
    attempts = [
      (copy ann.client, ann.changing(9, 17, between(1630, 1700))),
      (copy bo.client, bo.booking(17, between(1600, 1645))),
    ]
    simulate(only: [], () => {
      replies = tasks.map_index(attempts.size, i => attempts[i].0.post_call(attempts[i].1))
      expect replies.count(reply => reply.status() == 200) == 1 and ann.balance() == 0
      is_moved = replies[0].status() == 200
      expect ann.makeups()
        == [if is_moved { "17 4:30 PM to 5:00 PM" } else { "9 3:30 PM to 4:00 PM" }]
    })
  })
}

test "a change is saved whole or not at all, through crashes, a failing disk and a restart" {
  play(() => {
    Cast { bo, .. } = spring_term.with_releases()
    bo.book(9, between(1500, 1530))
    (same_call, changing) =
      (bo.client.with_header("idempotency-key", "once"), bo.changing(9, 17, between(1600, 1645)))
    _ = simulate(() => same_call.post_call(changing))
    kill()
    start([])
    found = (bo.makeups(), bo.balance())
    expect found == (["9 3:00 PM to 3:30 PM"], 15) or found == (["17 4:00 PM to 4:45 PM"], 0)
    same_call.send(changing)
    expect bo.makeups() == ["17 4:00 PM to 4:45 PM"] and bo.balance() == 0
  })
}
