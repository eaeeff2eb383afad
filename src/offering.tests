import calls { Edit }
import tasks
import server/scenarios { checkpoint, wait }
import ./cancellations
import ./emails { mail_to }
import ./lesson { between, march }
import ./lessons
import ./main { play }
import ./minutes
import ./pupils
import ./spring_term { asking, Cast, not_open, Parent, weekly_time }
import ./studio { Dates, Notice }
import ./waiting
import ./families

with scenarios

// Whether the family's offer lasts until that minute of March, on a clock in UTC.
fn Parent.has_until(self, day: Int, since_midnight: Duration) -> Bool {
  due = march(day).start_of_day() + since_midnight
  @offer() is some(offer) and due <= offer.deadline < due + 1m
}

test "held time is neither shown to other families nor booked for them" {
  play(() => {
    cast = spring_term.with_releases()
    Cast { teacher, ann, bo, cy } = cast
    cy.join(45, :tuesday, between(1515, 1800))
    expect cy.offered() == "Cleo 9 3:15 PM to 4:00 PM" and cy.has_until(1, 21h)
    expect cy.balance() == 60 and teacher.send(Server.families.list()).sum(it => it.owed) == 135
    expect bo.openings(9) == [between(1500, 1515)] and ann.openings(9) == [between(1600, 1615)]
    expect cy.openings(9) == [between(1500, 1615)]
    for client in [copy bo.client, copy teacher] {
      expect client.send(bo.booking(9, between(1500, 1530))) fails e and e.message == not_open
    }

    // That the Ameses couldn't pay doesn't give away that the time is only held.
    expect ann.book(9, between(1530, 1615)) fails e and e.message == not_open

    cy.book(9, between(1600, 1615))
    expect cast.in_line().is_empty() and bo.openings(9) == [between(1500, 1530)]
  })
}

test "an offer stops neither a reclaim nor a break, and its pupil keeps their place" {
  play(() => {
    cast = spring_term.with_releases()
    Cast { teacher, ann, bo, cy } = cast
    ann.join(30, :wednesday)
    expect ann.offered() == "Ada 17 4:00 PM to 4:30 PM"
    cy.reclaim(17)
    expect ann.offered() == "" and cast.in_line() == ["Ada"]
    cy.release(17)
    expect ann.offered() == "Ada 17 4:00 PM to 4:30 PM"

    recital = Dates { kind: :time_off, name: "Recital", first: march(17), last: march(17) }
    question = teacher.post_call(Server.studio.add_period(none, recital))
    expect question.text_at("message")
      == "This would remove 1 released or canceled lesson, which earned 60 minutes."
    teacher.send(Server.studio.add_period(question.text_at("code"), recital))
    expect ann.offered() == "" and cast.in_line() == ["Ada"]
    expect [ann.balance(), bo.balance(), cy.balance()] == [30, 45, 0]
  })
}

test "an offer needs the minutes, and isn't taken for someone further up the list" {
  play(() => {
    Cast { teacher, ann, bo, .. } = spring_term.with_releases()
    ann.join(45, :wednesday)
    bo.join(45, :wednesday)
    expect ann.offered() == "" and bo.offered() == "Ben 17 4:00 PM to 4:45 PM"
    teacher.send(Server.minutes.adjust(ann.family_id, 15, "Owed"))
    expect ann.offered() == "" and bo.offered() == "Ben 17 4:00 PM to 4:45 PM"
    teacher.send(Server.minutes.adjust(bo.family_id, -15, "A slip"))
    expect ann.offered() == "Ada 17 4:00 PM to 4:45 PM" and bo.offered() == ""
  })
}

test "an offer isn't moved for a better time, but is when its request no longer fits" {
  play(() => {
    cast = spring_term.with_releases()
    Cast { ann, bo, cy, .. } = cast
    ann.join(30, :wednesday)
    bo.join(45, :wednesday)
    ann.ask_for(asking(30, :wednesday, between(1630, 1800)))
    expect ann.offered() == "Ada 17 4:30 PM to 5:00 PM" and bo.offered() == ""
    expect cast.in_line() == ["Ada", "Ben"]

    standing = ann.offer()
    ann.ask_for(asking(30, :wednesday))
    cy.release(10)
    expect ann.offer() == standing and bo.offered() == "Ben 10 4:00 PM to 4:45 PM"
  })
}

test "changing a request and changing it back gets a new offer, with its own time and email" {
  play(() => {
    (bo, since) = (spring_term.with_releases().bo, checkpoint())
    bo.join(45, :wednesday)
    expect bo.offered() == "Ben 17 4:00 PM to 4:45 PM"
    wait(11h)
    bo.ask_for(asking(45, :friday))
    expect bo.offered() == ""
    bo.ask_for(asking(45, :wednesday))
    expect bo.offered() == "Ben 17 4:00 PM to 4:45 PM" and bo.has_until(2, 8h)
    expect mail_to("bo", since).size == 2
  })
}

test "a time is offered only while it's three hours off, and until an hour before it" {
  play(() => {
    Cast { ann, cy, .. } = spring_term.with_releases()
    ann.reclaim(9)
    cy.join(30, :tuesday, between(1500, 1530))
    expect cy.offered() == ""
    is_in_time = each(true, false)
    wait(if is_in_time { 26h + 55m } else { 27h + 5m })
    ann.client.send(Server.lessons.release(ann.lesson(2), true))
    if is_in_time {
      expect cy.offered() == "Cleo 2 3:00 PM to 3:30 PM" and cy.has_until(2, 14h)
      expect cy.offer()?.is_short_notice == true
      wait(2h)
      ann.release(16)
      expect cy.offered() == "Cleo 2 3:00 PM to 3:30 PM"
    } else {
      expect cy.offered() == ""
      cy.book(2, between(1500, 1530))
    }
  })
}

test "a new time zone moves an offer's deadline with its start" {
  play(() => {
    cast = spring_term.with_releases()
    Cast { teacher, cy, .. } = cast
    wait(24h * 8)
    cy.join(30, :tuesday, between(1500, 1530))
    (paris, karachi) = (Notice { time_zone: "Europe/Paris" }, Notice { time_zone: "Asia/Karachi" })
    _ = teacher.send(Server.studio.save_settings(none, Edit.of(Notice {}, paris)))
    expect cy.has_until(9, 13h)
    _ = teacher.send(Server.studio.save_settings(none, Edit.of(paris, karachi)))
    expect cy.offered() == "" and cast.in_line() == ["Cleo"]
  })
}

test "a day can be canceled when all that's left of it is held" {
  play(() => {
    Cast { teacher, ann, bo, cy } = spring_term.with_releases()
    long_lesson = weekly_time(:monday, between(1000, 1400))
    _ = teacher.send(Server.pupils.add(ann.family_id, "Alf", long_lesson))
    ann.client.send(Server.lessons.release(ann.lesson(1), true))
    for id in [copy bo.family_id, copy cy.family_id] {
      teacher.send(Server.minutes.adjust(id, 90, "Owed"))
    }

    bo.book(1, between(1000, 1215))
    cy.join(105, :monday, between(1215, 1400))
    wait(2h + 10m)
    expect cy.offered() == "Cleo 1 12:15 PM to 2:00 PM"
    teacher.send(Server.cancellations.cancel_day(march(1)))
    expect cy.offered() == "" and cy.balance() == 150
  })
}

test "of two who join and one who books at once, just one gets the time" {
  play(() => {
    Cast { teacher, ann, bo, .. } = spring_term.with_releases()
    attempts = [
      (
        copy ann.client,
        Server.waiting.join(ann.pupil_id, asking(30, :wednesday, between(1600, 1630))),
      ),
      (copy bo.client, Server.waiting.join(bo.pupil_id, asking(45, :wednesday))),
      (copy teacher, ann.booking(17, between(1600, 1630))),
    ]
    simulate(only: [], () => {
      replies = tasks.map_index(attempts.size, i => attempts[i].0.post_call(attempts[i].1))
      winners = [ann.offered() != "", bo.offered() != "", replies[2].status() == 200]
      expect winners.count(has_it => has_it) == 1
    })
  })
}
