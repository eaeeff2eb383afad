// "Book it", "No thanks" and saying nothing.
import calls { Seen }
import tasks
import server/scenarios { kill, start, wait }
import ./leaving
import ./lesson { between }
import ./main { play }
import ./pupils
import ./spring_term { ada_and_then_ben, asking, Cast, Parent, weekly_time }
import ./waiting { ShownOffer }
import ./lessons

with scenarios

test "booking an offer makes an ordinary makeup, and takes the pupil off the list" {
  play(() => {
    cast = spring_term.with_releases()
    cy = cast.cy
    cy.join(45, :tuesday, between(1515, 1800))
    Parent { ..cy, client: if each(true, false) { cast.teacher } else { cy.client } }.accept()
    expect cy.balance() == 15 and cast.in_line().is_empty()
    expect cy.lesson(9, :makeup).value.span == between(1515, 1600)
  })
}

test "after a no, the time goes to the next in line, and that date isn't offered again" {
  play(() => {
    cast = ada_and_then_ben()
    Cast { ann, bo, cy, .. } = cast
    ann.decline()
    expect ann.offered() == "" and bo.offered() == "Ben 17 4:00 PM to 4:45 PM"
    cy.release(24)
    expect ann.offered() == "Ada 24 4:00 PM to 4:30 PM"

    ann.decline()
    bo.leave()
    ann.ask_for(asking(15, :wednesday))
    expect ann.offered() == "" and cast.in_line() == ["Ada"]
    if each(true, false) {
      ann.book(17, between(1600, 1630))
    } else {
      ann.leave()
      ann.join(30, :wednesday)
      expect ann.offered() == "Ada 17 4:00 PM to 4:30 PM"
    }
  })
}

test "an offer lapses, even after a restart, and a second lapse takes the pupil off the list" {
  play(() => {
    cast = ada_and_then_ben()
    Cast { ann, bo, cy, .. } = cast
    old_offer = ann.seen_offer()
    wait(3h)
    kill()
    start([])
    wait(9h + 1m)
    expect bo.offered() == "Ben 17 4:00 PM to 4:45 PM"
    expect ann.client.send(Server.waiting.accept(old_offer)) fails e
      and e.message == "That offer has ended."

    wait(13h)
    expect ann.offered() == "" and bo.offered() == "" and cast.in_line() == ["Ada", "Ben"]
    expect ann.openings(17) == [between(1600, 1700)] and bo.openings(17) == [between(1600, 1700)]
    cy.release(24)
    expect ann.offered() == "Ada 24 4:00 PM to 4:30 PM"
    wait(12h + 1m)
    expect cast.in_line() == ["Ben"] and bo.offered() == "Ben 24 4:00 PM to 4:45 PM"
  })
}

test "an offer that lapsed while the server was down is passed on, with its full time" {
  play(() => {
    Cast { ann, bo, .. } = ada_and_then_ben()
    kill()
    wait(48h)
    start([])
    wait(11h + 59m)
    expect ann.offered() == "" and bo.offered() == "Ben 17 4:00 PM to 4:45 PM"
  })
}

test "brothers and sisters take turns, and a pupil with an offer can be removed" {
  play(() => {
    Cast { teacher, ann, cy, .. } = spring_term.with_releases()
    thursdays = weekly_time(:thursday, between(1600, 1630))
    cal = Parent { ..cy, pupil_id: teacher.send(Server.pupils.add(cy.family_id, "Cal", thursdays)) }
    cy.join(30, :tuesday)
    cal.join(30, :tuesday)
    expect teacher.send(Server.waiting.list()).map(it => it.offer is not none) == [true, false]
    expect cy.offered() == "Cleo 9 3:00 PM to 3:30 PM"
    cy.accept()
    expect cy.balance() == 30 and cy.offered() == "Cal 9 3:30 PM to 4:00 PM"
    teacher.send(Server.leaving.remove_pupil(cal.pupil_id))
    expect ann.openings(9) == [between(1530, 1615)]
  })
}

test "an answer is only for the offer that was shown, and only from its family" {
  play(() => {
    Cast { ann, bo, .. } = ada_and_then_ben()
    first = ann.seen_offer()
    ann.ask_for(asking(30, :wednesday, between(1630, 1800)))
    second = ann.seen_offer()
    for seen in [copy first, Seen.of(ShownOffer { ..second.value, span: first.value.span })] {
      expect ann.client.send(Server.waiting.accept(seen)) fails _
      expect ann.client.send(Server.waiting.decline(seen)) fails _
    }

    for_ada = Parent { ..ann, client: bo.client }
    changing = calls.Edit.of(ann.request() else never, asking(15, :monday))
    expect bo.client.send(Server.waiting.change(ann.pupil_id, changing)) fails e
      and e.kind is :not_found
    expect for_ada.leave() fails e and e.kind is :not_found
    expect bo.client.send(Server.waiting.accept(second)) fails e and e.kind is :not_found
    expect bo.client.send(Server.waiting.decline(second)) fails e and e.kind is :not_found
    expect ann.offered() == "Ada 17 4:30 PM to 5:00 PM" and ann.balance() == 30
  })
}

test "of a yes, a no and a reclaim at once, the reclaim fails just if the yes came first" {
  play(() => {
    Cast { teacher, ann, cy, .. } = ada_and_then_ben()
    attempts = [
      (copy ann.client, Server.waiting.accept(ann.seen_offer())),
      (copy teacher, Server.waiting.decline(ann.seen_offer())),
      (copy cy.client, Server.lessons.reclaim(cy.lesson(17))),
    ]
    simulate(only: [], () => {
      worked = tasks
        .map_index(attempts.size, i => attempts[i].0.post_call(attempts[i].1))
        .map(reply => reply.status() == 200)
      expect worked[0] != worked[2] and not (worked[0] and worked[1])
      expect ann.balance() == if worked[0] { 0 } else { 30 }
    })
  })
}

test "an offer is paid for once, through crashes, a failing disk and a restart" {
  play(() => {
    cast = ada_and_then_ben()
    Cast { ann, .. } = cast
    same_call = ann.client.with_header("idempotency-key", "once")
    accepting = Server.waiting.accept(ann.seen_offer())
    _ = simulate(() => same_call.post_call(accepting))
    same_call.send(accepting)
    kill()
    start([])
    expect ann.balance() == 0 and cast.in_line() == ["Ben"]
  })
}
