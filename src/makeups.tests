import tasks
import server/scenarios { kill, start, wait }
import ./lesson { between, march }
import ./lessons
import ./main { play }
import ./spring_term { Cast, Parent }

with scenarios

const not_open = "That time isn't open any more. Please choose another."

fn spans_for(parent: Parent) -> List<Span> {
  parent.client.send(Server.makeups.offered(parent.family_id)).map(opening => opening.span)
}

test "two short lessons make room for a long one, and then neither can be reclaimed" {
  play(() => {
    Cast { ann, bo, cy, .. } = spring_term.with_releases()
    expect spans_for(cy) == [between(1500, 1615)]
    cy.book(9, between(1515, 1615))
    expect cy.balance() == 0 and spans_for(cy) == [between(1500, 1515)]
    expect ann.reclaim(9) fails e and e.message.ends_with("Its time has been taken.")
    expect bo.reclaim(9) fails e and e.message.ends_with("Its time has been taken.")
    expect cy.reclaim(17) fails e and e.message.ends_with("Its minutes have been spent.")

    // Releasing the makeup frees both its time and its minutes.
    cy.client.send(Server.lessons.release(cy.lesson(9, :makeup), false))
    bo.reclaim(9)
    cy.reclaim(17)
  })
}

test "a caller can't book what the page wouldn't offer" {
  play(() => {
    Cast { teacher, ann, bo, cy } = spring_term.with_releases()
    expect cy.book(9, between(1455, 1525)) fails e and e.message == not_open
    expect cy.book(9, between(1550, 1620)) fails e and e.message == not_open
    expect cy.book(16, between(1500, 1530)) fails e and e.message == not_open
    expect cy.book(30, between(1500, 1530)) fails e and e.message == not_open
    expect ann.book(9, between(1500, 1530)) fails e and e.message == not_open
    expect bo.client.send(cy.booking(9, between(1500, 1530))) fails e and e.kind is :not_found
    for client in [copy ann.client, copy teacher] {
      expect client.send(ann.booking(9, between(1530, 1605))) fails e
        and e.message == "That takes 35 minutes, and the family has 30."
    }
  })
}

test "an opening shrinks as its time goes by" {
  play(() => {
    Cast { cy, .. } = spring_term.with_releases()
    wait(24h * 8 + 6h + 32m)
    expect spans_for(cy) == [between(1535, 1615)]
    expect cy.book(9, between(1530, 1600)) fails e and e.message == "That time has already passed."
    wait(30m)
    expect spans_for(cy).is_empty()
  })
}

test "a makeup that's released late frees its time, and its minutes are lost" {
  play(() => {
    Cast { cy, .. } = spring_term.with_releases()
    cy.book(9, between(1500, 1545))
    wait(24h * 8)
    cy.client.send(Server.lessons.release(cy.lesson(9, :makeup), true))
    expect cy.balance() == 15 and spans_for(cy) == [between(1500, 1615)]
  })
}

test "of two bookings and a reclaim that race for one time, just one succeeds" {
  play(() => {
    Cast { ann, bo, cy, .. } = spring_term.with_releases()
    attempts = [
      (copy ann.client, ann.booking(9, between(1530, 1600))),
      (copy cy.client, cy.booking(9, between(1545, 1615))),
      (copy bo.client, Server.lessons.reclaim(bo.lesson(9))),
    ]
    simulate(only: [], () => {
      replies = tasks.map_index(attempts.size, i => attempts[i].0.post_call(attempts[i].1))
      expect replies.count(reply => reply.status() == 200) == 1
    })
  })
}

test "a parent and the teacher can't both spend the same minutes" {
  play(() => {
    Cast { teacher, ann, .. } = spring_term.with_releases()
    attempts = [
      (copy ann.client, ann.booking(9, between(1530, 1600))),
      (copy teacher, ann.booking(17, between(1600, 1630))),
    ]
    simulate(only: [], () => {
      replies = tasks.map_index(attempts.size, i => attempts[i].0.post_call(attempts[i].1))
      expect replies.count(reply => reply.status() == 200) == 1 and ann.balance() == 0
    })
  })
}

test "a makeup is paid for once, through crashes, a failing disk and a restart" {
  play(() => {
    Cast { cy, .. } = spring_term.with_releases()
    (same_call, booking) =
      (cy.client.with_header("idempotency-key", "once"), cy.booking(9, between(1500, 1530)))
    _ = simulate(() => same_call.post_call(booking))
    same_call.send(booking)
    kill()
    start([])
    expect cy.balance() == 30 and spans_for(cy) == [between(1530, 1615)]
  })
}
