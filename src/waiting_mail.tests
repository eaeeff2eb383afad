// Who is told of an offer, or of leaving the list, and when.
import calls { Edit }
import server/scenarios { checkpoint, kill, set_peer, start, wait }
import ./emails { mail_to }
import ./leaving
import ./lesson { between, march }
import ./lessons
import ./main { play }
import ./parents { invited }
import ./spring_term { ada_and_then_ben, asking, Cast, go_ahead }
import ./studio { Dates, Notice }

with scenarios

fn offer_of(pupil: Str, time: Str, deadline: Str) -> Text {
  "A piano makeup is held for {pupil} on {time}. Nothing is booked yet. To book it or turn it down, open this link by {deadline}."
}

test "each parent gets one email for an offer, with a link to it, and none as it's booked" {
  play(() => {
    Cast { teacher, cy, .. } = spring_term.with_releases()
    _ = invited(teacher, cy.family_id, "cat")
    since = checkpoint()
    cy.join(45, :tuesday, between(1515, 1800))
    wait(1h)
    cy.ask_for(asking(45, :tuesday))
    cy.accept()
    news = offer_of("Cleo", "Tue, Mar 9 from 3:15 PM to 4:00 PM", "Mon, Mar 1 at 9:00 PM")
    expect mail_to("cy", since) == [news] and mail_to("cat", since) == [news]
    expect since.outgoing_calls("MAIL").size == 2
    expect since.outgoing_calls("MAIL")[0].body
      .lines()
      .has("https://app.example/families/{cy.family_id}/openings")
  })
}

test "an email gives the deadline by the studio's clock" {
  play(() => {
    Cast { teacher, ann, .. } = spring_term.with_releases()
    moving = Edit.of(Notice {}, Notice { time_zone: "Asia/Tokyo" })
    _ = teacher.send(Server.studio.save_settings(none, moving))
    since = checkpoint()
    ann.join(30, :wednesday)
    expect mail_to("ann", since)
      == [offer_of("Ada", "Wed, Mar 17 from 4:00 PM to 4:30 PM", "Tue, Mar 2 at 6:00 AM")]
  })
}

test "a no sends the next in line an email" {
  play(() => {
    Cast { ann, bo, cy, .. } = spring_term.with_releases()
    since = checkpoint()
    ann.join(30, :wednesday)
    bo.join(45, :wednesday)
    expect mail_to("bo", since).is_empty()
    ann.decline()
    cy.release(24)
    expect mail_to("ann", since).size == 2 and mail_to("bo", since).size == 1
    expect not since.outgoing_calls("MAIL bo@").any(mail => mail.contains("Ada"))
  })
}

test "with nobody using the app, a lapse tells the next in line, and a second tells the family" {
  play(() => {
    Cast { cy, .. } = ada_and_then_ben()
    wait(3h)
    kill()
    start([])
    since = checkpoint()
    wait(9h)
    expect mail_to("bo", since)
      == [offer_of("Ben", "Wed, Mar 17 from 4:00 PM to 4:45 PM", "Tue, Mar 2 at 9:00 AM")]
    wait(13h)
    expect mail_to("ann", since).is_empty()
    cy.release(24)
    wait(12h)
    expect mail_to("ann", since)[1..] == [
      "Ada is off the waiting list for piano makeups. Two offers have run out with no answer. You can join again at this link.",
    ]
    expect mail_to("bo", since).size == 2
  })
}

test "an offer that's spoiled sends no email, and a new one of that time sends another" {
  play(() => {
    Cast { teacher, ann, cy, .. } = spring_term.with_releases()
    since = checkpoint()
    ann.join(30, :wednesday)
    expect mail_to("ann", since).size == 1
    cy.reclaim(17)
    expect mail_to("ann", since).size == 1
    cy.release(17)
    expect mail_to("ann", since).size == 2
    recital = Dates { kind: :time_off, name: "Recital", first: march(17), last: march(17) }
    _ = go_ahead(teacher, code => Server.studio.add_period(code, recital))
    expect ann.offered() == "" and mail_to("ann", since).size == 2
  })
}

test "a time that's under three hours off sends no email" {
  play(() => {
    Cast { ann, cy, .. } = spring_term.with_releases()
    ann.reclaim(9)
    since = checkpoint()
    cy.join(30, :tuesday, between(1500, 1530))
    wait(27h + 5m)
    ann.client.send(Server.lessons.release(ann.lesson(2), true))
    expect mail_to("cy", since).is_empty()
  })
}

test "an email that's held up is sent only if its own offer still stands" {
  play(() => {
    Cast { ann, cy, .. } = spring_term.with_releases()
    set_peer("smtp", :down)
    ann.join(30, :wednesday)
    wait(1m)
    cy.reclaim(17)
    cy.release(17)
    has_lapsed = each(false, true)
    wait(if has_lapsed { 12h } else { 1h })
    since = checkpoint()
    set_peer("smtp", :ok)
    wait(15m)
    expect mail_to("ann", since).size == if has_lapsed { 0 } else { 1 }
  })
}

type Meanwhile = nothing | rejoins | is_removed

test "held-up news that a pupil is off the list is dropped if they rejoin or are removed" {
  play(() => {
    Cast { teacher, ann, cy, .. } = spring_term.with_releases()
    cy.release(24)
    set_peer("smtp", :down)
    ann.join(30, :wednesday)
    wait(25h)
    meanwhile = Meanwhile.all[each(0..3)]
    match meanwhile {
      :nothing => {}
      :rejoins => ann.join(30, :friday)
      :is_removed => teacher.send(Server.leaving.remove_pupil(ann.pupil_id))
    }

    since = checkpoint()
    set_peer("smtp", :ok)
    wait(15m)
    expect mail_to("ann", since).size == if meanwhile is :nothing { 1 } else { 0 }
  })
}

// For the tests that have no server.
pub fn queued_for(tx: Tx, parent_id: Str) -> Int { WaitingMail {}.count_for(tx, parent_id) }
