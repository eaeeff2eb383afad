// Time that the teacher has canceled stays closed, whatever becomes of its lesson.
import calls { Seen }
import test_tabs
import server/scenarios { checkpoint }
import ./leaving
import ./lesson { between, march }
import ./lesson_mail { mail_to }
import ./lessons
import ./main { play }
import ./spring_term { Cast, go_ahead, Parent, weekly_time }
import ./studio { Dates }

with scenarios, test_tabs

fn canceled_days(parent: Parent) -> List<Int> {
  upcoming = parent.client.send(Server.lessons.upcoming(parent.family_id)).map(it => it.lesson)
  upcoming.filter(it => it.is_canceled).map(it => Int(it.date.day))
}

test "a canceled makeup's time stays closed when its pupil or its family is removed" {
  play(() => {
    cast = spring_term.with_releases()
    Cast { teacher, ann, bo, cy } = cast
    cy.book(9, between(1530, 1615))
    cast.cancel(cy, 9, :makeup)
    ann.join(30, :tuesday)
    teacher.send(
      if each(false, true) {
        Server.leaving.remove_family(cy.family_id, Seen.of(60))
      } else {
        Server.leaving.remove_pupil(cy.pupil_id)
      }
    )

    expect ann.offered() == "" and ann.openings(9).is_empty()
    expect ann.book(9, between(1530, 1600)) fails e
      and e.message.starts_with("That time isn't open")
    expect bo.reclaim(9) fails e and e.message.ends_with("The teacher is away then.")
  })
}

// Ada's canceled March 9 moves to 5:00, and Ben's moves onto the time that it had.
fn move_ben_onto_closed_time(cast: Cast) {
  cast.cancel(cast.ann, 9)
  cast.move(cast.ann, weekly_time(:tuesday, between(1700, 1730)))
  cast.move(cast.bo, weekly_time(:tuesday, between(1500, 1545)))
}

test "a weekly lesson that's moved onto canceled time arrives canceled" {
  play(() => {
    (cast, since) = (spring_term.begin(), checkpoint())
    move_ben_onto_closed_time(cast)
    expect canceled_days(cast.ann) == [9] and canceled_days(cast.bo) == [9]
    expect cast.bo.balance() == 45
    expect mail_to("bo", since) == [
      "Your piano lesson on Tue, Mar 9 at 3:00 PM is canceled. Its 45 minutes are in your makeup balance.",
    ]
  })
}

test "so does a released one, which leaves no opening and needs no email" {
  play(() => {
    cast = spring_term.begin()
    cast.bo.release(9)
    cast.cy.release(17)
    since = checkpoint()
    move_ben_onto_closed_time(cast)
    expect cast.bo.balance() == 45 and mail_to("bo", since).is_empty()
    expect cast.cy.openings(9).is_empty()
  })
}

test "Undo reopens the time that its lesson has now, and no other" {
  play(() => {
    cast = spring_term.begin()
    cast.cancel(cast.ann, 9)
    cast.move(cast.ann, weekly_time(:tuesday, between(1445, 1515)))
    cast.undo(cast.ann, 9)
    cast.ann.release(9)
    cast.ann.reclaim(9)

    cast.move(cast.bo, weekly_time(:tuesday, between(1525, 1615)))
    expect canceled_days(cast.ann).is_empty() and canceled_days(cast.bo) == [9]
  })
}

test "a canceled lesson is still canceled when a break over it has come and gone" {
  play(() => {
    cast = spring_term.begin()
    cast.cancel(cast.ann, 9)
    away = Dates { kind: :time_off, name: "Away", first: march(9), last: march(9) }
    _ = go_ahead(cast.teacher, code => Server.studio.add_period(code, away))
    added = copy cast.teacher.send(Server.studio.periods())[1]
    cast.teacher.send(Server.studio.remove_period(Seen.of(added)))
    expect canceled_days(cast.ann) == [9] and canceled_days(cast.bo).is_empty()
  })
}
