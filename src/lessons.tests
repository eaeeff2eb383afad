import calls { Edit }
import server/scenarios { wait }
import ../share/consent
import ./lesson { between, march }
import ./main { play }
import ./pupils
import ./spring_term { Cast, go_ahead, Parent, weekly_time }
import ./studio { Dates, Notice }

with scenarios

test "a release earns its minutes once, and reclaiming gives them back" {
  play(() => {
    Cast { ann, bo, .. } = spring_term.begin()
    bo.release(9)
    expect bo.release(9) fails e and e.message == "That lesson has already been given up."
    expect bo.balance() == 45 and ann.balance() == 0
    bo.reclaim(9)
    expect bo.reclaim(9) fails e and e.message == "That lesson hasn't been released."
    expect bo.balance() == 0
  })
}

test "a late release earns nothing, and has to say that it knows" {
  play(() => {
    Cast { ann, bo, .. } = spring_term.begin()
    wait(6h + 15m)  // Ada's deadline for tomorrow has passed, and Ben's hasn't.
    bo.release(2)
    expect ann.release(2) fails e and e.message.starts_with("It's now too late")
    ann.client.send(Server.lessons.release(ann.lesson(2), true))
    expect ann.balance() == 0 and bo.balance() == 45
    ann.reclaim(2)
    expect ann.balance() == 0
  })
}

test "a longer notice leaves a release its minutes, but counts if it's released afresh" {
  play(() => {
    Cast { teacher, ann, bo, .. } = spring_term.begin()
    ann.release(2)
    longer = Edit.of(Notice {}, Notice { notice_hours: 48 })
    _ = teacher.send(Server.studio.save_settings(none, longer))
    expect ann.balance() == 30
    expect bo.client.send(Server.lessons.upcoming(bo.family_id))[0].choice is :release_late
    expect bo.release(2) fails e and e.message.starts_with("It's now too late to get minutes")

    ann.reclaim(2)
    ann.client.send(Server.lessons.release(ann.lesson(2), true))
    expect ann.lesson(2).value.status is :released_late and ann.balance() == 0
  })
}

test "a lesson that has started can't be released or reclaimed" {
  play(() => {
    Cast { ann, bo, .. } = spring_term.begin()
    bo.release(2)
    (adas, bens) = (ann.lesson(2), bo.lesson(2))
    wait(30h + 30m)
    expect ann.client.send(Server.lessons.release(adas, true)) fails e
      and e.message == "That lesson has already started."
    expect bo.client.send(Server.lessons.reclaim(bens)) fails e
      and e.message == "That lesson has already started."
  })
}

test "the teacher can release a family's lesson, and another family can't" {
  play(() => {
    Cast { teacher, ann, bo, .. } = spring_term.begin()
    releasing = Server.lessons.release(ann.lesson(9), false)
    expect bo.client.send(releasing) fails e and e.kind is :not_found
    expect bo.client.send(Server.lessons.upcoming(ann.family_id)) fails e and e.kind is :not_found
    teacher.send(releasing)
    expect ann.balance() == 30
  })
}

test "a lesson that has moved isn't released from a screen that's behind" {
  play(() => {
    cast = spring_term.begin()
    Cast { ann, .. } = cast
    tuesday = ann.lesson(9)
    cast.move(ann, weekly_time(:friday, between(1500, 1530)), may_ask: false)
    expect ann.client.send(Server.lessons.release(tuesday, false)) fails e
      and e.code == "changed_elsewhere"
  })
}

fn days_to_come(parent: Parent) -> List<Int> {
  upcoming = parent.client.send(Server.lessons.upcoming(parent.family_id))
  upcoming.map(it => Int(it.lesson.date.day))
}

test "each change to the dates reaches a family's lessons, and asks before it drops a release" {
  play(() => {
    Cast { teacher, ann, .. } = spring_term.with_releases()
    recital = Dates { kind: :time_off, name: "Recital", first: march(16), last: march(16) }
    teacher.send(Server.studio.add_period(none, recital))
    expect days_to_come(ann) == [2, 9, 23]

    id = copy teacher.send(Server.studio.periods())[1].id
    sooner = Edit.of(recital, Dates { ..recital, first: march(9), last: march(9) })
    expect teacher.send(Server.studio.change_period(id, none, sooner)) fails e
      and consent.is_question(e)
    expect days_to_come(ann) == [2, 9, 23] and ann.balance() == 30
    _ = go_ahead(teacher, ticked => Server.studio.change_period(id, ticked, sooner))
    expect days_to_come(ann) == [2, 16, 23] and ann.balance() == 0

    teacher.send(Server.studio.remove_period(Seen.of(teacher.send(Server.studio.periods())[1])))
    expect days_to_come(ann) == [2, 9, 16, 23] and ann.balance() == 0
  })
}

test "each change to a weekly lesson reaches its family, and asks before it drops a release" {
  play(() => {
    cast = spring_term.with_releases()
    Cast { teacher, ann, .. } = cast
    teacher.send(Server.pupils.add_weekly(ann.pupil_id, weekly_time(:saturday, between(900, 930))))
    expect days_to_come(ann) == [2, 6, 9, 13, 16, 20, 23]

    fridays = weekly_time(:friday, between(1500, 1530))
    expect teacher.send(cast.moving(ann, fridays)) fails e and consent.is_question(e)
    cast.move(ann, fridays)
    expect days_to_come(ann) == [5, 6, 12, 13, 19, 20, 26] and ann.balance() == 0

    saturdays = copy teacher.send(Server.pupils.list(ann.family_id))[0].weekly_lessons[1]
    teacher.send(Server.pupils.remove_weekly(Seen.of(saturdays)))
    expect days_to_come(ann) == [5, 12, 19, 26]
  })
}
