import calls { Seen }
import server/scenarios
import ./leaving
import ./lesson { between, march }
import ./main { play }
import ./pupils { WeeklyTime }
import ./spring_term { asking, Cast, Parent, weekly_time }

with scenarios

test "a request needs a weekday, and hours that leave room for it" {
  play(() => {
    cast = spring_term.begin()
    ann = cast.ann
    no_day = Request { ..asking(30, :tuesday), weekdays: [] }
    expect ann.client.send(Server.waiting.join(ann.pupil_id, no_day)) fails e
      and e.message == "Choose at least one day."
    for hours in [between(1500, 1530), between(1501, 1549)] {
      expect ann.join(45, :tuesday, hours) fails e
        and e.message == "Those times don't leave room for 45 minutes."
    }

    backward = Request { ..asking(30, :tuesday), earliest_start: times.on_the_clock(19 * 60) }
    expect ann.client.send(Server.waiting.join(ann.pupil_id, backward)) fails _
    expect cast.in_line().is_empty()

    ann.join(45, :tuesday, between(2315, 2400))
    expect ann.ask_for(no_day) fails _
    expect ann.request() == asking(45, :tuesday, between(2315, 2400))
  })
}

test "a pupil has one place, which a change keeps and leaving gives up" {
  play(() => {
    cast = spring_term.begin()
    for parent in [copy cast.cy, copy cast.ann, copy cast.bo] { parent.join(30, :wednesday) }
    expect cast.cy.join(45, :monday) fails e
      and e.message == "That pupil is already on the waiting list."
    cast.cy.ask_for(asking(45, :monday))
    expect cast.in_line() == ["Cleo", "Ada", "Ben"] and cast.cy.request() == asking(45, :monday)

    for_cy = Parent { ..cast.cy, client: cast.teacher }
    for_cy.leave()
    expect cast.cy.request() is none
    for_cy.join(30, :friday)
    for_cy.ask_for(asking(60, :friday))
    expect cast.in_line() == ["Ada", "Ben", "Cleo"] and cast.cy.request() == asking(60, :friday)
  })
}

test "a change from a stale form doesn't undo another, or put a pupil back on the list" {
  play(() => {
    Cast { ann, .. } = spring_term.begin()
    ann.join(30, :wednesday)
    ann.ask_for(asking(45, :wednesday))
    stale =
      Server.waiting.change(ann.pupil_id, Edit.of(asking(30, :wednesday), asking(15, :monday)))
    expect ann.client.send(stale) fails _
    expect ann.request() == asking(45, :wednesday)
    ann.leave()
    expect ann.client.send(stale) fails e
      and e.message == "That pupil is no longer on the waiting list."
  })
}

test "a pupil who's removed leaves the list" {
  play(() => {
    cast = spring_term.begin()
    for parent in [copy cast.ann, copy cast.bo, copy cast.cy] { parent.join(30, :wednesday) }
    cast.teacher.send(Server.leaving.remove_pupil(cast.ann.pupil_id))
    cast.teacher.send(Server.leaving.remove_family(cast.cy.family_id, Seen.of(0)))
    expect cast.in_line() == ["Ben"]
  })
}

test "a pupil's usual length is that of the weekly lesson that they have now" {
  play(() => {
    Cast { teacher, ann, .. } = spring_term.begin()
    later = WeeklyTime { ..weekly_time(:friday, between(1500, 1600)), first: march(15) }
    id = teacher.send(Server.pupils.add(ann.family_id, "Alf", later))
    expect usual_lengths(ann) == [30, 60]
    until_then = WeeklyTime { ..weekly_time(:friday, between(1500, 1545)), last: march(14) }
    teacher.send(Server.pupils.add_weekly(id, until_then))
    expect usual_lengths(ann) == [30, 45]
  })
}

fn usual_lengths(parent: Parent) -> List<Int> {
  parent.client.send(Server.waiting.of_family(parent.family_id)).pupils
    .map(it => Int(it.usual_minutes))
}
