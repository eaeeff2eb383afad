import calls { Edit, ExportCall, Seen }
import server/access_test { Customer }
import server/request_search
import server/scenarios { anonymous, TestClient }
import server/two_worlds
import ../share/times { Span }
import ./account { signed_in }
import ./away { ClosedTime }
import ./lesson { between, march }
import ./main { play }
import ./parents
import ./pupils { ListedWeekly, WeeklyTime }
import ./spring_term { asking, Cast, enroll, Parent, weekly_time }
import ./state { Name, Weekday }
import ./studio { Dates, Notice }
import ./families
import ./lessons
import ./makeups
import ./cancellations
import ./leaving
import ./sample
import ./waiting { Request }

// This fails if a parent can see or change what's another family's, or use what's only for the
// teacher. It finds each export by itself.
test "each route keeps families apart" with scenarios {
  set_time_limit(5m)
  access_test.run(play_in_term, set_up_family, [
    :shared("/_calls/reset/*"),
    // Booking on a date that another family has released is what the app is for.
    :shared_input("POST /_calls/makeups/book", "date"),
    // So is seeing the times that it has released. The tests below check those for its names.
    :shared_reply("POST /_calls/makeups/offered"),
    :shared_reply("POST /_calls/makeups/alternatives"),
  ])
}

// A seed takes over a minute, so this keeps to four.
test "no generated request breaks a rule or panics" with scenarios {
  set_time_limit(40m)
  request_search.run(play_in_term, each(1, 2, 3, 4), set_up_family, except: [
    "POST /_calls/reset/set_password",  // This needs a code from a mail. See reset.tests.
    "POST /_calls/sample/load",         // These need an empty studio. See sample.tests.
    "POST /_calls/sample/clear",
  ])
}

// This plays a scene twice, changing only a secret, and fails if any route then sends an outsider
// something different.
test "no other family can tell a parent's name or address" with scenarios {
  set_time_limit(20m)
  two_worlds.run(play, worlds => {
    Cast { teacher, ann, bo, .. } = spring_term.with_releases()
    ann.book(9, between(1530, 1600))
    hold_a_time_for(ann)
    ames = ann.family_id
    _ = worlds.secretly_either(
      owner: teacher,
      outsiders: [copy bo.client, anonymous()],
      () => teacher.post_call(Server.parents.invite(ames, "Ann", "ann@example.com")),
      () => teacher.post_call(Server.parents.invite(ames, "Amy", "amy@example.com")),
    )
    run_into_ames(bo)
    for outsider in [copy bo.client, anonymous()] {
      pose_as_teacher(outsider, teacher, ann)
      speak_for(ann, outsider)
    }
  })
}

// The secret is who has left the opening that Bo is offered, and who has taken the time that he
// wants back.
test "no other family can tell a pupil's name or a family's" with scenarios {
  set_time_limit(5m)
  is_about_pupil = each(true, false)
  two_worlds.run(play, worlds => {
    Cast { teacher, ann, bo, .. } = spring_term.with_releases()
    ann.book(9, between(1530, 1600))
    hold_a_time_for(ann)
    _ = worlds.secretly_either(
      owner: ann.client,
      outsiders: [copy bo.client, anonymous()],
      () => teacher.post_call(renaming(ann, is_about_pupil, "Abbott")),
      () => teacher.post_call(renaming(ann, is_about_pupil, "Zeller")),
    )
    run_into_ames(bo)
    for outsider in [copy bo.client, anonymous()] { speak_for(ann, outsider) }
  })
}

// Makes the requests whose answers depend on the lessons that Ames has released, booked and been
// offered.
fn run_into_ames(bo: Parent) {
  expect bo.reclaim(9) fails _
  expect bo.book(9, between(1515, 1545)) fails _
  expect bo.book(17, between(1600, 1615)) fails _
  bo.book(9, between(1500, 1530))
  _ = bo.client.send(Server.makeups.alternatives(bo.lesson(9, :makeup)))
  expect bo.change(9, 9, between(1515, 1545)) fails _
  expect bo.change(9, 17, between(1600, 1615)) fails _
  bo.change(9, 9, between(1500, 1515))
  bo.release(16)
  bo.reclaim(16)
}

fn hold_a_time_for(ann: Parent) {
  ann.release(23)
  ann.join(15, :wednesday)
  expect ann.offer() is not none
}

// Sends each request about the waiting list or changing a makeup, aimed at this parent's pupil.
fn speak_for(parent: Parent, outsider: TestClient) {
  (id, request) = (parent.pupil_id, asking(15, :wednesday))
  replies = [
    outsider.post_call(Server.waiting.join(id, request)),
    outsider.post_call(Server.waiting.change(id, Edit.of(request, asking(30, :friday)))),
    outsider.post_call(Server.waiting.leave(id)),
    outsider.post_call(Server.waiting.accept(parent.seen_offer())),
    outsider.post_call(Server.waiting.decline(parent.seen_offer())),
    outsider.post_call(Server.makeups.alternatives(parent.lesson(9, :makeup))),
    outsider.post_call(parent.changing(9, 9, between(1545, 1615))),
  ]
  expect replies.all(reply => reply.status() is 401 | 404)
}

// Sends the teacher's requests for which the test can't make up arguments, aimed at this family.
fn pose_as_teacher(outsider: TestClient, teacher: TestClient, parent: Parent) {
  weekly = copy teacher.send(Server.pupils.list(parent.family_id))[0].weekly_lessons[0]
  term = copy teacher.send(Server.studio.periods())[0]
  moving = Edit.of(weekly.time, weekly_time(:friday, between(1500, 1530)))
  closed = ClosedTime { date: march(9), span: between(1500, 1530) }
  replies = [
    outsider.post_call(Server.cancellations.reopen(Seen.of(closed))),
    outsider.post_call(Server.cancellations.give_back(parent.lesson(9, :makeup))),
    outsider.post_call(Server.cancellations.restore(parent.lesson(9))),
    outsider.post_call(Server.cancellations.waive_notice(parent.lesson(9))),
    outsider.post_call(Server.pupils.change_weekly(weekly.id, none, moving)),
    outsider.post_call(Server.sample.load("UTC")),
    outsider.post_call(Server.sample.clear()),
    outsider.post_call(Server.studio.remove_period(Seen.of(term))),
  ]
  expect replies.all(reply => reply.status() is 401 | 403)
}

fn renaming(parent: Parent, is_about_pupil: Bool, name: Str) -> ExportCall<Name> {
  if is_about_pupil {
    Server.pupils.rename(parent.pupil_id, Edit.of("Ada", name))
  } else {
    Server.families.rename(parent.family_id, Edit.of("Ames", name))
  }
}

fn play_in_term(scene: fn()) {
  play(() => {
    spring_term.enter_term(signed_in("teacher"))
    scene()
  })
}

const teachers_routes: List<Text> = [
  "/_calls/cancellations/*", "/_calls/families/*", "/_calls/leaving/*",
  "/_calls/minutes/adjust", "/_calls/parents/*", "/_calls/pupils/*", "/_calls/sample/*",
  "/_calls/studio/*", "/_calls/waiting/list", "/_calls/week/*",
]

// This is called for each of two families, on one server. Each has a day of its own, on which a
// neighbor leaves it openings. The tests above copy these requests, so it leaves room for each to
// work again.
fn set_up_family(name: Str) -> Customer {
  teacher = signed_in("teacher")
  (weekday, day) = if name == access_test.names[0] {
    (Weekday.tuesday, 9)
  } else {
    (Weekday.wednesday, 10)
  }

  parent = enroll(teacher, name, name, name, weekly_time(weekday, between(1500, 1600)))
  neighbor = enroll(
    teacher,
    "Next door",
    "Neighbor",
    "old-{name}",
    weekly_time(weekday, between(1600, 1700)),
  )
  neighbor.release(day)
  leave_fridays_open(
    teacher,
    neighbor,
    if day == 9 { between(2100, 2130) } else { between(2130, 2200) },
  )
  try_a_family_that_leaves(teacher, weekday, day)
  parent.release(day)
  parent.release(day + 7)
  parent.reclaim(day + 7)
  parent.release(day + 14)
  parent.book(day, between(1600, 1630))
  parent.client.send(Server.lessons.release(parent.lesson(day, :makeup), false))
  parent.book(day, between(1630, 1700))
  parent.change(day, day, between(1645, 1700))
  parent.change(day, day, between(1630, 1700))
  _ = parent.client.send(Server.makeups.alternatives(parent.lesson(day, :makeup)))

  signed_out = neighbor.client
  expect signed_out.post("/_calls/sign_out", "").status() == 204
  for_a_while = WeeklyTime {
    ..weekly_time(weekday, between(1700, 1730)),
    first: march(2),
    last: march(24),
  }

  little_id = teacher.send(Server.pupils.add(parent.family_id, "Little {name}", for_a_while))
  try_the_waiting_list(parent, Parent { ..parent, pupil_id: little_id })
  Customer {
    people: [parent.client],
    staff: [teacher],
    staff_only: teachers_routes,
    refused: [(signed_out, "/_calls/account/me")],
  }
}

// Both families wait for these, so that what's held isn't in the way of their other requests.
fn leave_fridays_open(teacher: TestClient, neighbor: Parent, span: Span) {
  teacher.send(Server.pupils.add_weekly(neighbor.pupil_id, weekly_time(:friday, span)))
  for day in [12, 19] { neighbor.release(day) }
}

// `older` and `younger` are one parent, acting for each of two pupils.
fn try_the_waiting_list(older: Parent, younger: Parent) {
  fridays = Request { ..asking(15, :friday, between(2100, 2200)), weekdays: [:monday, :friday] }
  older.client.send(Server.waiting.join(older.pupil_id, fridays))
  older.decline()
  older.accept()
  older.join(30, :monday)
  older.leave()
  younger.client.send(Server.waiting.join(younger.pupil_id, fridays))
  younger.ask_for(asking(30, :monday))
  younger.ask_for(fridays)
  expect younger.offer() is not none
}

// Sends each of the teacher's requests whose arguments the tests can't make up.
fn try_a_family_that_leaves(teacher: TestClient, weekday: Weekday, day: Int) {
  family_id = teacher.send(Server.families.add("Trial"))
  first_time = WeeklyTime {
    ..weekly_time(weekday, between(1800, 1830)),
    first: march(2),
    last: march(24),
  }

  second_time = weekly_time(weekday, between(1830, 1900))
  pupil_id = teacher.send(Server.pupils.add(family_id, "Tim", first_time))
  _ = teacher.send(Server.families.rename(family_id, Edit.of("Trial", "Tryall")))
  _ = teacher.send(Server.pupils.rename(pupil_id, Edit.of("Tim", "Tom")))
  id = copy teacher.send(Server.pupils.list(family_id))[0].weekly_lessons[0].id
  _ = teacher.send(Server.pupils.change_weekly(id, none, Edit.of(first_time, second_time)))
  teacher.send(Server.pupils.add_weekly(pupil_id, weekly_time(weekday, between(1900, 1930))))

  trial = Parent { client: teacher, family_id, pupil_id }
  teacher.send(Server.cancellations.cancel(trial.lesson(day)))
  teacher.send(Server.cancellations.restore(trial.lesson(day)))
  month = Notice { notice_hours: 720 }
  _ = teacher.send(Server.studio.save_settings(none, Edit.of(Notice {}, month)))
  teacher.send(Server.lessons.release(trial.lesson(day), true))
  _ = teacher.send(Server.studio.save_settings(none, Edit.of(month, Notice {})))
  teacher.send(Server.cancellations.waive_notice(trial.lesson(day)))
  trial.book(day, between(1600, 1615))
  teacher.send(Server.cancellations.give_back(trial.lesson(day, :makeup)))

  recital = Dates { kind: :time_off, name: "Recital", first: march(26), last: march(26) }
  teacher.send(Server.studio.add_period(none, recital))
  term = copy teacher.send(Server.studio.periods())[0]
  longer = Dates { ..term.period, last: march(31) }
  _ = teacher.send(Server.studio.change_period(term.id, none, Edit.of(term.period, longer)))
  _ = teacher.send(Server.studio.change_period(term.id, none, Edit.of(longer, term.period)))
  teacher.send(Server.studio.remove_period(Seen.of(teacher.send(Server.studio.periods())[1])))

  for canceled in [day + 7, day + 14] {
    teacher.send(Server.cancellations.cancel(trial.lesson(canceled)))
  }

  teacher.send(Server.pupils.remove_weekly(Seen.of(ListedWeekly { id, time: second_time })))
  closed = ClosedTime { date: march(day + 7), span: between(1830, 1900) }
  teacher.send(Server.cancellations.reopen(Seen.of(closed)))
  teacher.send(Server.leaving.remove_family(family_id, Seen.of(0)))
}
