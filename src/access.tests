import calls { Edit, ExportCall }
import server/access_test { Customer }
import server/request_search
import server/scenarios { anonymous }
import server/two_worlds
import ./account { signed_in }
import ./lesson { between }
import ./main { play }
import ./parents { joined }
import ./pupils
import ./spring_term { Cast, enroll, Parent, weekly_time }
import ./state { Name, Weekday }
import ./families

// This fails if a parent can see or change what's another family's, or use what's only for the
// teacher. It finds each export by itself.
test "each route keeps families apart" with scenarios {
  set_time_limit(5m)
  access_test.run(play_in_term, set_up_family, [
    :shared("/_calls/reset/*"),
    // Booking on a date that another family has released is what the app is for.
    :shared_input("POST /_calls/makeups/book", "date"),
  ])
}

// A seed takes about half a minute, so this keeps to four.
test "no generated request breaks a rule or panics" with scenarios {
  set_time_limit(5m)
  request_search.run(play_in_term, each(1, 2, 3, 4), set_up_family)
}

// This plays a scene twice, changing only a secret, and fails if any route then sends an outsider
// something different.
test "no other family can tell a parent's name or address" with scenarios {
  set_time_limit(5m)
  two_worlds.run(play, worlds => {
    (teacher, bo) = (signed_in("teacher"), joined("bo"))
    ames = teacher.send(Server.families.add("Ames"))
    _ = worlds.secretly_either(
      owner: teacher,
      outsiders: [bo, anonymous()],
      () => teacher.post_call(Server.parents.invite(ames, "Ann", "ann@example.com")),
      () => teacher.post_call(Server.parents.invite(ames, "Amy", "amy@example.com")),
    )
  })
}

// The secret is who has left the opening that Bo is offered, and who has taken the time that he
// wants back.
test "no other family can tell a pupil's name or a family's" with scenarios {
  set_time_limit(5m)
  is_about_pupil = each(true, false)
  two_worlds.run(play, worlds => {
    Cast { teacher, ann, bo, .. } = spring_term.with_releases()
    ann.book(9, between(1530, 1600))
    _ = worlds.secretly_either(
      owner: ann.client,
      outsiders: [copy bo.client, anonymous()],
      () => teacher.post_call(renaming(ann, is_about_pupil, "Abbott")),
      () => teacher.post_call(renaming(ann, is_about_pupil, "Zeller")),
    )
    expect bo.reclaim(9) fails _
    expect bo.book(9, between(1515, 1545)) fails _
    bo.book(9, between(1500, 1530))
    bo.release(16)
    bo.reclaim(16)
  })
}

fn renaming(parent: Parent, is_about_pupil: Bool, name: Str) -> ExportCall<Name> {
  if is_about_pupil {
    Server.pupils.rename(parent.pupil_id, Edit.of("Ada", name))
  } else {
    Server.families.rename(parent.family_id, Edit.of("Ames", name))
  }
}

fn play_in_term(scene: fn()) {
  play(() => {
    spring_term.enter_term(signed_in("teacher"))
    scene()
  })
}

// This is called for each of two families, on one server. Each has a day of its own, on which a
// neighbor leaves it an opening.
fn set_up_family(name: Str) -> Customer {
  teacher = signed_in("teacher")
  (weekday, day) = if name == access_test.names[0] {
    (Weekday.tuesday, 9)
  } else {
    (Weekday.wednesday, 10)
  }

  parent = enroll(teacher, name, name, name, weekly_time(weekday, between(1500, 1600)))
  neighbor = enroll(
    teacher,
    "Next door",
    "Neighbor",
    "old-{name}",
    weekly_time(weekday, between(1600, 1700)),
  )
  neighbor.release(day)
  parent.release(day)
  parent.release(day + 7)
  parent.reclaim(day + 7)
  parent.release(day + 14)
  parent.book(day, between(1600, 1630))

  signed_out = neighbor.client
  expect signed_out.post("/_calls/sign_out", "").status() == 204
  _ = teacher.send(
    Server.pupils.add(parent.family_id, "Little {name}", weekly_time(weekday, between(1700, 1730)))
  )
  Customer {
    people: [parent.client],
    staff: [teacher],
    staff_only: [
      "/_calls/cancellations/*", "/_calls/families/*", "/_calls/leaving/*",
      "/_calls/minutes/adjust", "/_calls/parents/*", "/_calls/pupils/*", "/_calls/sample/*",
      "/_calls/studio/*", "/_calls/week/*",
    ],
    refused: [(signed_out, "/_calls/account/me")],
  }
}
