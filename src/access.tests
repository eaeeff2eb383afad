import server/access_test { Customer }
import server/scenarios { anonymous }
import server/two_worlds
import ./account { signed_in }
import ./main { play }
import ./parents { joined }
import ./families

// This fails if a parent can see or change what's another family's, or use what's only for the
// teacher. It finds each export by itself.
test "each route keeps families apart" with scenarios {
  set_time_limit(5m)
  access_test.run(play, set_up_family, [:shared("/_calls/reset/*")])
}

// This plays a scene twice, changing only a secret, and fails if any route then sends an outsider
// something different.
test "no other family can tell a parent's name or address" with scenarios {
  set_time_limit(5m)
  two_worlds.run(play, worlds => {
    (teacher, bo) = (signed_in("teacher"), joined("bo"))
    ames = teacher.send(Server.families.add("Ames"))
    _ = worlds.secretly_either(
      owner: teacher,
      outsiders: [bo, anonymous()],
      () => teacher.post_call(Server.parents.invite(ames, "Ann", "ann@example.com")),
      () => teacher.post_call(Server.parents.invite(ames, "Amy", "amy@example.com")),
    )
  })
}

// This is called for each of two families, on one server.
fn set_up_family(name: Str) -> Customer {
  (parent, signed_out) = (joined(name), joined("old-{name}"))
  expect signed_out.post("/_calls/sign_out", "").status() == 204
  Customer {
    people: [parent],
    staff: [signed_in("teacher")],
    staff_only: ["/_calls/families/*", "/_calls/parents/*", "/_calls/pupils/*", "/_calls/studio/*"],
    refused: [(signed_out, "/_calls/account/me")],
  }
}
