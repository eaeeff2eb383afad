import server/scenarios { TestClient, anonymous, checkpoint }
import ./account { mailed_code, signed_in }
import ./main { play }
import ./reset
import ./families

// Invites a parent to a family, and signs them in.
pub fn invited(teacher: TestClient, family_id: Str, name: Str) -> TestClient {
  since = checkpoint()
  teacher.send(Server.parents.invite(family_id, name, "{name}@example.com"))
  anonymous().send(Server.reset.set_password(mailed_code(name, since), "a-password"))
  signed_in(name)
}

// Returns a parent who has a family of their own.
pub fn joined(name: Str) -> TestClient {
  teacher = signed_in("teacher")
  invited(teacher, teacher.send(Server.families.add(name)), name)
}

test "an invitation can be sent again, but not to a second family" with scenarios {
  play(() => {
    teacher = signed_in("teacher")
    (ames, bell) =
      (teacher.send(Server.families.add("Ames")), teacher.send(Server.families.add("Bell")))
    teacher.send(Server.parents.invite(ames, "ann", "ann@example.com"))
    teacher.send(Server.parents.invite(ames, "ann", "ann@example.com"))
    expect teacher.send(Server.parents.invite(bell, "ann", "ann@example.com")) fails e
      and e.message == "That address has been invited to another family."
  })
}
