import test_tabs { css }
import server/scenarios { TestClient, anonymous, checkpoint, kill, start }
import ./account { mailed_code, signed_in }
import ./main { play }
import ./reset
import ./families
import ./family

// Invites a parent to a family, and signs them in.
pub fn invited(teacher: TestClient, family_id: Str, name: Str) -> TestClient {
  since = checkpoint()
  teacher.send(Server.parents.invite(family_id, name, "{name}@example.com"))
  anonymous().send(Server.reset.set_password(mailed_code(name, since), "a-password"))
  signed_in(name)
}

// Returns a parent who has a family of their own.
pub fn joined(name: Str) -> TestClient {
  teacher = signed_in("teacher")
  invited(teacher, teacher.send(Server.families.add(name)), name)
}

test "an invitation can be sent again, but not to a second family" with scenarios {
  play(() => {
    teacher = signed_in("teacher")
    (ames, bell) =
      (teacher.send(Server.families.add("Ames")), teacher.send(Server.families.add("Bell")))
    teacher.send(Server.parents.invite(ames, "ann", "ann@example.com"))
    teacher.send(Server.parents.invite(ames, "ann", "ann@example.com"))
    expect teacher.send(Server.parents.invite(bell, "ann", "ann@example.com")) fails e
      and e.message == "That address has been invited to another family."
  })
}

test "the teacher invites a parent, and removing them signs them out" with scenarios, test_tabs {
  play(() => {
    (teacher, since) = (signed_in("teacher"), checkpoint())
    ames = teacher.send(Server.families.add("Ames"))
    tab = teacher.open_tab("/families/{ames}/people")
    tab.click("Invite a parent")
    tab.type("Their name", "Ann")
    tab.type("Their email", "ann@example.com")
    tab.click("Invite")
    expect tab.texts(css(".parents small")) == ["ann@example.com"] and tab.is_visible("Invited")

    anonymous().send(Server.reset.set_password(mailed_code("ann", since), "a-password"))
    ann = signed_in("ann")
    expect ann.send(Server.family.summary(ames)).name == "Ames"
    tab.reload()
    tab.click("Remove ann@example.com")
    tab.click("Remove")
    expect ann.send(Server.family.summary(ames)) fails e and e.kind is :signed_out
  })
}

test "a teacher with a new address removes her old account, but not her own"
    with scenarios, test_tabs {
  play(() => {
    earlier = signed_in("teacher")
    kill()
    start(["ADMIN_EMAIL=moved@example.com"])
    moved = signed_in("moved")
    own_id = copy earlier.send(Server.parents.other_teachers())[0].id
    expect moved.send(Server.parents.remove(own_id)) fails e and e.kind is :forbidden

    tab = moved.open_tab("/account")
    tab.click("Remove teacher@example.com")
    tab.click("Remove")
    expect earlier.send(Server.parents.other_teachers()) fails e and e.kind is :signed_out
  })
}
