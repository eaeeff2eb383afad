// The accounts through which a family signs in. Nothing here sets a password, since whoever can do
// that can sign in as anyone. Parents choose their own, by a link that's mailed to them.
import calls
import server/backend { After, Staff, Tx }
import server/members
import server/password_reset
import server/private_rows { Private }
import ./access
import ./account_mail
import ./roles { Role }
import ./state { database, Name, Profile, State }

pub data Account { key id: Text, name: Name, email: Text, is_invited: Bool }

export query list(teacher: Staff, family_id: Text) -> List<Account> {
  (db, accounts) = (database.state(), database.members())
  access.any_family(db, teacher, family_id).parents(db).filter_map(parent => {
    member = try accounts.get(parent.id)
    Account { id: parent.id, name: parent.name, email: member.name, is_invited: member.invited }
  })
}

// Adds a parent, and mails them a link. Until they've used it, inviting them again sends a new one.
// Checking the mail settings needs a port, which a transaction can't use. So this returns `After`,
// and Invitation's `save` is the transaction.
export mutation invite(
  _: Staff,
  family_id: Text,
  name: Name,
  email: Text,
) -> After<Invitation, ()> {
  account_mail.check_can_send()
  After(Invitation { family_id, name, email })
}

data Invitation { family_id: Text, name: Name, email: Text }

Invitation is backend.Change {
  fn save(self, teacher: Staff, edit db: State, edit tx: Tx) {
    family = access.any_family(db, teacher, @family_id)
    member = password_reset.invite(edit tx, @email, members.as_staff(teacher), database)
    if db.parents.get(member.id) is some(earlier) and earlier.owner != family.id {
      fail calls.invalid("That address has been invited to another family.", field: "email")
    }

    db.parents.put(member.id, Private(family.id, Profile { name: @name }))
  }
}

// Signs them out, ends any invitation, and frees their address.
export mutation remove(teacher: Staff, edit db: State, edit tx: Tx, id: Text) {
  if id == teacher.id { fail calls.forbidden("You can't remove your own account.") }
  members.remove_account(edit tx, id, members.as_staff(teacher), database)
  db.parents.remove(id)
}

// A new ADMIN_EMAIL gives the teacher a second account, and she then removes the one before.
export query other_teachers(teacher: Staff) -> List<Account> {
  database.members()
    .list().items
    .filter(member => member.role >= Role.teacher.rank() and member.id != teacher.id)
    .map(member => Account {
      id: member.id,
      name: "Teacher",
      email: member.name,
      is_invited: false,
    })
}
