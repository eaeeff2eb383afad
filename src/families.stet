// The teacher's list of families.
import calls { Edit }
import fields
import server/backend { Now, Staff, Tx }
import server/private_rows { Private }
import ./access
import ./minutes { Tally }
import ./state { Name, Profile, State }

// The teacher owes a family its balance, and the makeups that are booked but not yet taught.
pub data ListedFamily {
  key id: Text,
  name: Text,
  pupils: Text,
  has_parents: Bool,
  balance: Int,
  booked: Int,
  owed: Int,
}

pub ListedFamily is fields.Fields

export query list(teacher: Staff, db: State, now: Now) -> List<ListedFamily> {
  db.families.all().keys().map(id => {
    family = access.any_family(db, teacher, id)
    Tally { balance, booked, .. } = minutes.tally(db, family, now)
    ListedFamily {
      id,
      name: family.name,
      pupils: family.pupils(db).map(pupil => Text(pupil.name)).join(", "),
      has_parents: not family.parents(db).is_empty(),
      balance,
      booked,
      owed: balance + booked,
    }
  })
}

export mutation add(_: Staff, edit db: State, edit tx: Tx, name: Name) -> Text {
  id = tx.new_id()
  db.families.insert(id, Private(id, Profile { name }))
  id
}

export mutation rename(teacher: Staff, edit db: State, id: Text, change: Edit<Name>) -> Name {
  name = change.over(access.any_family(db, teacher, id).name)
  db.families.put(id, Private(id, Profile { name }))
  name
}
