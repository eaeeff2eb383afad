// The teacher's list of families.
import calls { Edit }
import server/backend { Staff, Tx }
import server/private_rows { Private }
import ./access
import ./state { Name, Profile, State }

pub data ListedFamily { key id: Text, name: Text }

export query list(teacher: Staff, db: State) -> List<ListedFamily> {
  db.families.all()
    .keys()
    .map(id => ListedFamily { id, name: access.any_family(db, teacher, id).name })
}

export mutation add(_: Staff, edit db: State, edit tx: Tx, name: Name) -> Text {
  id = tx.new_id()
  db.families.insert(id, Private(id, Profile { name }))
  id
}

export mutation rename(teacher: Staff, edit db: State, id: Text, change: Edit<Name>) -> Name {
  name = change.over(access.any_family(db, teacher, id).name)
  db.families.put(id, Private(id, Profile { name }))
  name
}
