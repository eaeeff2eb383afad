// What a family sees of its own affairs. The teacher may ask for any family's.
import server/backend { User }
import ./access { Person }
import ./state { Name, State }

pub data Summary {
  id: Text,
  name: Name,
  pupils: List<Person>,
  balance: Int,
  notice_hours: Int,
  time_zone: Text,
}

export query summary(user: User, db: State, family_id: Text) -> Summary {
  family = access.family(db, user, family_id)
  Summary {
    id: family.id,
    name: family.name,
    pupils: family.pupils(db),
    balance: db.diary.balance(family.id).minutes(),
    notice_hours: db.settings().notice_hours,
    time_zone: db.settings().time_zone,
  }
}
