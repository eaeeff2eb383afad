// Who may see what. An export that's about one family starts by asking for it here, and gets that
// family's rows through the answer. An export that takes `Staff` is the teacher's alone.
import calls
import server/backend { Staff, User }
import server/private_rows { Private, Reader }
import ./diary { Adjustment }
import ./lesson { Lesson }
import ./roles { Role }
import ./state { Name, Profile, Profiles, State }

// A family that the caller may see and act for. Only this module can make one.
pub check Family { pub readonly id: Text, pub readonly name: Name, reader: Reader }

pub data Person { key id: Text, name: Name }

pub const former_pupil = "Former pupil"

pub fn is_teacher(user: User) -> Bool { user.role >= Role.teacher.rank() }

pub fn own_family_id(db: State, user: User) -> Text? { db.parents.get(user.id)?.owner }

fn may_act_for(db: State, user: User, family_id: Str) -> Bool {
  is_teacher(user) or own_family_id(db, user) == family_id
}

// The same question, for claims.
pub spec fn is_teacher_or_parent(db: State, user: User, family_id: Str) -> Bool {
  user.role >= Role.teacher.rank() or db.parents.row(user.id)?.owner == family_id
}

// Another family gets the same answer as one that doesn't exist.
pub fn family(db: State, user: User, id: Str) -> Family {
  claim if succeeds { result.id == id and result.reader.owner == id }
  claim if succeeds { is_teacher_or_parent(db, user, id) }

  missing = calls.not_found("There's no such family.")
  if not may_act_for(db, user, id) { fail missing }
  stored = db.families.get(id) else fail missing
  reader = private_rows.read_as(id)
  name = copy (stored.read(reader) else fail missing).name
  Family { id, name, reader }
}

pub fn any_family(db: State, teacher: Staff, id: Str) -> Family {
  family(db, User.of_staff(teacher), id)
}

// For an email to this parent, which is written with nobody signed in.
pub fn family_to_write_to(db: State, parent_id: Str) -> Family? {
  claim if result is some(own) {
    db.parents.row(parent_id)?.owner == own.id and own.reader.owner == own.id
  }

  id = try db.parents.get(parent_id)?.owner
  stored = try db.families.get(id)
  reader = private_rows.read_as(id)
  name = copy (try stored.read(reader)).name
  Family { id, name, reader }
}

pub fn own_lesson(db: State, user: User, id: Str) -> Lesson {
  missing = calls.not_found("That lesson is no longer on the calendar.")
  saved = db.diary.lessons.get(id) else fail missing
  if not may_act_for(db, user, saved.family_id) { fail missing }
  saved
}

pub fn family_id_of_pupil(db: State, user: User, pupil_id: Str) -> Text {
  if db.pupils.get(pupil_id) is some(pupil) and may_act_for(db, user, pupil.owner) {
    return pupil.owner
  }

  fail calls.not_found("There's no such pupil.")
}

// Each with its id.
pub fn Family.lessons(self, db: State) -> List<(Text, Lesson)> {
  db.diary.lessons.all_with_key(it => it.family, @id).to_list()
}

pub fn Family.adjustments(self, db: State) -> List<(Text, Adjustment)> {
  db.diary.adjustments.all().under(@id).map(row => (row.key().1, row.value()))
}

pub fn Family.note(self, db: State, adjustment_id: Str) -> Text {
  stored = db.notes.get(adjustment_id) else return ""
  stored.read(@reader)?.text else ""
}

pub fn Family.pupil_name(self, db: State, pupil_id: Str) -> Name {
  if db.pupils.get(pupil_id) is some(stored) and @name_in(stored) is some(name) {
    name
  } else {
    former_pupil
  }
}

pub fn Family.pupils(self, db: State) -> List<Person> { @people_in(db.pupils) }
pub fn Family.parents(self, db: State) -> List<Person> { @people_in(db.parents) }

fn Family.people_in(self, profiles: Profiles) -> List<Person> {
  var people = List<Person>()
  for row in profiles.all_with_key(it => it.family, @id) {
    if @name_in(row.value()) is some(name) { people.push(Person { id: row.key(), name }) }
  }

  people
}

fn Family.name_in(self, stored: Private<Profile>) -> Name? { stored.read(@reader)?.name }
