// Where a family's minutes have come from and gone, and the teacher's adjustments to them.
import calls
import fields
import time { Date }
import server/backend { Now, Staff, Tx, User }
import server/private_rows { Private }
import ./access { Family }
import ./diary { Adjustment }
import ./lesson { Lesson }
import ./state { Note, Reason, State }

pub type Amount = Int
  where it != 0 and -6000 <= it <= 6000 and it % 5 == 0,
    "Enter a multiple of 5, such as 30 or -30, of up to 6,000."

// `used` is for makeups that have started or were released late, and `booked` for those to come.
pub data Tally { earned: Int = 0, adjusted: Int, used: Int = 0, booked: Int = 0, balance: Int }

pub data Entry { id: Text, date: Date, what: Text, minutes: Int }

pub Entry is fields.Fields

pub data Statement { tally: Tally, entries: List<Entry> }

export query statement(user: User, db: State, now: Now, family_id: Text) -> Statement {
  family = access.family(db, user, family_id)
  var entries = List<Entry>()
  for (id, lesson) in family.lessons(db) {
    if lesson.credit() == 0 { continue }
    what = "{family.pupil_name(db, lesson.pupil_id)}'s {describe(lesson)}"
    entries.push(Entry { id, date: lesson.date, what, minutes: lesson.credit() })
  }

  for (id, adjustment) in family.adjustments(db) {
    what = "From the teacher: {family.note(db, id)}"
    entries.push(Entry { id, date: adjustment.date, what, minutes: adjustment.minutes })
  }

  Statement { tally: tally(db, family, now), entries }
}

fn describe(lesson: Lesson) -> Literal {
  match lesson.kind {
    :weekly if lesson.is_canceled => "lesson, canceled by the teacher"
    :weekly => "lesson, released"
    :makeup if lesson.status is :released_late => "makeup, released late"
    :makeup => "makeup"
  }
}

pub fn tally(db: State, family: Family, now: Moment) -> Tally {
  balance = db.diary.balance(family.id)
  var sums = Tally { adjusted: balance.adjusted, balance: balance.minutes() }
  for (_, lesson) in family.lessons(db) {
    if lesson.kind is :weekly {
      sums.earned += lesson.credit()
    } else if lesson.is_taught() and not db.settings().has_started(lesson, now) {
      sums.booked -= lesson.credit()
    } else {
      sums.used -= lesson.credit()
    }
  }

  sums
}

// Gives a family minutes, as for those owed from before, or writes some off.
export mutation adjust(
  teacher: Staff,
  edit db: State,
  edit tx: Tx,
  family_id: Text,
  minutes: Amount,
  reason: Reason,
) {
  family = access.any_family(db, teacher, family_id)
  (id, balance) = (tx.new_id(), db.diary.balance(family.id).minutes())
  adjustment = Adjustment { family_id: family.id, date: db.settings().today(tx.now), minutes }
  db.diary.adjust(id, adjustment) catch _ {
    fail calls.invalid("They have only {balance} minutes.", field: "minutes")
  }

  db.notes.insert(id, Private(family.id, Note { text: reason }))
}
