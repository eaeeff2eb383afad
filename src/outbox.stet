// The emails about lessons that haven't gone yet, and what each of them now has to tell.
import server/store
import ./lesson { Lesson, Snapshot }
import ./state { State }

// How one lesson stands, or which released or canceled lessons a change has taken away. Each
// is as it was when the letter was queued.
pub type Topic = standing(Snapshot) | dropped(List<Snapshot>)

pub data Letter { queued_at: Moment, about: Topic }

// By the parent's id and then a new one, so that each parent's letters are in order.
pub type Outbox = store.Table<(Text, Text), Letter>

// With its id.
pub fn oldest_for(outbox: Outbox, parent_id: Str) -> (Text, Letter)? {
  outbox.all().under(parent_id).limit(1).map(row => (row.key().1, row.value())).first()
}

// What a letter would tell if it went now.
pub type Contents =
  | standing(Lesson)
  | gone_since_undo(Lesson)
  | dropped(lost: List<Lesson>, moved_to: List<Lesson>)

// This looks at the diary afresh, so a letter that's held up is never out of date. It returns none
// if there's nothing left to tell.
pub fn Letter.contents(self, db: State) -> Contents? {
  match @about {
    :standing(it) => {
      if db.diary.lessons.get(it.id) is some(current) { return :standing(current) }

      // An Undo's email outlasts its lesson, or "is canceled" would be the last word.
      is_undo = it.lesson.is_taught()
      if is_undo and db.pupils.has(it.lesson.pupil_id) { :gone_since_undo(it.lesson) } else { none }
    }
    :dropped(all) => :dropped(
      lost: all.map(it => it.lesson),
      moved_to: all.filter_map(it => db.diary.lessons.get(it.id)),
    )
  }
}

// The lessons that it's about. One that has moved to another day counts at both of its times.
pub fn Contents.lessons(self) -> List<Lesson> {
  match self {
    :standing(lesson) | :gone_since_undo(lesson) => [lesson]
    :dropped(lost, moved_to) => lost + moved_to
  }
}
