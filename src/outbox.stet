// The emails about lessons that haven't gone yet.
import server/store
import ./lesson { Snapshot }

// How one lesson stands, or which released or canceled lessons a change has taken away.
pub type Topic = standing(Snapshot) | dropped(List<Snapshot>)

pub data Letter { queued_at: Moment, about: Topic }

// By the parent's id and then a new one, so that each parent's letters are in order.
pub type Outbox = store.Table<(Text, Text), Letter>

// With its id.
pub fn oldest_for(outbox: Outbox, parent_id: Str) -> (Text, Letter)? {
  outbox.all().under(parent_id).limit(1).map(row => (row.key().1, row.value())).first()
}
