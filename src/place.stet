// A pupil's place on the waiting list.
import server/store
import ../share/times { Length, Span }
import ./state { Weekday }

// A makeup of just this length, on one of these days, and wholly within these hours.
pub data Wish { minutes: Length, weekdays: List<Weekday>, hours: Span }

pub data Place {
  family_id: Text,
  turn: Int,  // The lowest is served first.
  wish: Wish,
}

// By the pupil's id, so that nobody has two.
pub type Places = store.Table<Text, Place>

// Each with its pupil's id.
pub fn in_order(places: Places) -> List<(Text, Place)> {
  places.all().to_list().sorted_by(row => row.1.turn)
}
