// A pupil's place on the waiting list, and the time that's held for them.
import time { Date }
import server/store
import ../share/times { Length, Span }
import ./state { Weekday }

// A makeup of just this length, on one of these days, and wholly within these hours.
pub data Wish { minutes: Length, weekdays: List<Weekday>, hours: Span }

pub fn Wish.is_for(self, date: Date) -> Bool {
  @weekdays.any(day => date.weekday() == Int(day) + 1)
}

pub fn Wish.is_met_by(self, date: Date, span: Span) -> Bool {
  @is_for(date) and span.minutes() == @minutes and @hours.contains(span)
}

// It's kept out of the diary, so that it costs nothing and is in no lesson's way.
pub data Offer { id: Text, date: Date, span: Span, made_at: Moment, deadline: Moment }

pub data Place {
  family_id: Text,
  turn: Int,  // The lowest is served first.
  wish: Wish,
  offer: Offer? = none,
  passed_up: List<Date> = [],  // by a "No thanks" or a lapse
  has_lapsed: Bool = false,
}

// The place as it is once its offer has been turned down.
pub fn Place.passing_up(self, offer: Offer) -> Place {
  Place { ..self, offer: none, passed_up: @passed_up + [offer.date] }
}

// An offer is still saved for a moment after its deadline, or longer if the server is down.
pub fn Place.standing_offer(self, now: Moment) -> Offer? {
  if @offer is some(offer) and now < offer.deadline { offer } else { none }
}

// By the pupil's id, so that nobody has two.
pub type Places = store.Table<Text, Place, store.InMemory, OfferIndexes>

pub data OfferIndexes { date: store.Index<Date>, family: store.Index<Text>, deadline: store.Due }

pub OfferIndexes is store.Indexes<Text, Place> {
  fn add_keys(edit self, _pupil_id: Text, place: Place) {
    offer = place.offer else return
    @date.add(offer.date)
    @family.add(place.family_id)
    @deadline.add(offer.deadline)
  }
}

// Each with its pupil's id.
pub fn in_order(places: Places) -> List<(Text, Place)> {
  places.all().to_list().sorted_by(row => row.1.turn)
}

// The times that are held for other families on that date.
pub fn held_from(places: Places, family_id: Str, date: Date, now: Moment) -> List<Span> {
  claim every start: Int {
    every end: Int {
      is_held_from(places, family_id, date, start, end, now)
        == any span in result { span.start < end and start < span.end }
    }
  }

  var held = List<Span>()
  for row in places.all_with_key(it => it.date, date) {
    invariant every span in held {
      any pupil_id: Text { held_by(places.row(pupil_id), family_id, date, now) == span }
    }

    invariant every pupil_id: Text {
      if held_by(places.row(pupil_id), family_id, date, now) is some(span) {
        _rest.rows_left().has(pupil_id) or held.has(span)
      }
    }

    place = row.value()
    if place.family_id != family_id and place.standing_offer(now) is some(offer) {
      prove held_by(places.row(row.key()), family_id, date, now) == offer.span
      held.push(offer.span)
    }
  }

  held
}

// Whether another family has a standing offer of any of those minutes.
pub spec fn is_held_from(
  places: Places,
  family_id: Str,
  date: Date,
  start: Int,
  end: Int,
  now: Moment,
) -> Bool {
  any pupil_id: Text {
    held_by(places.row(pupil_id), family_id, date, now) is some(span)
      and span.start < end
      and start < span.end
  }
}

// What this place keeps from that family on that date.
spec fn held_by(row: Place?, family_id: Str, date: Date, now: Moment) -> Span? {
  if row is some(place)
      and place.family_id != family_id
      and place.offer is some(offer)
      and now < offer.deadline
      and offer.date == date {
    offer.span
  } else {
    none
  }
}
