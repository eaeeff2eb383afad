// Chooses a new date, length and start for a booked makeup.
import calls { Seen }
import time { Date }
import widgets/toasts
import ../../share/times { longest_lesson, Span }
import ../../src/lessons { ListedLesson }
import ../../src/makeups { Opening }
import ./makeup_fields { Placement, steps, TimeFields }
import ./parts { FormButtons, ShortNoticeWarning, TitledDialog }
import ./wording

// A makeup as it was when the form was opened, and where it could go then.
pub data Changing { listed: ListedLesson, alternatives: List<Opening> }

pub view ChangeForm(changing: Changing, balance: Int, on.close) {
  live present = changing.listed.lesson
  live rooms = changing.rooms()
  var date = @present.date
  var span = @present.span
  var wanted_minutes = @present.span.minutes()
  live that_day = @rooms.filter(it => it.date == @date)
  live affordable = min(balance + @present.span.minutes(), longest_lesson)
  live longest = min(@that_day.map(it => it.span.minutes()).max() else 0, @affordable)

  // It keeps as much of the length as that day has room for, and then the nearest start.
  fn place(wanted_date: Date, wanted_start: Int) {
    spans = @rooms.filter(it => it.date == wanted_date).map(it => it.span)
    minutes = min(@wanted_minutes, spans.map(it => it.minutes()).max() else return)
    start = starts(spans, minutes).min_by(it => (it - wanted_start).abs()) else return
    @date = wanted_date
    @span = Span { start, end: start + minutes }
  }

  fn save() {
    start = @span.start
    news = "Changed to {wording.day(@date)}, {wording.span(@span)}."

    // allow(unchecked-edit): this is the form's own copy, which no refresh changes.
    await Server.makeups.change(
      Seen.of(@present),
      @date,
      times.on_the_clock(start),
      @span.minutes(),
    )
    toasts.show(news, kind: :success)
    await on.close()
  }

  <TitledDialog title="Change {wording.lesson_title(changing.listed)}" on.close={on.close()}>
    <form data-never-store="" on.submit={await save()}>
      <div class="pair">
        <label>
          "Date"
          <select value={@date} on.change={place(value, @span.start)}>
            for day in Set.of(@rooms.map(it => it.date)).into_list() key "{day}" {
              <option value="{day}">{wording.day(day)}</option>
            }
          </select>
        </label>
        <TimeFields
          span={@span}
          longest={@longest}
          starts={starts(@that_day.map(it => it.span), @span.minutes())}
          on.length={
            @wanted_minutes = value
            place(@date, @span.start)
          }
          on.start={place(@date, value)}
        />
      </div>
      room = @that_day.first_where(it => it.span.contains(@span))
      if room is some(opening) { <Placement room={opening.span} span={@span}/> }
      <p role="status">{wording.extra_cost(@span.minutes() - @present.span.minutes(), balance)}</p>
      if room?.is_short_notice == true { <ShortNoticeWarning/> }
      <FormButtons submit="Save the change" on.cancel={on.close()}/>
    </form>
  </TitledDialog>
}

// The openings, in order. The form starts from the present time, so that's
// among them even if it could no longer be booked.
fn Changing.rooms(self) -> List<Opening> {
  (date, span) = (@listed.lesson.date, @listed.lesson.span)
  var rooms = @alternatives
  if not rooms.any(it => it.date == date and it.span.contains(span)) {
    rooms.push(Opening { date, span, is_short_notice: false })
  }

  rooms.sorted_by(it => (it.date, it.span.start))
}

fn starts(rooms: [Span], minutes: Int) -> List<Int> {
  fitting = rooms.filter(room => room.minutes() >= minutes)
  Set.of(fitting.flat_map(room => steps(room.start, room.end - minutes))).into_list()
}
