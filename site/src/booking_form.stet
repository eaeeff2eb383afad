// Chooses a pupil, a length and a start inside one opening.
import widgets/toasts
import ../../share/times { longest_lesson, shortest_lesson, Span, step }
import ../../src/family { Summary }
import ../../src/makeups { Opening }
import ./parts { FormButtons, ShortNoticeWarning, TitledDialog }
import ./wording

pub view BookingForm(opening: Opening, summary: Summary, on.close) {
  live room = opening.span
  live longest = min(@room.minutes(), summary.balance).clamp(shortest_lesson, longest_lesson)
  var pupil_id: Text = summary.pupils.first()?.id else ""
  var span = Span { start: @room.start, end: @room.start + @longest }

  // A longer makeup starts earlier if it has to, so that it still fits.
  fn place(wanted_start: Int, minutes: Int) {
    start = min(wanted_start, @room.end - minutes)
    @span = Span { start, end: start + minutes }
  }

  fn book() {
    start = @span.start
    await Server.makeups.book(@pupil_id, opening.date, times.on_the_clock(start), @span.minutes())
    toasts.show("Booked for {wording.day(opening.date)} at {wording.clock(start)}.", kind: :success)
    await on.close()
  }

  <TitledDialog title="A makeup on {wording.day(opening.date)}" on.close={on.close()}>
    <form data-never-store="" on.submit={await book()}>
      <div class="pair">
        <label>
          "Pupil"
          <select value={edit @pupil_id}>
            for pupil in summary.pupils { <option value={pupil.id}>{pupil.name}</option> }
          </select>
        </label>
        <label>
          "Length"
          <select value={@span.minutes()} on.change={place(@span.start, value)}>
            for minutes in steps(shortest_lesson, max(@longest, @span.minutes())) {
              <option value={minutes}>"{minutes} minutes"</option>
            }
          </select>
        </label>
        <label>
          "Starts at"
          <select value={Int(@span.start)} on.change={place(value, @span.minutes())}>
            for start in steps(@room.start, @room.end - @span.minutes()) {
              <option value={start}>{wording.clock(start)}</option>
            }
          </select>
        </label>
      </div>
      <Placement room={@room} span={@span}/>
      <p role="status">{wording.cost(@span.minutes(), summary.balance)}</p>
      if opening.is_short_notice { <ShortNoticeWarning/> }
      <FormButtons submit="Book the makeup" on.cancel={on.close()}/>
    </form>
  </TitledDialog>
}

// Draws the makeup inside its opening.
pub view Placement(room: Span, span: Span) {
  <figure class="placement">
    <div class="is-open">
      <div
        class="is-makeup"
        style.margin-inline-start="{(span.start - room.start) * 100 / room.minutes()}%"
        style.width="{span.minutes() * 100 / room.minutes()}%"
      >
        {wording.span(span)}
      </div>
    </div>
    <figcaption>
      <span>{wording.clock(room.start)}</span><span>{wording.clock(room.end)}</span>
    </figcaption>
  </figure>
}

pub fn steps(first: Int, last: Int) -> List<Int> {
  List.filled_by((last - first) / step + 1, i => first + i * step)
}
