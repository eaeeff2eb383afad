// Chooses a pupil, a length and a start inside one opening.
import widgets/toasts
import ../../share/times { longest_lesson, shortest_lesson, Span }
import ../../src/family { Summary }
import ../../src/makeups { Opening }
import ./makeup_fields { Placement, steps, TimeFields }
import ./parts { FormButtons, ShortNoticeWarning, TitledDialog }
import ./wording

pub view BookingForm(opening: Opening, summary: Summary, on.close) {
  live room = opening.span
  live longest = min(@room.minutes(), summary.balance).clamp(shortest_lesson, longest_lesson)
  var pupil_id: Text = summary.pupils.first()?.id else ""
  var span = Span { start: @room.start, end: @room.start + @longest }

  // A longer makeup starts earlier if it has to, so that it still fits.
  fn place(wanted_start: Int, minutes: Int) {
    start = min(wanted_start, @room.end - minutes)
    @span = Span { start, end: start + minutes }
  }

  fn book() {
    start = @span.start
    await Server.makeups.book(@pupil_id, opening.date, times.on_the_clock(start), @span.minutes())
    toasts.show("Booked for {wording.day(opening.date)} at {wording.clock(start)}.", kind: :success)
    await on.close()
  }

  <TitledDialog title="A makeup on {wording.day(opening.date)}" on.close={on.close()}>
    <form data-never-store="" on.submit={await book()}>
      <div class="pair">
        <label>
          "Pupil"
          <select value={edit @pupil_id}>
            for pupil in summary.pupils { <option value={pupil.id}>{pupil.name}</option> }
          </select>
        </label>
        <TimeFields
          span={@span}
          longest={@longest}
          starts={steps(@room.start, @room.end - @span.minutes())}
          on.length={place(@span.start, value)}
          on.start={place(value, @span.minutes())}
        />
      </div>
      <Placement room={@room} span={@span}/>
      <p role="status">{wording.cost(@span.minutes(), summary.balance)}</p>
      if opening.is_short_notice { <ShortNoticeWarning/> }
      <FormButtons submit="Book the makeup" on.cancel={on.close()}/>
    </form>
  </TitledDialog>
}
