// What the forms that book a makeup and change one have in common.
import ../../share/times { shortest_lesson, Span, step }
import ./wording

// The makeup's own length is always among the choices, even if that's now over `longest`.
pub view TimeFields(span: Span, longest: Int, starts: [Int], on.length: Int, on.start: Int) {
  <label>
    "Length"
    <select value={span.minutes()} on.change={on.length(value)}>
      for minutes in steps(shortest_lesson, max(longest, span.minutes())) {
        <option value={minutes}>"{minutes} minutes"</option>
      }
    </select>
  </label>
  <label>
    "Starts at"
    <select value={Int(span.start)} on.change={on.start(value)}>
      for start in starts { <option value={start}>{wording.clock(start)}</option> }
    </select>
  </label>
}

// Draws the makeup inside its opening.
pub view Placement(room: Span, span: Span) {
  <figure class="placement">
    <div class="is-open">
      <div
        class="is-makeup"
        style.margin-inline-start="{(span.start - room.start) * 100 / room.minutes()}%"
        style.width="{span.minutes() * 100 / room.minutes()}%"
      >
        {wording.span(span)}
      </div>
    </div>
    <figcaption>
      <span>{wording.clock(room.start)}</span><span>{wording.clock(room.end)}</span>
    </figcaption>
  </figure>
}

pub fn steps(first: Int, last: Int) -> List<Int> {
  List.filled_by((last - first) / step + 1, i => first + i * step)
}
