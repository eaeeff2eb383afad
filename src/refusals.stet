// The words of a refusal that both canceling and the timetable give.
import ./lesson { Lesson }
import ./notice { Settings }

// For a change that would take time from under this makeup.
pub fn needs_its_time(makeup: Lesson, settings: Settings, now: Moment) -> Text {
  advice = if settings.has_started(makeup, now) {
    "It's too late to give it back."
  } else {
    "Give it back first."
  }

  "The makeup on {makeup.when()} needs that time. {advice}"
}
