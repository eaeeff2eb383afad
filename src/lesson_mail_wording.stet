// The words of an email about lessons.
import ./lesson { Lesson }
import ./outbox { Contents }

pub fn subject_and_body(contents: Contents) -> (Text, Text) {
  match contents {
    :standing(lesson) => how_it_stands(lesson)
    :gone_since_undo(lesson) => (
      "Your piano lesson on {lesson.when()} has left the timetable",
      "It was back on before that, so it earned no minutes. Any lesson booked in its place is on.",
    )
    :dropped(lost, _) => {
      (dates, minutes) = (lost.map(it => it.when()).join("; "), lost.sum(it => it.credit()))
      (
        "Your piano timetable has changed",
        "These released or canceled lessons have been removed, or moved to another day: {dates}. That takes {minutes} minutes back from your makeup balance. Any lesson booked in their place is on, unless you release it afresh.",
      )
    }
  }
}

fn how_it_stands(lesson: Lesson) -> (Text, Text) {
  (title, minutes) = ("Your piano lesson on {lesson.when()}", lesson.span.minutes())
  if lesson.is_taught() {
    ("{title} is back on", "Its {minutes} minutes have left your makeup balance again.")
  } else if lesson.status is :booked {
    ("{title} is canceled", "Its {minutes} minutes are in your makeup balance.")
  } else if lesson.is_makeup_given_back() {
    (
      "Your piano makeup on {lesson.when()} is off",
      "Its {minutes} minutes are back in your makeup balance.",
    )
  } else {
    ("{title} stands released", "It was put back and then released, so you aren't expected.")
  }
}
