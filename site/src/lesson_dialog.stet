// One lesson from the teacher's week, with all that she can do about it.
import ../../src/week { Appointment }
import ./lessons_screen { ChoiceButton, explanation }
import ./parts { LessonBadge, TitledDialog }
import ./wording

pub view LessonDialog(appointment: Appointment, time_zone: Str, on.close) {
  live listed = appointment.listed

  <TitledDialog title={wording.lesson_title(@listed)} on.close={on.close()}>
    <p class="row">
      <span>{wording.span(@listed.lesson.span)}</span>
      <a href="/families/{appointment.family_id}">"{appointment.family} family"</a>
      <LessonBadge lesson={@listed.lesson}/>
    </p>
    <ul class="list">
      <li>
        <div>"For the family"<small>{explanation(@listed, time_zone)}</small></div>
        <ChoiceButton listed={@listed}/>
      </li>
    </ul>
  </TitledDialog>
}
