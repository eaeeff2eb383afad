// One lesson from the teacher's week, with all that she can do about it.
import calls
import widgets/dialog
import widgets/toasts
import ../../src/cancellations
import ../../src/lessons { ListedLesson }
import ../../src/week { Appointment }
import ./lessons_screen { ChoiceButton, explanation, is_coming_makeup }
import ./parts { LessonBadge, TitledDialog }
import ./wording

pub view LessonDialog(appointment: Appointment, time_zone: Str, on.close) {
  live listed = appointment.listed

  <TitledDialog title={wording.lesson_title(@listed)} on.close={on.close()}>
    <p class="row">
      <span>{wording.span(@listed.lesson.span)}</span>
      if appointment.family is some(family) {
        <a href="/families/{family.id}">"{family.name} family"</a>
      }
      <LessonBadge lesson={@listed.lesson}/>
    </p>
    <ul class="list">
      <li>
        <div>"On the family's behalf"<small>{explanation(@listed, time_zone)}</small></div>
        <ChoiceButton listed={@listed}/>
      </li>
      <TeachersChoices listed={@listed}/>
    </ul>
  </TitledDialog>
}

view TeachersChoices(listed: ListedLesson) {
  live decision = calls.deciding_on(listed.lesson)
  live standing = wording.standing(listed.lesson)
  live minutes = listed.lesson.span.minutes()

  fn cancel() {
    if await dialog.confirm(
      "Cancel {wording.lesson_title(listed)}?",
      accept: "Cancel it",
      decline: "Keep it",
      is_destructive: true,
    ) {
      await Server.cancellations.cancel(@decision.seen)
    }
  }

  fn give_back() {
    news = "{wording.lesson_title(listed)} has been given back."
    await Server.cancellations.give_back(@decision.seen)
    toasts.show(news, kind: :success)
  }

  if is_coming_makeup(listed) {
    <li>
      <div>
        "Is it in the way?"
        <small>"The family gets {@minutes} minutes, and an email. The time stays open."</small>
      </div>
      <button on.click={await give_back()}>"Give it back"</button>
    </li>
  }
  <li>
    match @standing {
      :weekly | :makeup => {
        <div>
          "Can't teach it?"
          <small>"The family gets {@minutes} minutes, and an email. The time is closed."</small>
        </div>
        <button on.click={await cancel()}>"Cancel the lesson"</button>
      }
      :late => {
        <div>
          "A good excuse?"<small>"The family gets its {@minutes} minutes after all."</small>
        </div>
        <button on.click={await Server.cancellations.waive_notice(@decision.seen)}>
          "Waive the notice"
        </button>
      }
      :released => {
        <div>"Want this time for yourself?"<small>"The family keeps its minutes."</small></div>
        <button on.click={await Server.cancellations.cancel(@decision.seen)}>
          "Withdraw the opening"
        </button>
      }
      :canceled => {
        <div>
          "Can teach after all?"<small>"The lesson and its minutes go back as they were."</small>
        </div>
        <button on.click={await Server.cancellations.restore(@decision.seen)}>"Undo"</button>
      }
    }
  </li>
}
