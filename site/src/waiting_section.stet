// Where a family puts its pupils on the waiting list, changes their requests and takes them off.
import editing { Draft }
import widgets/dialog
import ../../src/state { Weekday }
import ../../src/waiting { ListedPupil, Request }
import ./parts { Field, FormButtons, TitledDialog }
import ./wording

pub view WaitingSection(pupils: [ListedPupil]) {
  <section>
    <h2>"Waiting list"</h2>
    <p class="muted">
      "When an opening fits and you have the minutes, it's held for whoever is next, and they get an email."
    </p>
    <ul class="list waiting">
      for pupil in pupils { <PupilRow pupil={pupil}/> }
    </ul>
  </section>
}

type OpenForm = joining | changing

view PupilRow(pupil: ListedPupil) {
  var open_form: OpenForm? = none

  fn leave() {
    if await dialog.confirm(
      "Take {pupil.name} off the waiting list?",
      detail: "This gives up their place in line, and any time that's held for them.",
      accept: "Leave the list",
      decline: "Keep waiting",
    ) {
      await Server.waiting.leave(pupil.id)
    }
  }

  <li>
    <div>
      <strong>{pupil.name}</strong>
      <small>{pupil.request.map(wording.request) else "Not waiting"}</small>
    </div>
    if pupil.request is none {
      <button aria-label="Join the waiting list for {pupil.name}" on.click={@open_form = :joining}>
        "Join"
      </button>
    } else {
      <button aria-label="Change {pupil.name}'s request" on.click={@open_form = :changing}>
        "Change"
      </button>
      <button aria-label="Leave the waiting list for {pupil.name}" on.click={await leave()}>
        "Leave"
      </button>
    }
  </li>
  if @open_form == :joining { <NewRequest pupil={pupil} on.close={@open_form = none}/> }
  if @open_form == :changing and pupil.request is some(request) {
    <RequestEditor pupil={pupil} request={request} on.close={@open_form = none}/>
  }
}

view NewRequest(pupil: ListedPupil, on.close) {
  var draft = Draft<Request>.blank().preset((edit new) => new.minutes.set(pupil.usual_minutes))

  <TitledDialog title="Put {pupil.name} on the waiting list" on.close={on.close()}>
    <form
      edits={edit @draft}
      key={pupil.id}
      on.submit={
        await Server.waiting.join(pupil.id, form)
        on.close()
      }
    >
      <RequestFields request={edit @draft}/>
      <FormButtons submit="Join the list" on.cancel={on.close()}/>
    </form>
  </TitledDialog>
}

view RequestEditor(pupil: ListedPupil, request: Request, on.close) {
  var draft = Draft.of(request)

  <TitledDialog title="{pupil.name}'s request" on.close={on.close()}>
    <form
      edits={edit @draft}
      key={pupil.id}
      on.submit={
        await Server.waiting.change(pupil.id, form)
        on.close()
      }
    >
      <p class="muted">"Changing it keeps their place in line."</p>
      <RequestFields request={edit @draft}/>
      <FormButtons submit="Save" on.cancel={on.close()}/>
    </form>
  </TitledDialog>
}

view RequestFields(edit request: Draft<Request>) {
  <fieldset class="weekdays" name="weekdays">
    <legend>"Days"</legend>
    for day in Weekday.all {
      <label>
        <input type="checkbox" value={day.name} checked={edit @request.weekdays}/>
        {wording.weekday(day)}
      </label>
    }
  </fieldset>
  <div class="pair">
    <Field label="Length in minutes" inputmode="numeric" value={edit @request.minutes} required/>
    <Field label="Earliest start" type="time" value={edit @request.earliest_start} required/>
    <Field label="Latest finish" type="time" value={edit @request.latest_finish} required/>
  </div>
}
