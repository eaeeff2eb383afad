// The forms that add a pupil, and add or edit a weekly lesson.
import editing { Draft }
import ../../src/pupils { ListedWeekly, Pupil, WeeklyTime }
import ../../src/state { Weekday }
import ./parts { DropConsent, DropConsentBox, Field, FormButtons, TitledDialog }
import ./wording

pub view NewPupil(family_id: Str, on.close) {
  var draft = Draft<WeeklyTime>.blank()

  <TitledDialog title="New pupil" on.close={on.close()}>
    <form
      edits={edit @draft}
      key={family_id}
      on.submit={
        _ = await Server.pupils.add(family_id, form)
        on.close()
      }
    >
      <Field label="Name" name="name" required autofocus autocomplete="off"/>
      <WeeklyFields time={edit @draft}/>
      <FormButtons submit="Add" on.cancel={on.close()}/>
    </form>
  </TitledDialog>
}

pub view NewWeekly(pupil: Pupil, on.close) {
  var draft = Draft<WeeklyTime>.blank()

  <TitledDialog title="New weekly lesson for {pupil.name}" on.close={on.close()}>
    <form
      edits={edit @draft}
      key={pupil.id}
      on.submit={
        await Server.pupils.add_weekly(pupil.id, form)
        on.close()
      }
    >
      <WeeklyFields time={edit @draft}/>
      <FormButtons submit="Add" on.cancel={on.close()}/>
    </form>
  </TitledDialog>
}

pub view WeeklyEditor(title: Str, weekly: ListedWeekly, on.close) {
  var draft = Draft.of(weekly.time)
  var consent = DropConsent {}

  <TitledDialog title={title} on.close={on.close()}>
    <form
      edits={edit @draft}
      key={weekly.id}
      on.submit={
        await Server.pupils.change_weekly(weekly.id, @consent.ticked(), form) catch refusal {
          @consent = DropConsent.asked_by(refusal)
          return
        }
        on.close()
      }
    >
      <p class="muted">
        "This changes every lesson that's still to come. To move it from a later date, give it a last day and add another. Releases don't carry over to the new one, so the family is emailed and has to release those dates afresh."
      </p>
      <WeeklyFields time={edit @draft}/>
      <DropConsentBox consent={edit @consent}/>
      <FormButtons submit="Save" on.cancel={on.close()}/>
    </form>
  </TitledDialog>
}

view WeeklyFields(edit time: Draft<WeeklyTime>) {
  <div class="pair">
    <label>
      "Day"
      <select value={edit @time.weekday}>
        for day in Weekday.all { <option value={day.name}>{wording.weekday(day)}</option> }
      </select>
    </label>
    <Field label="Starts at" type="time" step="300" value={edit @time.start} required/>
    <Field label="Length in minutes" inputmode="numeric" value={edit @time.minutes} required/>
  </div>
  <div class="pair">
    <Field label="First day (optional)" type="date" value={edit @time.first}/>
    <Field label="Last day (optional)" type="date" value={edit @time.last}/>
  </div>
}
