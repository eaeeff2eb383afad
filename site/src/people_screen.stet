// The teacher's screen for a family's pupils, their weekly lessons and their parents.
import calls
import icons { Icon }
import locale
import router
import widgets/dialog
import ../../src/family { Summary }
import ../../src/leaving
import ../../src/parents
import ../../src/pupils { ListedWeekly, Pupil, WeeklyTime }
import ./family_layout { FamilyLayout }
import ./name_menu { NameMenu }
import ./parent_list { ParentList }
import ./weekly_forms { NewPupil, NewWeekly, WeeklyEditor }
import ./wording

view PeopleScreen(id: Text) at "/families/{id}/people" in FamilyLayout {
  live summary = await Server.family.summary(id)
  live listed = await Server.pupils.list(id)
  live accounts = await Server.parents.list(id)
  var is_adding = false

  <title>"Pupils and parents"</title>
  <header>
    <h1>"Pupils and parents"</h1>
    <FamilyMenu summary={@summary}/>
  </header>
  <div class="columns">
    <section>
      <header>
        <h2>"Pupils"</h2>
        <button class.primary={@listed.is_empty()} on.click={@is_adding = true}>
          <Icon name={icons.plus}/>"Add a pupil"
        </button>
      </header>
      if @listed.is_empty() {
        <p class="empty">"Add a pupil, with the time of their weekly lesson."</p>
      }
      for pupil in @listed { <PupilCard pupil={pupil}/> }
    </section>
    <ParentList family_id={id} accounts={@accounts}/>
  </div>
  if @is_adding { <NewPupil family_id={id} on.close={@is_adding = false}/> }
}

view FamilyMenu(summary: Summary) {
  live decision = calls.deciding_on(summary.balance)

  action remove() {
    skip if running

    detail = "Their names, their accounts and their coming lessons are deleted, and their balance of {summary.balance} minutes is written off."
    if await dialog.confirm(
      "Remove the {summary.name} family?",
      detail: detail,
      accept: "Remove",
      is_destructive: true,
    ) {
      await Server.leaving.remove_family(summary.id, @decision.seen)
      router.replace("/families")
    }
  }

  <NameMenu kind={:family} id={summary.id} name={summary.name} on.remove={remove()}/>
}

view PupilCard(pupil: Pupil) {
  var is_adding = false

  action remove() {
    skip if running

    detail =
      "Their coming lessons go, with any minutes that those have earned. The family keeps the rest."
    if await dialog.confirm(
      "Remove {pupil.name}?",
      detail: detail,
      accept: "Remove",
      is_destructive: true,
    ) {
      await Server.leaving.remove_pupil(pupil.id)
    }
  }

  <article class="card pupil">
    <div class="row">
      <h3>{pupil.name}</h3>
      <button
        class="ghost small end"
        aria-label="Add a weekly lesson for {pupil.name}"
        on.click={@is_adding = true}
      >
        <Icon name={icons.plus}/>"Weekly lesson"
      </button>
      <NameMenu kind={:pupil} id={pupil.id} name={pupil.name} on.remove={remove()}/>
    </div>
    <ul class="list">
      for weekly in pupil.weekly_lessons { <WeeklyRow name={pupil.name} weekly={weekly}/> }
    </ul>
    if @is_adding { <NewWeekly pupil={pupil} on.close={@is_adding = false}/> }
  </article>
}

view WeeklyRow(name: Str, weekly: ListedWeekly) {
  live weekday = wording.weekday(weekly.time.weekday)
  live title = "{name}'s {@weekday} lesson"
  live decision = calls.deciding_on(weekly)
  var is_editing = false

  fn remove() {
    detail = "Those still to come go, with any minutes that they've earned. To stop at a later date, edit it and give it a last day."
    if await dialog.confirm(
      "Remove {@title}?",
      detail: detail,
      accept: "Remove",
      is_destructive: true,
    ) {
      await Server.pupils.remove_weekly(@decision.seen)
    }
  }

  <li>
    <div>
      <span>"{@weekday}s at {locale.time(weekly.time.start)}"</span>
      <small>{details(weekly.time)}</small>
    </div>
    <button class="ghost icon" aria-label="Edit {@title}" on.click={@is_editing = true}>
      <Icon name={icons.pencil}/>
    </button>
    <button class="ghost icon" aria-label="Remove {@title}" on.click={await remove()}>
      <Icon name={icons.trash}/>
    </button>
    if @is_editing {
      <WeeklyEditor title={@title} weekly={weekly} on.close={@is_editing = false}/>
    }
  </li>
}

fn details(time: WeeklyTime) -> Text {
  var text = "{time.minutes} minutes"
  if time.first is some(first) { text.add(", from {locale.date(first)}") }
  if time.last is some(last) { text.add(", until {locale.date(last)}") }
  text
}
