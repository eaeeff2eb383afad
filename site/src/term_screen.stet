// Where the teacher enters her terms, her breaks and the notice that she needs.
import calls
import editing { Draft }
import icons { Icon }
import locale
import widgets/combobox
import widgets/dialog
import widgets/toasts
import ../../src/state { PeriodKind }
import ../../src/studio { Dates, ListedPeriod, Notice }
import ./layout { Shell }
import ./parts { DropConsent, DropConsentBox, Field, FormButtons, TitledDialog }
import ./wording

view TermScreen() at "/term" in Shell {
  live settings = await Server.studio.settings()
  live periods = await Server.studio.periods()
  var adding: PeriodKind? = none

  <title>"Term and notice"</title>
  <header><h1>"Term and notice"</h1></header>
  <div class="columns">
    <section>
      <h2>"Notice"</h2>
      <SettingsForm saved={@settings}/>
    </section>
    <section class="wide">
      <header>
        <h2>"Dates"</h2>
        if @settings is not none {
          <button on.click={@adding = :time_off}><Icon name={icons.plus}/>"Add a break"</button>
          <button class="primary" on.click={@adding = :term}>
            <Icon name={icons.plus}/>"Add a term"
          </button>
        }
      </header>
      if @settings is none {
        <p class="empty">"Save your notice and your time zone first."</p>
      } else if @periods.is_empty() {
        <p class="empty">
          "Add a term, and your pupils' weekly lessons will fill it. A break takes days out, for a holiday or a recital."
        </p>
      }
      <ul class="list periods">
        for listed in @periods { <PeriodRow listed={listed}/> }
      </ul>
    </section>
  </div>
  if @adding is some(kind) { <NewPeriod kind={kind} on.close={@adding = none}/> }
}

view SettingsForm(saved: Notice?) {
  var draft = Draft.of(saved else Notice {}).preset((edit new) => {
    if saved is none and locale.zone_name() is some(here) { new.time_zone.set(here) }
  })

  var consent = DropConsent {}
  live zones = Server.studio.time_zones(@draft.time_zone.text())

  <form
    edits={edit @draft}
    key={1}
    on.submit={
      await Server.studio.save_settings(@consent.ticked(), form) catch refusal {
        @consent = DropConsent.asked_by(refusal)
        return
      }
      @consent = DropConsent {}
      toasts.show("Saved", kind: :success)
    }
  >
    <Field label="Hours of notice" inputmode="numeric" value={edit @draft.notice_hours} required/>
    <p class="muted">
      "A lesson that's released at least this long before it starts earns makeup minutes. A later release frees the time, but earns nothing."
    </p>
    <div>
      <label>
        "Time zone"
        <combobox.Combobox
          text={@draft.time_zone.text()}
          options={@zones else []}
          on.input={@draft.time_zone.set(value)}
          on.pick={@draft.time_zone.set(value)}
        >
          view row(name) { {name} }
        </combobox.Combobox>
      </label>
    </div>
    <DropConsentBox consent={edit @consent}/>
    <footer><button class.primary={saved is none}>"Save notice"</button></footer>
  </form>
}

table kind_name(kind: PeriodKind) -> Str {
  :term     => "term"
  :time_off => "break"
}

view PeriodRow(listed: ListedPeriod) {
  live period = listed.period
  live decision = calls.deciding_on(listed)
  var is_editing = false

  fn remove() {
    detail = match @period.kind {
      :term => "Its remaining lessons go too, with any minutes that they've earned."
      :time_off => "The weekly lessons on those days come back."
    }

    if await dialog.confirm(
      "Remove {@period.name}?",
      detail: detail,
      accept: "Remove",
      is_destructive: true,
    ) {
      await Server.studio.remove_period(@decision.seen)
    }
  }

  <li>
    <div>
      <strong>{@period.name}</strong><small>{wording.days(@period.first, @period.last)}</small>
    </div>
    <span class="badge" class.primary={@period.kind is :term}>{kind_name(@period.kind)}</span>
    <button class="ghost icon" aria-label="Edit {@period.name}" on.click={@is_editing = true}>
      <Icon name={icons.pencil}/>
    </button>
    <button class="ghost icon" aria-label="Remove {@period.name}" on.click={await remove()}>
      <Icon name={icons.trash}/>
    </button>
    if @is_editing {
      <PeriodEditor listed={listed} on.close={@is_editing = false}/>
    }
  </li>
}

view NewPeriod(kind: PeriodKind, on.close) {
  var draft = Draft<Dates>.blank().preset((edit new) => new.kind.set(kind))
  var consent = DropConsent {}

  <TitledDialog title="New {kind_name(kind)}" on.close={on.close()}>
    <form
      edits={edit @draft}
      key={kind}
      on.submit={
        await Server.studio.add_period(@consent.ticked(), form) catch refusal {
          @consent = DropConsent.asked_by(refusal)
          return
        }
        on.close()
      }
    >
      <PeriodFields period={edit @draft}/>
      <DropConsentBox consent={edit @consent}/>
      <FormButtons submit="Add" on.cancel={on.close()}/>
    </form>
  </TitledDialog>
}

view PeriodEditor(listed: ListedPeriod, on.close) {
  var draft = Draft.of(listed.period)
  var consent = DropConsent {}

  <TitledDialog title="Edit the {kind_name(listed.period.kind)}" on.close={on.close()}>
    <form
      edits={edit @draft}
      key={listed.id}
      on.submit={
        await Server.studio.change_period(listed.id, @consent.ticked(), form) catch refusal {
          @consent = DropConsent.asked_by(refusal)
          return
        }
        on.close()
      }
    >
      <PeriodFields period={edit @draft}/>
      <DropConsentBox consent={edit @consent}/>
      <FormButtons submit="Save" on.cancel={on.close()}/>
    </form>
  </TitledDialog>
}

view PeriodFields(edit period: Draft<Dates>) {
  <Field label="Name" value={edit @period.name} required autofocus/>
  <div class="pair">
    <Field label="First day" type="date" value={edit @period.first} required/>
    <Field label="Last day" type="date" value={edit @period.last} required/>
  </div>
}
