// Small views that several screens use.
import calls { CallError }
import icons { Icon }
import locale
import time { Date }
import widgets/dialog
import ../../src/lessons { ShownLesson }
import ./wording

// An input and its label. If what's typed is refused, Stet puts the reason after the label, inside
// the div.
pub view Field(label: Str, ...input) {<div><label>{label} <input .../></label></div>}

// Goes in a `<dl class="stats">`.
pub view MinutesStat(label: Str, minutes: Int) {
  <div><dt>{label}</dt><dd>"{minutes} "<small>"min"</small></dd></div>
}

pub view DateTile(date: Date) {
  <time class="date-tile" datetime="{date}">
    <span>{locale.date(date, :short_weekday)}</span>" "<b>"{date.day}"</b>
  </time>
}

pub view LessonBadge(lesson: ShownLesson) {
  live standing = wording.standing(lesson)

  if @standing is not :weekly {
    <span class="badge is-{@standing.name}">{@standing.label}</span>
  }
}

pub view TitledDialog(title: Str, on.close, children: view()) {
  <dialog.Dialog aria-label={title} on.close={on.close()}>
    <div class="stack">
      <div class="row dialog-title">
        <h2>{title}</h2>
        <button class="ghost icon end" aria-label="Close" on.click={on.close()}>
          <Icon name={icons.x}/>
        </button>
      </div>
      children()
    </div>
  </dialog.Dialog>
}

pub view FormButtons(submit: Str, on.cancel) {
  <footer>
    <button type="button" on.click={on.cancel()}>"Cancel"</button>
    <button class="primary">{submit}</button>
  </footer>
}

// Where a form stands on a change to the timetable that would drop what families have released.
pub type DropConsent = not_needed | asked | given

// The server refuses such a change the first time, and the form then asks.
pub fn DropConsent.after(self, refusal: CallError) -> DropConsent {
  if refusal.code == "drops_releases" { :asked } else { self }
}

pub view DropConsentBox(edit consent: DropConsent) {
  if @consent is not :not_needed {
    <label class="alert warning">
      <input
        type="checkbox"
        checked={@consent is :given}
        on.change={@consent = if checked { :given } else { :asked }}
      />
      "Go ahead, and take back those minutes"
    </label>
  }
}
