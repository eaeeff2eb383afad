// Small views that several screens use.
import calls { CallError }
import icons { Icon }
import locale
import time { Date }
import widgets/dialog
import ../../share/consent { is_question }
import ../../src/lessons { ShownLesson }
import ./wording

// An input and its label. If what's typed is refused, Stet puts the reason after the label, inside
// the div.
pub view Field(label: Str, ...input) {<div><label>{label} <input .../></label></div>}

// Goes in a `<dl class="stats">`.
pub view MinutesStat(label: Str, minutes: Int) {
  <div><dt>{label}</dt><dd>"{minutes} "<small>"min"</small></dd></div>
}

pub view DateTile(date: Date) {
  <time class="date-tile" datetime="{date}">
    <span>{locale.date(date, :short_weekday)}</span>" "<b>"{date.day}"</b>
  </time>
}

pub view LessonBadge(lesson: ShownLesson) {
  live standing = wording.standing(lesson)

  if @standing is not :weekly {
    <span class="badge is-{@standing.name}">{@standing.label}</span>
  }
}

pub view ShortNoticeWarning() {
  <p class="alert warning">
    "This is at short notice. If you book it and then can't come, the minutes may be lost."
  </p>
}

pub view TitledDialog(title: Str, on.close, children: view()) {
  <dialog.Dialog aria-label={title} on.close={on.close()}>
    <div class="stack">
      <div class="row dialog-title">
        <h2>{title}</h2>
        <button class="ghost icon end" aria-label="Close" on.click={on.close()}>
          <Icon name={icons.x}/>
        </button>
      </div>
      children()
    </div>
  </dialog.Dialog>
}

pub view FormButtons(submit: Str, on.cancel) {
  <footer>
    <button type="button" on.click={on.cancel()}>"Cancel"</button>
    <button class="primary">{submit}</button>
  </footer>
}

// Where a form stands on a change to the timetable that would drop what families have released.
// The server refuses such a change with a question, until it's told that she has ticked that one.
pub data DropConsent { question: CallError? = none, is_ticked: Bool = false }

pub fn DropConsent.ticked(self) -> Text? {
  if @is_ticked { @question?.code } else { none }
}

// Any other refusal is passed on, for the form to show.
pub fn DropConsent.asked_by(refusal: CallError) -> DropConsent {
  if not is_question(refusal) { fail refusal }
  DropConsent { question: refusal }
}

pub view DropConsentBox(edit consent: DropConsent) {
  if @consent.question is some(question) {
    <div class="alert warning consent">
      <p role="alert">{question.message}</p>
      <label>
        <input type="checkbox" checked={edit @consent.is_ticked}/>
        "Go ahead, and take back those minutes"
      </label>
    </div>
  }
}
