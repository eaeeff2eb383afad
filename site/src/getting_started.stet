// What a new teacher sees, until she has a term and some pupils.
import icons { Icon }
import locale
import router
import widgets/dialog
import ../../src/sample { Progress }

pub view GettingStarted(progress: Progress) {
  <div class="card stack welcome">
    <div class="keyboard" aria-hidden="true"></div>
    <hgroup>
      <h1>"Welcome to your studio"</h1>
      <p>"Families make up missed lessons in each other's gaps, so your days never get longer."</p>
    </hgroup>
    <ol class="list">
      <Step title="Enter your notice and your term" is_done={progress.has_term} href="/term"/>
      <Step
        title="Add your pupils, and invite their parents"
        is_done={progress.has_pupils}
        href="/families"
      />
    </ol>
    if progress.is_empty {
      <button on.click={await Server.sample.load(locale.zone_name() else "UTC")}>
        "Look round a sample studio first"
      </button>
    }
  </div>
}

view Step(title: Str, is_done: Bool, ...a) {
  <li>
    <Icon name={if is_done { icons.circle_check } else { icons.circle }}/>
    <div><a ...>{title}</a></div>
    if is_done { <span class="badge success">"Done"</span> }
  </li>
}

// This is on each of the teacher's screens, so that she doesn't put real pupils into the sample.
pub view SampleBanner() {
  live progress = Server.sample.progress()

  action clear() {
    skip if running

    if await dialog.confirm(
      "Clear the sample?",
      detail: "This erases every family, term and lesson, including any that you've added.",
      accept: "Clear it",
      is_destructive: true,
    ) {
      router.push("/week")
      await Server.sample.clear()
    }
  }

  if @progress?.is_sample == true {
    <p class="row sample-banner">
      "This is a sample studio. Clear it before you enter your own."
      <button class="small end" on.click={clear()}>"Clear the sample"</button>
    </p>
  }
}
