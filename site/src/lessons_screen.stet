// A family's first screen has its balance and the lessons that are still to come.
import calls { Seen }
import icons { Icon }
import locale
import time { YearMonth }
import widgets/dialog
import widgets/toasts
import ../../src/account
import ../../src/family { Summary }
import ../../src/lessons { ListedLesson }
import ../../src/makeups
import ../../src/waiting
import ./change_form { ChangeForm, Changing }
import ./family_layout { FamilyLayout }
import ./offer_card { OfferCard }
import ./parts { DateTile, LessonBadge }
import ./wording

view LessonsScreen(id: Text) at "/families/{id}" in FamilyLayout {
  live me = await Server.account.me()
  live summary = await Server.family.summary(id)
  live upcoming = await Server.lessons.upcoming(id)
  live openings = await Server.makeups.offered(id)
  live in_line = await Server.waiting.of_family(id)

  // This is a copy, so that the form outlives its row, and saving it is refused if the makeup has
  // changed since.
  var changing: Changing? = none

  fn open_form(listed: ListedLesson) {
    // allow(unchecked-edit): nothing is decided yet, and the form shows this very value.
    alternatives = await Server.makeups.alternatives(Seen.of(listed.lesson))
    @changing = Changing { listed, alternatives }
  }

  <title>"Lessons"</title>
  <header>
    <hgroup>
      <h1>"Lessons"</h1>
      <p>{wording.notice(@summary.notice_hours)}</p>
    </hgroup>
  </header>
  if @in_line.offer is some(listed) { <OfferCard listed={listed} summary={@summary}/> }
  <div class="with-aside">
    <BalanceCard summary={@summary} opening_count={@openings.size}/>
    <div class="stack">
      if @upcoming.is_empty() { <p class="empty">"There are no lessons coming up."</p> }
      for month in months_of(@upcoming) key "{month}" {
        <h2>{locale.date(month.first_day(), :month_and_year)}</h2>
        <ul class="list lessons">
          for listed in @upcoming.filter(it => it.lesson.date.year_month() == month)
              key listed.lesson.id {
            <LessonRow
              listed={listed}
              time_zone={@summary.time_zone}
              is_teacher={@me.is_teacher}
              on.change={await open_form(listed)}
            />
          }
        </ul>
      }
    </div>
  </div>
  if @changing is some(changing) {
    <ChangeForm changing={changing} balance={@summary.balance} on.close={@changing = none}/>
  }
}

fn months_of(upcoming: [ListedLesson]) -> List<YearMonth> {
  var months = List<YearMonth>()
  for month in upcoming.map(listed => listed.lesson.date.year_month()) {
    if not months.has(month) { months.push(month) }
  }

  months
}

view BalanceCard(summary: Summary, opening_count: Int) {
  <aside class="balance">
    <div>
      <h2>"Makeup balance"</h2>
      <p><strong>"{summary.balance}"</strong>" minutes"</p>
      if opening_count == 0 {
        <small>"There are no openings just now."</small>
      } else {
        <a class="button" href="/families/{summary.id}/openings">
          "See {opening_count.with_noun("opening", "openings")}"<Icon name={icons.arrow_right}/>
        </a>
      }
    </div>
    <div class="keyboard" aria-hidden="true"></div>
  </aside>
}

view LessonRow(listed: ListedLesson, time_zone: Str, is_teacher: Bool, on.change) {
  live lesson = listed.lesson
  live may_change = is_teacher or listed.choice is :release

  <li tabindex="-1" class.given-up={@lesson.status is not :booked or @lesson.is_canceled}>
    <DateTile date={@lesson.date}/>
    <div>
      <p>
        <strong>{listed.pupil}</strong>" "
        <span class="times">{wording.span(@lesson.span)}</span>" "
        <LessonBadge lesson={@lesson}/>
      </p>
      <small>
        {explanation(listed, time_zone)}
        if is_coming_makeup(listed) and not @may_change { " To change it, ask the teacher." }
      </small>
    </div>
    <div class="choices">
      if is_coming_makeup(listed) and @may_change {
        <button aria-label="Change {wording.lesson_title(listed)}" on.click={await on.change()}>
          "Change"
        </button>
      }
      <ChoiceButton listed={listed}/>
    </div>
  </li>
}

// Whether it's a booked makeup that hasn't started. The server's clock decides that, and it offers
// a release for just the lessons that are booked and still to come.
pub fn is_coming_makeup(listed: ListedLesson) -> Bool {
  listed.lesson.kind is :makeup and listed.choice is :release | :release_late
}

pub fn explanation(listed: ListedLesson, time_zone: Str) -> Text {
  worth = wording.credit(listed.credit)
  match listed.choice {
    :release => "Release by {wording.moment(listed.deadline, time_zone)} to keep the minutes."
    :release_late => "It's too late to get minutes for this one."
    :cannot_reclaim(reason) => "{worth} It can't be reclaimed. {reason}"
    :reclaim | :nothing => worth
  }
}

pub view ChoiceButton(listed: ListedLesson) {
  live decision = calls.deciding_on(listed.lesson)
  live title = wording.lesson_title(listed)

  fn release(is_late: Bool) {
    minutes = listed.lesson.span.minutes()
    detail = if is_late {
      "It's too late to get any minutes for it, but the teacher will know, and another family can use the time."
    } else {
      "This adds {minutes} minutes to the balance, and offers the time to other families."
    }

    if await dialog.confirm(
      "Release {@title}?",
      detail: detail,
      accept: "Release it",
      decline: "Keep it",
    ) {
      await Server.lessons.release(@decision.seen, is_late)
    }
  }

  fn reclaim() {
    await Server.lessons.reclaim(@decision.seen)
    toasts.show("{@title} is back on.", kind: :success)
  }

  match listed.choice {
    :release | :release_late => <button
      aria-label="Release {@title}"
      on.click={await release(listed.choice is :release_late)}
    >
      "Release"
    </button>
    :reclaim => <button aria-label="Reclaim {@title}" on.click={await reclaim()}>
      <Icon name={icons.undo_2}/>"Reclaim"
    </button>
    else => {}
  }
}
