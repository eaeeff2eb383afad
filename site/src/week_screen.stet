// The teacher's first screen has her week, what she owes, and what has just changed.
import icons { Icon }
import locale
import time { Date }
import widgets/relative_time { RelativeTime }
import ../../src/families { ListedFamily }
import ../../src/sample
import ../../src/week { News, Untold, Week }
import ./getting_started { GettingStarted }
import ./layout { Shell }
import ./parts { LessonBadge, MinutesStat }
import ./week_grid { WeekGrid }
import ./wording { Standing }

view WeekScreen(date: Date? = none) at "/week" in Shell {
  live shown = await Server.week.around(date)
  live everyone = await Server.families.list()
  live progress = await Server.sample.progress()
  live latest = await Server.week.news()
  live untold = await Server.week.untold()

  <title>"Your week"</title>
  for family in @untold { <UntoldWarning untold={family}/> }

  is_set_up = @progress.has_term and @progress.has_pupils

  if is_set_up or date is not none {
    <Overview shown={@shown} everyone={@everyone} latest={@latest}/>
  } else {
    <GettingStarted progress={@progress}/>
  }
}

view UntoldWarning(untold: Untold) {
  <p class="alert warning untold">
    <span>
      <a href="/families/{untold.family_id}/people">"The {untold.family} family"</a>
      " hasn't been told about {untold.lessons.join(", or ")}. The email is held up, so you may want to phone."
    </span>
  </p>
}

view Overview(shown: Week, everyone: [ListedFamily], latest: [News]) {
  <header>
    <hgroup>
      <h1>"Week of {locale.date(shown.monday, :month_and_day)}"</h1>
      <p>{shown.term else "Out of term"}</p>
    </hgroup>
    <nav class="row" aria-label="Weeks">
      <a class="button icon" aria-label="Previous week" href="/week?date={shifted(shown, -7)}">
        <Icon name={icons.chevron_left}/>
      </a>
      <a class="button" href="/week">"This week"</a>
      <a class="button icon" aria-label="Next week" href="/week?date={shifted(shown, 7)}">
        <Icon name={icons.chevron_right}/>
      </a>
    </nav>
  </header>
  <dl class="stats">
    <MinutesStat label="Weekly lessons" minutes={minutes_of(shown, :weekly)}/>
    <MinutesStat label="Makeups" minutes={minutes_of(shown, :makeup)}/>
    <MinutesStat
      label="Still open"
      minutes={shown.days.sum(day => day.openings.sum(span => span.minutes()))}
    />
    <MinutesStat label="You owe, in all" minutes={everyone.sum(family => family.owed)}/>
  </dl>
  <WeekGrid shown={shown}/>
  <div class="columns">
    <Owed owed={everyone.filter(family => family.owed > 0).sorted_by(family => -family.owed)}/>
    <LatestChanges latest={latest}/>
  </div>
}

fn shifted(shown: Week, days: Int) -> Date { shown.monday.plus_days(days) else shown.monday }

fn minutes_of(shown: Week, standing: Standing) -> Int {
  lessons = shown.days.flat_map(day => day.appointments.map(it => it.listed.lesson))
  lessons
    .filter(lesson => wording.standing(lesson) == standing)
    .sum(lesson => lesson.span.minutes())
}

view Owed(owed: [ListedFamily]) {
  <section>
    <h2>"What you still owe"</h2>
    if owed.is_empty() { <p class="empty">"You don't owe anyone a minute."</p> }
    <ul class="list owed">
      for family in owed {
        <li>
          <div>
            <a href="/families/{family.id}/minutes">{family.name}</a>
            <small>"{family.booked} booked, {family.balance} still to book"</small>
          </div>
          <strong class="number">"{family.owed} min"</strong>
        </li>
      }
    </ul>
  </section>
}

view LatestChanges(latest: [News]) {
  <section>
    <h2>"Latest changes"</h2>
    if latest.is_empty() {
      <p class="empty">"Releases and makeups will be listed here."</p>
    }
    <ul class="list news">
      for item in latest key item.listed.lesson.id {
        <li>
          <div>
            <a href="/week?date={item.listed.lesson.date}">{wording.lesson_title(item.listed)}</a>
            <small><RelativeTime at={item.at} is_past={true}/></small>
          </div>
          if wording.standing(item.listed.lesson) is :weekly {
            <span class="badge is-weekly">"Back on"</span>
          } else {
            <LessonBadge lesson={item.listed.lesson}/>
          }
        </li>
      }
    </ul>
  </section>
}
