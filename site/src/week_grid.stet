// Draws a week, with a column for each day. On a phone the same markup is a list.
import calls
import icons { Icon }
import locale
import widgets/dialog
import ../../share/times { minutes_a_day, Span }
import ../../src/away { ClosedTime }
import ../../src/cancellations
import ../../src/week { Appointment, Day, Hold, Week }
import ./lesson_dialog { LessonDialog }
import ./wording

type Use = taught(Appointment) | held(Hold) | open

data Block { span: Span, use: Use }

pub view WeekGrid(shown: Week) {
  live appointments = shown.days.flat_map(day => day.appointments)
  live hours = hours_in_use(@appointments)
  var open_id: Text? = none

  if @appointments.is_empty() {
    <p class="empty">
      "There are no lessons this week."
      if shown.days.filter_map(day => day.time_off).first() is some(name) { " ({name})" }
    </p>
  }
  if shown.days.any(has_entries) {
    <div class="week" style.--hours="{@hours.size}">
      <div class="hours" aria-hidden="true">
        for i, hour in @hours key hour {
          <span class.after-gap={i > 0 and not @hours.has(hour - 1)}>
            {wording.clock(hour * 60)}
          </span>
        }
      </div>
      for day in shown.days.filter(is_worth_showing) key "{day.date}" {
        <DayColumn
          day={day}
          hours={@hours}
          is_today={day.date == shown.today}
          on.open={@open_id = value}
        />
      }
    </div>
  }
  if @appointments.first_where(it => it.listed.lesson.id == @open_id) is some(appointment) {
    <LessonDialog appointment={appointment} time_zone={shown.time_zone} on.close={@open_id = none}/>
  }
}

fn has_entries(day: Day) -> Bool { not day.appointments.is_empty() or not day.closed.is_empty() }

fn is_worth_showing(day: Day) -> Bool { day.date.weekday() <= 5 or has_entries(day) }

// The others are left out, so that Saturday mornings don't put a long blank above the afternoons.
fn hours_in_use(appointments: [Appointment]) -> List<Int> {
  List.filled_by(24, hour => hour).filter(hour => {
    appointments.any(it => it.listed.lesson.span.overlaps(Span {
      start: hour * 60,
      end: hour * 60 + 60,
    }))
  })
}

// How far down the column a time is drawn, in minutes.
fn offset(hours: [Int], minute: Int) -> Int {
  hours.count(hour => hour < minute / 60) * 60 + minute % 60
}

fn is_taught(appointment: Appointment) -> Bool {
  wording.standing(appointment.listed.lesson) is :weekly | :makeup
}

fn has_more_to_come(day: Day) -> Bool {
  day.appointments.any(it => it.listed.choice is not :nothing)
    or not day.openings.is_empty()
    or not day.holds.is_empty()
}

fn blocks(day: Day) -> List<Block> {
  taught = day.appointments.filter(is_taught)
    .map(it => Block { span: it.listed.lesson.span, use: :taught(it) })
  held = day.holds.map(hold => Block { span: hold.span, use: :held(hold) })
  open = day.openings.map(span => Block { span, use: :open })
  (taught + held + open).sorted_by(block => block.span.start)
}

view DayColumn(day: Day, hours: [Int], is_today: Bool, on.open: Text) {
  <div class="day" role="group" aria-label={wording.day(day.date)}>
    <div class="day-title">
      <h2 aria-current={if is_today { "date" }}>
        {locale.date(day.date, :short_weekday)}" "<b>"{day.date.day}"</b>
      </h2>
      if has_more_to_come(day) { <DayOffButton day={day}/> }
    </div>
    <div class="track">
      if day.time_off is some(name) { <p class="time-off">{name}</p> }
      for block in blocks(day) key block.span.start {
        <div
          class="slot"
          class.brief={block.span.minutes() < 25}
          style.--from="{offset(hours, block.span.start)}"
          style.--minutes="{block.span.minutes()}"
        >
          if block.use is :taught(appointment) {
            standing = wording.standing(appointment.listed.lesson)
            <button
              class="plain is-{standing.name}"
              aria-label={wording.lesson_title(appointment.listed)}
              on.click={on.open(appointment.listed.lesson.id)}
            >
              <b>
                {appointment.listed.pupil} if standing is :makeup { " · makeup" }
              </b>" "
              <small>{wording.span(block.span)}</small>
            </button>
          } else if block.use is :held(hold) {
            <a class="is-held" href="/families/{hold.family_id}/openings">
              <b>"Held for {hold.pupil}"</b>" "<small>{wording.span(block.span)}</small>
            </a>
          } else {
            <p class="is-open">
              <b>"{block.span.minutes()} min open"</b>" "<small>{wording.span(block.span)}</small>
            </p>
          }
        </div>
      }
    </div>
    <Absences
      absent={day.appointments.filter(it => not is_taught(it))}
      closed={day.closed}
      on.open={on.open(value)}
    />
  </div>
}

view DayOffButton(day: Day) {
  fn cancel() {
    detail = "Everyone who's still to come gets their minutes, and an email. No makeups can be booked that day."
    if await dialog.confirm(
      "Cancel {wording.day(day.date)}?",
      detail: detail,
      accept: "Cancel the lessons",
      decline: "Keep them",
      is_destructive: true,
    ) {
      await Server.cancellations.cancel_day(day.date)
    }
  }

  <button
    class="ghost icon small muted"
    aria-label="Cancel {wording.day(day.date)}"
    data-tip="Cancel this day"
    on.click={await cancel()}
  >
    <Icon name={icons.calendar_off}/>
  </button>
}

view Absences(absent: [Appointment], closed: [ClosedTime], on.open: Text) {
  <div class="absences">
    for appointment in absent key appointment.listed.lesson.id {
      listed = appointment.listed
      <button
        class="plain badge is-{wording.standing(listed.lesson).name}"
        aria-label={wording.lesson_title(listed)}
        on.click={on.open(listed.lesson.id)}
      >
        "{listed.pupil} {if listed.lesson.is_canceled { "canceled" } else { "away" }}"
      </button>
    }
    for time in closed key time.span.start { <ClosedButton time={time}/> }
  </div>
}

view ClosedButton(time: ClosedTime) {
  live decision = calls.deciding_on(time)
  live hours = if time.span.minutes() == minutes_a_day {
    "all day"
  } else {
    wording.span(time.span)
  }

  fn reopen() {
    if await dialog.confirm(
      "Reopen {wording.day(time.date)}, {@hours}?",
      detail: "This says that you'll be there, so lessons and makeups can be booked then. It also reopens the day, if you had canceled that. Canceled lessons stay canceled.",
      accept: "Reopen it",
      decline: "Keep it closed",
    ) {
      await Server.cancellations.reopen(@decision.seen)
    }
  }

  <button class="plain badge is-closed" data-tip="Reopen this time" on.click={await reopen()}>
    "Closed {@hours}"
  </button>
}
