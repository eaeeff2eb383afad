// Nobody comes to a locked door. These take Tuesday the 9th off, at a generated time and among
// generated requests, and look at who is still to come.
import calls { Edit, ExportCall, Seen }
import server/scenarios { wait }
import ./cancellations
import ./lesson { march, quarters }
import ./lessons { ShownLesson }
import ./main { play }
import ./makeups
import ./pupils
import ./spring_term { Cast, weekly_time, Who }
import ./studio { Dates }
import ./week { Day }

with scenarios

type Quarter = Int where 0 <= it < 6  // of an hour, from 3:00
type Quarters = Int where 1 <= it <= 3

// `release`, `reclaim` and `undo` are tried on each of the day's lessons that they could apply to.
type Request =
  | book(Who, Quarter, Quarters)
  | add_pupil(Who, Quarter)
  | move_cleo(Quarter)
  | cancel_first
  | release
  | reclaim
  | undo

type Way = add_break | end_term | cancel_day

// `minute` is the time on the 9th.
data Scene { cast: Cast, minute: Int }

// Any request may be refused, but none may fail.
fn Scene.attempt<T: Owned>(self, call: ExportCall<T>) -> Bool { @attempt_form(_ => copy call) }

fn Scene.attempt_form<T: Owned>(self, form: fn(Text?) -> ExportCall<T>) -> Bool {
  status = spring_term.go_ahead(@cast.teacher, form).status()
  expect status < 500
  status == 200
}

fn Scene.tuesday(self) -> Day {
  copy @cast.teacher.send(Server.week.around(march(9))).days[1]
}

fn Scene.lessons(self) -> List<ShownLesson> { @tuesday().appointments.map(it => it.listed.lesson) }

fn Scene.has_started(self, lesson: ShownLesson) -> Bool { lesson.span.start <= @minute }

fn Scene.take_day_off(self, way: Way) -> Bool {
  match way {
    :cancel_day => @attempt(Server.cancellations.cancel_day(march(9)))
    :add_break => {
      ill = Dates { kind: :time_off, name: "Ill", first: march(9), last: march(9) }
      @attempt_form(ticked => Server.studio.add_period(ticked, ill))
    }
    :end_term => {
      term = copy @cast.teacher.send(Server.studio.periods())[0]
      shortening = Edit.of(term.period, Dates { ..term.period, last: march(8) })
      @attempt_form(ticked => Server.studio.change_period(term.id, ticked, shortening))
    }
  }
}

fn Scene.make(self, request: Request) {
  match request {
    :book(who, start, length) => _ = @attempt(@cast.parent(who).booking(9, quarters(start, length)))
    :add_pupil(who, start) => {
      time = weekly_time(:tuesday, quarters(5 + start, 1))
      _ = @attempt(Server.pupils.add(@cast.parent(who).family_id, "New", time))
    }
    :move_cleo(start) => {
      time = weekly_time(:tuesday, quarters(5 + start, 2))
      _ = @attempt_form(ticked => @cast.moving(@cast.cy, time, ticked))
    }
    :cancel_first => {
      first = @lessons().first_where(it => not it.is_canceled) else return
      _ = @attempt(Server.cancellations.cancel(Seen.of(first)))
    }
    :release => for lesson in @lessons() {
      _ = @attempt(Server.lessons.release(Seen.of(lesson), true))
    }
    :reclaim => for lesson in @lessons() { _ = @attempt(Server.lessons.reclaim(Seen.of(lesson))) }
    // Putting back a lesson that's still to come would say that she's there after all.
    :undo => for lesson in @lessons().filter(it => @has_started(it)) {
      _ = @attempt(Server.cancellations.restore(Seen.of(lesson)))
    }
  }
}

// Ada and Ben have released 3:00 to 4:15. The requests are made a week ahead, and then the clock
// goes on to two minutes past that quarter, or else to noon.
fn scene_at(quarter: Quarter?, requests: [Request]) -> Scene {
  minute = quarter.map(it => quarters(it, 1).start + 2) else 720
  scene = Scene { cast: spring_term.with_releases(), minute }
  for request in requests { scene.make(request) }
  wait(24h * 8 - 9h + 1m * minute)
  scene
}

fn Scene.expect_nobody_to_come(self) {
  expect @lessons().all(it => @has_started(it) or it.is_canceled or it.status is not :booked)
  expect @tuesday().openings.is_empty()
  offered = @cast.cy.client.send(Server.makeups.offered(@cast.cy.family_id))
  expect offered.all(it => it.date != march(9))
}

test "a day can be cleared at any time, and what has started stays as it was" (
  makeups: List<(Who, Quarter, Quarters)>,
  quarter: Quarter?,
) {
  set_time_limit(2m)
  play(() => {
    bookings = makeups.map(((who, start, length)) => Request.book(who, start, length))
    scene = scene_at(quarter, bookings)
    started = scene.lessons().filter(it => scene.has_started(it))

    // This is refused if the day is over.
    _ = scene.attempt(Server.cancellations.cancel_day(march(9)))
    scene.expect_nobody_to_come()
    expect scene.lessons().filter(it => scene.has_started(it)) == started
  })
}

test "nobody is to come on a day off, whatever is asked for afterward" (
  earlier: List<Request>,
  quarter: Quarter?,
  way: Way,
  later: List<Request>,
) {
  set_time_limit(2m)
  play(() => {
    scene = scene_at(quarter, earlier)
    if not scene.take_day_off(way) { return }
    scene.expect_nobody_to_come()
    for request in later {
      scene.make(request)
      scene.expect_nobody_to_come()
    }
  })
}
