// The studio that most scenes start from, at 9:00 on Monday, March 1. Its term ends on the 26th,
// and it asks for 24 hours' notice.
//
//     Tuesdays    3:00 to 3:30  Ada Ames, whose parent is Ann
//                 3:30 to 4:15  Ben Bell, whose parent is Bo
//     Wednesdays  4:00 to 5:00  Cleo Cole, whose parent is Cy
import calls { ExportCall, Seen }
import test_tabs { BrowserTab }
import server/scenarios { Reply, TestClient, wait }
import ../share/consent
import ../share/times { Span }
import ./account { signed_in }
import ./away { ClosedTime }
import ./cancellations
import ./families
import ./family
import ./lesson { between, Kind, march }
import ./lessons { ShownLesson }
import ./makeups
import ./parents { invited }
import ./pupils { WeeklyTime }
import ./state { Weekday }
import ./studio { Dates, Notice }
import ./waiting { ListedOffer, Request, ShownOffer }
import ./week

pub const not_open = "That time isn't open any more. Please choose another."

pub data Parent { client: TestClient, family_id: Text, pupil_id: Text }
pub data Cast { teacher: TestClient, ann: Parent, bo: Parent, cy: Parent }

// For tests that generate a parent.
pub type Who = cy | ann | bo

pub fn Cast.parent(self, who: Who) -> Parent {
  match who {
    :ann => @ann
    :bo => @bo
    :cy => @cy
  }
}

pub fn begin() -> Cast {
  teacher = signed_in("teacher")
  enter_term(teacher)
  ann = enroll(teacher, "Ames", "Ada", "ann", weekly_time(:tuesday, between(1500, 1530)))
  bo = enroll(teacher, "Bell", "Ben", "bo", weekly_time(:tuesday, between(1530, 1615)))
  cy = enroll(teacher, "Cole", "Cleo", "cy", weekly_time(:wednesday, between(1600, 1700)))
  Cast { teacher, ann, bo, cy }
}

// Ada and Ben are away on the 9th, and Cleo on the 17th. So Ann has 30 minutes, Bo 45 and Cy 60.
pub fn with_releases() -> Cast {
  cast = begin()
  cast.ann.release(9)
  cast.bo.release(9)
  cast.cy.release(17)
  cast
}

// With the releases, that parent has a makeup then on the 9th. It's 10:00 on that day, which is
// inside the notice.
pub fn on_the_morning(who: Who, makeup: Span) -> Cast {
  cast = with_releases()
  cast.parent(who).book(9, makeup)
  wait(24h * 8 + 1h)
  cast
}

// Ada has March 17 from 4:00 to 4:30 until 9:00 PM, and Ben is next.
pub fn ada_and_then_ben() -> Cast {
  cast = with_releases()
  cast.ann.join(30, :wednesday)
  cast.bo.join(45, :wednesday)
  expect cast.ann.offered() == "Ada 17 4:00 PM to 4:30 PM" and cast.bo.offered() == ""
  cast
}

pub fn enter_term(teacher: TestClient) {
  _ = teacher.send(Server.studio.save_settings(none, calls.Edit.of(Notice {}, Notice {})))
  teacher.send(Server.studio.add_period(none, Dates {
    kind: :term,
    name: "Spring",
    first: march(1),
    last: march(26),
  }))
}

// Sends a form as the teacher would, ticking the box if she's asked.
pub fn go_ahead<T: Owned>(teacher: TestClient, form: fn(Text?) -> ExportCall<T>) -> Reply {
  reply = teacher.post_call(form(none))
  if not reply.contains(consent.code_prefix) { return reply }
  teacher.post_call(form(reply.text_at("code")))
}

pub fn weekly_time(weekday: Weekday, span: Span) -> WeeklyTime {
  WeeklyTime { weekday, start: times.on_the_clock(span.start), minutes: span.minutes() }
}

pub fn asking(minutes: Int, weekday: Weekday, hours: Span = between(1500, 1800)) -> Request {
  Request {
    minutes,
    weekdays: [weekday],
    earliest_start: times.on_the_clock(hours.start),
    latest_finish: times.on_the_clock(hours.end),
  }
}

pub fn enroll(
  teacher: TestClient,
  surname: Str,
  pupil: Str,
  parent: Str,
  time: WeeklyTime,
) -> Parent {
  family_id = teacher.send(Server.families.add(surname))
  pupil_id = teacher.send(Server.pupils.add(family_id, pupil, time))
  Parent { client: invited(teacher, family_id, parent), family_id, pupil_id }
}

// The form that changes the family's first weekly lesson, with the code of a tick if there is one.
pub fn Cast.moving(
  self,
  parent: Parent,
  time: WeeklyTime,
  ticked: Text? = none,
) -> ExportCall<WeeklyTime> {
  weekly = copy @teacher.send(Server.pupils.list(parent.family_id))[0].weekly_lessons[0]
  Server.pupils.change_weekly(weekly.id, ticked, calls.Edit.of(weekly.time, time))
}

// Sends that form. If she's asked she ticks the box, unless the scene says that she mustn't be.
pub fn Cast.move(self, parent: Parent, time: WeeklyTime, may_ask: Bool = true) {
  reply = go_ahead(@teacher, code => @moving(parent, time, if may_ask { code } else { none }))
  expect reply.status() == 200
}

pub fn Cast.cancel(self, parent: Parent, day: Int, kind: Kind = :weekly) {
  @teacher.send(Server.cancellations.cancel(parent.lesson(day, kind)))
}

pub fn Cast.undo(self, parent: Parent, day: Int, kind: Kind = :weekly) {
  @teacher.send(Server.cancellations.restore(parent.lesson(day, kind)))
}

// What the teacher's week shows as closed on that day.
pub fn Cast.closed_on(self, day: Int) -> List<ClosedTime> {
  days = @teacher.send(Server.week.around(march(day))).days
  days.flat_map(it => it.closed).filter(it => it.date == march(day))
}

// Whom the week says that she hasn't told, as in "Ames: Ada's lesson on Tue, Mar 9 at 3:00 PM".
pub fn Cast.warnings(self) -> List<Text> {
  @teacher.send(Server.week.untold())
    .flat_map(it => it.lessons.map(title => "{it.family}: {title}"))
}

pub fn Parent.open_tab(self, screen: Str = "") -> BrowserTab {
  @client.open_tab("/families/{@family_id}{screen}")
}

pub fn Parent.balance(self) -> Int { @client.send(Server.family.summary(@family_id)).balance }

// Their lesson on that day of March.
pub fn Parent.lesson(self, day: Int, kind: Kind = :weekly) -> Seen<ShownLesson> {
  upcoming = @client.send(Server.lessons.upcoming(@family_id))
  found = upcoming.first_where(it => it.lesson.date == march(day) and it.lesson.kind == kind)
  Seen.of((found else panic("they have no such lesson")).lesson)
}

pub fn Parent.release(self, day: Int) { @client.send(Server.lessons.release(@lesson(day), false)) }

pub fn Parent.reclaim(self, day: Int) { @client.send(Server.lessons.reclaim(@lesson(day))) }

pub fn Parent.booking(self, day: Int, span: Span) -> ExportCall<()> {
  Server.makeups.book(@pupil_id, march(day), times.on_the_clock(span.start), span.minutes())
}

pub fn Parent.book(self, day: Int, span: Span) { @client.send(@booking(day, span)) }

// Changes their makeup on the day `from`.
pub fn Parent.changing(self, from: Int, day: Int, span: Span) -> ExportCall<()> {
  start = times.on_the_clock(span.start)
  Server.makeups.change(@lesson(from, :makeup), march(day), start, span.minutes())
}

pub fn Parent.change(self, from: Int, day: Int, span: Span) {
  @client.send(@changing(from, day, span))
}

// Each as in "17 4:00 PM to 4:30 PM".
pub fn Parent.makeups(self) -> List<Text> {
  upcoming = @client.send(Server.lessons.upcoming(@family_id)).map(it => it.lesson)
  upcoming.filter(it => it.kind is :makeup).map(it => "{it.date.day} {it.span.in_words()}")
}

pub fn Parent.join(self, minutes: Int, weekday: Weekday, hours: Span = between(1500, 1800)) {
  @client.send(Server.waiting.join(@pupil_id, asking(minutes, weekday, hours)))
}

// This is none unless their pupil is on the waiting list.
pub fn Parent.request(self) -> Request? {
  pupils = @client.send(Server.waiting.of_family(@family_id)).pupils
  pupils.first_where(it => it.id == @pupil_id)?.request
}

pub fn Parent.ask_for(self, wanted: Request) {
  was = @request() else panic("they aren't waiting")
  _ = @client.send(Server.waiting.change(@pupil_id, calls.Edit.of(was, wanted)))
}

pub fn Parent.leave(self) { @client.send(Server.waiting.leave(@pupil_id)) }

pub fn Cast.in_line(self) -> List<Text> {
  @teacher.send(Server.waiting.list()).map(it => copy it.pupil)
}

pub fn Parent.offer(self) -> ListedOffer? {
  @client.send(Server.waiting.of_family(@family_id)).offer
}

// As in "Ada 17 4:00 PM to 4:30 PM", or "" if the family has no offer.
pub fn Parent.offered(self) -> Text {
  ListedOffer { pupil, offer, .. } = @offer() else return ""
  "{pupil} {offer.date.day} {offer.span.in_words()}"
}

pub fn Parent.all_openings(self) -> List<Span> {
  @client.send(Server.makeups.offered(@family_id)).map(opening => opening.span)
}

pub fn Parent.openings(self, day: Int) -> List<Span> {
  all = @client.send(Server.makeups.offered(@family_id))
  all.filter(opening => opening.date == march(day)).map(opening => opening.span)
}

pub fn Parent.seen_offer(self) -> Seen<ShownOffer> {
  Seen.of((@offer() else panic("they have no offer")).offer)
}

pub fn Parent.accept(self) { @client.send(Server.waiting.accept(@seen_offer())) }

pub fn Parent.decline(self) { @client.send(Server.waiting.decline(@seen_offer())) }
