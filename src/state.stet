// What the server saves. Rows are held in memory, and each change is synced to a log on disk before
// the reply is sent.
import time { Date }
import server/members
import server/private_rows { Private }
import server/saved_state
import server/store
import ../share/times { Span }
import ./diary { Diary }
import ./notice { Settings }
import ./offering
import ./outbox { Outbox }
import ./place { Places }
import ./roles { Role }
import ./rules

// A form shows the message that follows each `where`.
pub type Name = Text
  where not it.is_blank() and it.char_count() <= 60, "Enter a name of up to 60 characters."

pub data Profile { name: Name }

// Every name is saved in one of these, by id, in a row that's private to its family.
pub type Profiles = store.Table<Text, Private<Profile>, store.InMemory, ProfileIndexes>

pub data ProfileIndexes { family: store.Index<Text> }

pub ProfileIndexes is store.Indexes<Text, Private<Profile>> {
  fn add_keys(edit self, _id: Text, profile: Private<Profile>) { @family.add(profile.owner) }
}

pub type Reason = Text
  where not it.is_blank() and it.char_count() <= 200, "Give a reason of up to 200 characters."

pub data Note { text: Reason }

pub type PeriodKind = term | time_off

// A term or a break.
pub data Period { kind: PeriodKind, name: Name, first: Date, last: Date } where first <= last

pub fn Period.has(self, date: Date) -> Bool { @first <= date <= @last }

pub type Weekday = monday | tuesday | wednesday | thursday | friday | saturday | sunday

// It goes on from term to term, unless it has a first or a last day.
pub data WeeklyLesson {
  family_id: Text,
  pupil_id: Text,
  weekday: Weekday,
  span: Span,
  first: Date? = none,
  last: Date? = none,
}

pub fn WeeklyLesson.covers(self, date: Date) -> Bool {
  (@first else date) <= date <= (@last else date)
}

pub fn WeeklyLesson.falls_on(self, date: Date) -> Bool {
  date.weekday() == Int(@weekday) + 1 and @covers(date)
}

pub data WeeklyIndexes { pupil: store.Index<Text> }

pub WeeklyIndexes is store.Indexes<Text, WeeklyLesson> {
  fn add_keys(edit self, _id: Text, weekly: WeeklyLesson) { @pupil.add(weekly.pupil_id) }
}

pub type State {
  pub saved_settings: Settings? = none,
  pub is_sample: Bool = false,
  pub periods: store.Table<Text, Period> = store.Table(),
  pub families: Profiles = store.Table(),
  pub parents: Profiles = store.Table(),  // A parent's id is their account's.
  pub pupils: Profiles = store.Table(),
  pub weekly_lessons: store.Table<Text, WeeklyLesson, store.InMemory, WeeklyIndexes> =
    store.Table(),
  pub notes: store.Table<Text, Private<Note>> = store.Table(),  // by their adjustment's id
  pub diary: Diary = Diary(),

  // Canceling a day's lessons isn't enough to keep it clear. More may be added to it, and a vacancy
  // that's under way isn't canceled, since it may hold a makeup that was given.
  pub canceled_days: store.Table<Date, ()> = store.Table(),

  pub places: Places = store.Table(),  // the waiting list
  pub outbox: Outbox = store.Table(),
}

pub State is store.Tables { removed = ["stopped_early_on"] }

pub fn State.settings(self) -> Settings { @saved_settings else Settings {} }

pub const database = saved_state.Database<State>.new()

// Users sign in with an email address that they've shown is theirs. Their session is in a cookie.
pub const store_options: saved_state.Options = saved_state.Options {
  members: members.Options {
    token_transport: :cookie,
    names: :confirmed_emails,
    // So that a teacher who has moved to a new address can remove her old account.
    top_role: Role.teacher.rank(),
  },
}

pub State is saved_state.Stored {
  keeps_members = true
  keeps_jobs = true
  staff_role = Role.teacher.rank()  // An export that takes `Staff` is for the teacher alone.

  fn add_to_change(_before: State, edit after: State, edit tx: saved_state.Tx) {
    offering.settle(edit after, edit tx)
  }

  // This runs after every change, whatever made it. If a rule is broken, nothing is saved.
  // rules.stet has what each one tests.
  fn rules(before: State, after: State, edit tx: saved_state.Tx) {
    reserve_for_teacher(before, after, edit tx)
    limit_parents(before, after, edit tx)
    limit_everyone(before, after, edit tx)

    // This proves what `invariants` guards about the calendar.
    if not tx.skips_proof {
      proved require if before.diary.is_sound() { after.diary.is_sound() }
    }
  }

  // These run after every change too, and a new release tests them on the rows that it starts with.
  fn invariants(before: State, after: State, edit checks: saved_state.Checks) {
    was = before.diary
    now = after.diary
    checks.guard_rule(
      "the teacher never has two lessons at once",
      rules.all_changed_days(was, now, rules.has_no_clash),
    )
    checks.guard_rule(
      "a makeup never lengthens the teacher's day",
      rules.all_changed_days(was, now, rules.has_makeups_in_hours),
    )
    checks.guard_rule(
      "a makeup lies in time that others have released",
      rules.all_changed_days(was, now, rules.has_makeups_in_vacancies),
    )

    checks.guard_rule(
      "each place on the waiting list is a pupil's",
      rules.has_pupils_places(before, after),
    )
    checks.guard_rule(
      "a family has one offer at a time",
      rules.has_one_offer_each(before.places, after.places),
    )

    kept_sums = checks.keeps_rule("each balance adds up", rules.balances_add_up(was, now))
    proved require kept_sums

    kept_in_credit = checks.keeps_rule("no balance is below zero", rules.stays_in_credit(was, now))
    proved require kept_in_credit
  }
}

// A rule that's followed by `proved require` is also proved of every route.
fn reserve_for_teacher(before: State, after: State, edit tx: saved_state.Tx) {
  is_teacher = tx.role >= Role.teacher.rank()

  kept_set_up = tx.keeps_rule(
    "only the teacher sets up the studio",
    is_teacher or rules.is_set_up_as_before(before, after),
  )
  proved require kept_set_up

  kept_adjustments = tx.keeps_rule(
    "only the teacher adjusts a balance",
    is_teacher or rules.is_adjusted_as_before(before, after),
  )
  proved require kept_adjustments

  kept_closed = tx.keeps_rule(
    "only the teacher closes or reopens time",
    is_teacher or rules.is_closed_as_before(before.diary, after.diary),
  )
  proved require kept_closed
}

fn limit_parents(before: State, after: State, edit tx: saved_state.Tx) {
  is_teacher = tx.role >= Role.teacher.rank()
  own_family = before.parents.get(tx.user_id)?.owner
  settings = before.settings()

  kept_own = tx.keeps_rule(
    "a parent only releases, reclaims, books and moves makeups for their own family",
    is_teacher or rules.only_own_bookings(before.diary, after.diary, own_family),
  )
  proved require kept_own

  kept_ahead = tx.keeps_rule(
    "a parent can't change the past",
    is_teacher or rules.only_lessons_ahead(before.diary, after.diary, settings, tx.now),
  )
  proved require kept_ahead

  kept_notice = tx.keeps_rule(
    "a parent earns minutes only by giving notice",
    is_teacher or rules.earns_only_in_time(before.diary, after.diary, settings, tx.now),
  )
  proved require kept_notice

  kept_deadline = tx.keeps_rule(
    "a parent never changes a makeup after its deadline",
    is_teacher or rules.moves_only_in_time(before.diary, after.diary, settings, tx.now),
  )
  proved require kept_deadline

  tx.guard_rule(
    "a parent only speaks for their own family on the waiting list",
    is_teacher or rules.only_own_places(before.places, after.places, own_family, tx.now),
  )
}

fn limit_everyone(before: State, after: State, edit tx: saved_state.Tx) {
  tx.guard_rule(
    "nobody is booked in time that the teacher has canceled",
    rules.avoids_closed_time(before.diary, after.diary),
  )
  tx.guard_rule(
    "no makeup is booked in time that's held for another family",
    rules.spares_held_time(before, after, tx.now),
  )
  tx.guard_rule(
    "a family that loses a release or a cancellation is emailed",
    rules.tells_of_lost_absences(before, after),
  )
  tx.guard_rule("nobody is to come on a day off", rules.keeps_days_off(before, after, tx.now))
  tx.guard_rule(
    "the diary has each weekly lesson that's due",
    not rules.misses_a_lesson(before, after, tx.now),
  )
}
