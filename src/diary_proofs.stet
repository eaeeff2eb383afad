// What's proved of every diary that the server can reach. None of this runs.
part of diary

// ## What's promised

pub proof fn a_new_diary_is_sound() { claim Diary.new().is_sound() }

// `after` is the diary as it would be if the change were simply written into it. So a change that
// the family can afford is refused just when it would leave a clash, or a makeup with no vacancy.
pub proof fn refuses_only_what_breaks_a_rule(before: Diary, after: Diary, id: Text) {
  require before.is_sound() and after.lessons.differs_only_at(before.lessons, id)
  claim (before.obstacle(id, after.lessons.row(id)) is none)
    == (after.is_sound() and before.has_minutes_for(id, after.lessons.row(id)))

  if before.has_time_for(id, after.lessons.row(id)) { stays_sound(before, after, id) }
}

// On a makeup's day, some weekly lesson starts no later than it does, and some ends no earlier.
pub proof fn a_makeup_never_lengthens_the_day(diary: Diary, id: Text, makeup: Lesson) {
  require diary.is_sound() and diary.lessons.row(id) == makeup and makeup.is_booked_makeup()
  claim any other: Text {
    diary.lessons.row(other) is some(first)
      and first.kind is :weekly
      and first.date == makeup.date
      and first.span.start <= makeup.span.start
  }

  claim any other: Text {
    diary.lessons.row(other) is some(last)
      and last.kind is :weekly
      and last.date == makeup.date
      and makeup.span.end <= last.span.end
  }

  // They're the vacancies that hold its first and last minutes.
  prove diary.vacancy_at(makeup, makeup.span.start, id) is not none
  prove diary.vacancy_at(makeup, makeup.span.end - 1, id) is not none
}

// This is the question that decides whether a family is shown Reclaim. The claim on
// `lessons.reclaim` is about pressing it, and doesn't cover that.
pub proof fn reclaiming_needs_just_time_and_credit(diary: Diary, id: Text, lesson: Lesson) {
  require diary.lessons.row(id) == lesson and lesson.is_vacancy() and lesson.status is :released
  claim (diary.obstacle(id, Lesson { ..lesson, status: :booked }) is none)
    == (diary.is_free_during(lesson, id)
      and diary.balance(lesson.family_id).minutes() >= lesson.span.end - lesson.span.start)
}

// ## A sound diary

pub spec fn Diary.is_sound(self) -> Bool {
  opaque

  @has_no_clash() and @has_makeups_in_vacancies()
}

spec fn Diary.has_no_clash(self) -> Bool {
  every id: Text {
    if @lessons.row(id) is some(lesson) and lesson.is_taught() { @is_free_during(lesson, id) }
  }
}

spec fn Diary.has_makeups_in_vacancies(self) -> Bool {
  every id: Text {
    if @lessons.row(id) is some(makeup) and makeup.is_booked_makeup() { @has_room_for(makeup, id) }
  }
}

// Whether the teacher has no other lesson at this one's time.
spec fn Diary.is_free_during(self, lesson: Lesson, id: Str) -> Bool {
  every other_id: Text {
    if other_id != id and @lessons.row(other_id) is some(other) and other.is_taught() {
      other.date != lesson.date
        or other.span.end <= lesson.span.start
        or lesson.span.end <= other.span.start
    }
  }
}

// Whether other families have released each of the makeup's minutes.
spec fn Diary.has_room_for(self, makeup: Lesson, id: Str) -> Bool {
  every minute in makeup.span.start..makeup.span.end {
    any host_id: Text { host_id != id and @hosts(host_id, makeup, minute) }
  }
}

spec fn Diary.hosts(self, id: Str, makeup: Lesson, minute: Int) -> Bool {
  is_host(@lessons.row(id), makeup, minute)
}

spec fn is_host(lesson: Lesson?, makeup: Lesson, minute: Int) -> Bool {
  lesson is some(host)
    and host.date == makeup.date
    and host.kind is :weekly
    and host.status is :released | :released_late
    and not host.is_canceled
    and host.family_id != makeup.family_id
    and host.span.start <= minute < host.span.end
}

// ## What a change needs

// All that the calendar asks of a change. `refuses_only_what_breaks_a_rule` shows that it asks for
// no more than it has to.
spec fn Diary.has_time_for(self, id: Str, wanted: Lesson?) -> Bool {
  fits = if wanted is some(lesson) and lesson.is_taught() {
    @is_free_during(lesson, id) and (lesson.kind is :weekly or @has_room_for(lesson, id))
  } else {
    true
  }

  fits and @strands_nobody(id, wanted)
}

spec fn Diary.strands_nobody(self, id: Str, wanted: Lesson?) -> Bool {
  every makeup_id: Text {
    if @lessons.row(makeup_id) is some(makeup) and makeup.is_booked_makeup() {
      @keeps_its_time(makeup, id, wanted)
    }
  }
}

// Whether each minute that the makeup has from the lesson with this id would still be vacant.
spec fn Diary.keeps_its_time(self, makeup: Lesson, id: Str, wanted: Lesson?) -> Bool {
  every minute in makeup.span.start..makeup.span.end {
    if @hosts(id, makeup, minute) and not is_host(wanted, makeup, minute) {
      any host_id: Text { host_id != id and @hosts(host_id, makeup, minute) }
    }
  }
}

// Whether each family that the change is about would be left with zero minutes or more.
spec fn Diary.has_minutes_for(self, id: Str, wanted: Lesson?) -> Bool {
  saved = @lessons.row(id)
  every family_id: Text {
    lost = if saved is some(was) and was.family_id == family_id { was.credit() } else { 0 }
    gained = if wanted is some(now) and now.family_id == family_id { now.credit() } else { 0 }
    if saved?.family_id == family_id or wanted?.family_id == family_id {
      @balance(family_id).minutes() + gained >= lost
    }
  }
}

// ## Balances

pub spec fn Diary.overdraws_nobody(self, before: Diary) -> Bool {
  every family_id: Text {
    if @balances.row(family_id) is some(balance) and balance.minutes() < 0 {
      before.balances.row(family_id) == balance
    }
  }
}

// Whether each balance has moved by just what its family's lessons have.
pub spec fn Diary.follows_lessons(self, before: Diary) -> Bool {
  identical(@adjustments, before.adjustments) and every family_id: Text {
    @lessons.sum_change(before.lessons, it => if it.family_id == family_id {
      it.credit()
    } else {
      0
    }) == @balance(family_id).from_lessons - before.balance(family_id).from_lessons
      and @balance(family_id).adjusted == before.balance(family_id).adjusted
  }
}

// ## Open time

// Whether another family has released that minute, and nobody is to be taught in it.
pub spec fn Diary.is_open(self, family_id: Str, date: Date, minute: Int) -> Bool {
  @is_released(family_id, date, minute) and not @is_teaching(date, minute)
}

pub spec fn Diary.is_all_open(self, family_id: Str, date: Date, start: Int, end: Int) -> Bool {
  every minute in start..end { @is_open(family_id, date, minute) }
}

// Whether those minutes would all be open if the makeup with this id weren't there.
pub spec fn Diary.is_all_open_without(
  self,
  id: Str,
  family_id: Str,
  date: Date,
  start: Int,
  end: Int,
) -> Bool {
  every minute in start..end {
    @is_released(family_id, date, minute) and not @is_teaching_another(id, date, minute)
  }
}

spec fn Diary.is_released(self, family_id: Str, date: Date, minute: Int) -> Bool {
  any id: Text {
    @lessons.row(id) is some(host)
      and host.date == date
      and host.kind is :weekly
      and host.status is not :booked
      and not host.is_canceled
      and host.family_id != family_id
      and host.span.start <= minute < host.span.end
  }
}

pub spec fn Diary.is_teaching(self, date: Date, minute: Int) -> Bool {
  any id: Text {
    @lessons.row(id) is some(lesson)
      and lesson.date == date
      and lesson.status is :booked
      and not lesson.is_canceled
      and lesson.span.start <= minute < lesson.span.end
  }
}

spec fn Diary.is_teaching_another(self, id: Str, date: Date, minute: Int) -> Bool {
  any other_id: Text {
    other_id != id
      and @lessons.row(other_id) is some(other)
      and other.date == date
      and other.status is :booked
      and not other.is_canceled
      and other.span.start <= minute < other.span.end
  }
}

// ## Closed time

// Whether a canceled lesson has any of those minutes, or had it. A makeup that had been given back
// doesn't count, since it's as if it had never been booked.
pub spec fn Diary.is_closed(self, date: Date, start: Int, end: Int) -> Bool {
  @is_saved_as_closed(date, start, end) or any id: Text {
    @lessons.row(id) is some(lesson)
      and lesson.date == date
      and lesson.is_canceled
      and (lesson.kind is :weekly or lesson.status is not :released)
      and lesson.span.start < end
      and start < lesson.span.end
  }
}

// The time that the lesson with this id closes on that date.
spec fn Diary.closed_by(self, id: Str, date: Date) -> Span? {
  if @lessons.row(id) is some(lesson) and lesson.date == date and lesson.closes_its_time() {
    lesson.span
  } else {
    none
  }
}

pub spec fn Diary.is_saved_as_closed(self, date: Date, start: Int, end: Int) -> Bool {
  @saved_closed_times.row(date) is some(closed)
    and any it in closed.spans { it.start < end and start < it.end }
}

// Whether a canceled lesson that has that minute is put back, just where it is.
spec fn is_undone(saved: Lesson?, wanted: Lesson?, date: Date, minute: Int) -> Bool {
  saved is some(was)
    and was.closes_its_time()
    and was.date == date
    and was.span.start <= minute < was.span.end
    and wanted is some(now)
    and not now.is_canceled
    and now.date == was.date
    and now.span == was.span
}

// ## Steps in the proofs

proof fn stays_sound(before: Diary, after: Diary, changed: Str) {
  require after.lessons.differs_only_at(before.lessons, changed)
  require before.has_time_for(changed, after.lessons.row(changed))
  claim if before.is_sound() { after.is_sound() }

  if not before.is_sound() { return }
  prove every id: Text {
    if after.lessons.row(id) is some(makeup) and makeup.is_booked_makeup() {
      after.has_room_for(makeup, id)
    }
  } by {
    if id != changed and after.lessons.row(id) is some(makeup) and makeup.is_booked_makeup() {
      keeps_its_room(before, after, changed, id, makeup)
    }
  }
}

// Each of a makeup's minutes is still vacant after another lesson has changed.
proof fn keeps_its_room(before: Diary, after: Diary, changed: Str, id: Str, makeup: Lesson) {
  require after.lessons.differs_only_at(before.lessons, changed)
  require before.has_time_for(changed, after.lessons.row(changed))
  require id != changed and before.lessons.row(id) == makeup and makeup.is_booked_makeup()
  require before.has_room_for(makeup, id)
  claim after.has_room_for(makeup, id)

  prove every minute in makeup.span.start..makeup.span.end {
    any host_id: Text { host_id != id and after.hosts(host_id, makeup, minute) }
  } by {
    // Either an untouched vacancy has the minute, or the changed one had it and has kept it.
    if before.vacancy_at(makeup, minute, changed) is some(host) {
      prove host != id and after.hosts(host, makeup, minute)
    } else {
      prove before.vacancy_at(makeup, minute, id) == changed
      prove after.hosts(changed, makeup, minute)
    }
  }
}

// The diary compares whole lessons, and the exports' claims speak of minutes.
pub proof fn fits_minute_by_minute(diary: Diary, id: Str, lesson: Lesson) {
  require diary.lessons.row(id) is not some(saved) or not saved.is_taught()
  claim diary.is_free_during(lesson, id) == every minute in lesson.span.start..lesson.span.end {
    not diary.is_teaching(lesson.date, minute)
  }

  claim if diary.lessons.row(id)?.kind != :weekly {
    (diary.is_free_during(lesson, id) and diary.has_room_for(lesson, id))
      == diary.is_all_open(lesson.family_id, lesson.date, lesson.span.start, lesson.span.end)
  }

  prove every other_id: Text {
    if diary.lessons.row(other_id) is some(other)
        and other.is_taught()
        and other.span.overlaps(lesson.span) {
      diary.is_teaching(other.date, max(lesson.span.start, other.span.start))
    }
  }
}

// The same, for a makeup that takes the place of the one with this id.
pub proof fn moves_minute_by_minute(diary: Diary, id: Str, makeup: Lesson) {
  require diary.lessons.row(id)?.kind == :makeup
  claim (diary.is_free_during(makeup, id) and diary.has_room_for(makeup, id))
    == diary.is_all_open_without(
      id, makeup.family_id, makeup.date, makeup.span.start, makeup.span.end,
    )

  prove every other_id: Text {
    if other_id != id
        and diary.lessons.row(other_id) is some(other)
        and other.is_taught()
        and other.span.overlaps(makeup.span) {
      diary.is_teaching_another(id, other.date, max(makeup.span.start, other.span.start))
    }
  }
}
