# Notes
There are no open questions. README.md lists the known limits.

A *day off* is in a break or outside the terms. *Closed time* is any that a canceled lesson has, or had before it was moved or removed. The teacher is *away* on a day off, on a day that she has canceled, and in closed time. A lesson's *deadline* is its start less the notice.

## Rules that always hold
Who may see and do what:
- A visitor sees only the sign-in form. Nobody joins without the teacher's invitation.
- The teacher sees everything. Only she sets the notice, the terms, the families and their weekly lessons, cancels a lesson, reopens closed time, uses "Give it back", waives the notice or adjusts a balance. She can also do for a family whatever its parents can.
- A parent sees the openings, and their own family's lessons, minutes, requests and offer. They act only for their own family, and only on a lesson that hasn't started.
- A parent never changes a makeup after its deadline.
- Families never see each other's names.

The calendar:
- The teacher never has two lessons at once.
- A makeup lies wholly in time that other families have released, so it never makes her start earlier or finish later.
- The diary has a lesson for each week in which the timetable has one to come.
- Nobody is to come on a day off or a canceled day.
- Nobody is newly booked in closed time, or offered it, until she reopens it. That holds whatever becomes of the lesson that she canceled.
- A change to a makeup is saved whole or not at all. The family never ends up with both times or with neither, and a refusal leaves its balance as it was.

The minutes:
- A parent earns minutes only by releasing a lesson, or shortening a makeup, by its deadline.
- A balance is the minutes earned, less those spent, plus the teacher's adjustments. It's never below zero, so a makeup never costs more than the family has.
- A released lesson can be reclaimed only while both its time and its credit are unused.
- Giving a makeup back returns exactly what it cost, and closes no time.
- A form that asks before it removes released or canceled lessons never removes one that the teacher wasn't asked about.

The mail:
- No family that stays loses a release or a cancellation to a timetable change without being emailed. Removing a pupil sends none.
- However slow the relay is, a parent's last email about a lesson agrees with what the teacher last did to it. README.md gives the one known limit on that.
- An email about a lesson is tried, whatever the relay answered, for three days or until the lesson starts, whichever is later.
- One parent's trouble with such an email holds up nobody else's.

The waiting list:
- While an offer stands, its family can book it, and no other family can book, move a makeup to or be offered any minute of it, even through the teacher.
- An offer never changes a balance, and never stops a reclaim or a change to the teacher's calendar.
- A pupil has one place, and a family has one offer at a time.

## Other rules
The clock:
- Lessons start on five-minute marks, last from 15 to 240 minutes, and end by midnight.
- Times are the studio's, wherever the reader is. A time that its clocks skip comes as they jump, and one that they repeat comes the first time.
- Notice is counted in real hours, and the very deadline is in time. A change to the notice doesn't affect lessons that are already released.
- A new time zone counts as a change to the timetable, since it decides which lessons have started. If the teacher cancels the rest of today and then turns the clock back, a lesson that had started may be still to come. It isn't canceled and nobody is emailed, since she may have given it. Canceling the day again does both.

The timetable:
- A weekly lesson goes on from term to term, and skips breaks, for which nothing is owed. A term lasts a year at most. Two weekly lessons may share a time only if their first and last days keep them from meeting again.
- Moving a weekly lesson doesn't give its pupil two in that week. If the new time has gone by, even on a day off, they keep the old one for that week, unless that's a day off or outside their first and last days.
- A released lesson that leaves the timetable, or moves to another day, takes its minutes with it. One that moves within its day stays released, and is worth its new length.
- A change is refused if, taken as a whole, it would leave a balance below zero, a makeup without its time or on a day off, or two lessons at once.
- Before a form removes released or canceled lessons, it gives their number and the minutes that they earned, just above a box. A tick covers exactly those lessons and minutes. If the change would now remove others, even fewer, nothing is saved and she's asked afresh with the box clear. If it would remove none, it's saved. A Remove button has no box, but warns that all the coming lessons go.
- Removing a pupil or a family deletes their names and their coming lessons, and is refused while they have a makeup to come. A coming makeup that was released or canceled is deleted too, and then costs nothing. A family's accounts and balance go with it. Past lessons stay in the teacher's calendar, as "Former pupil".
- The sample studio only goes into an empty one. Clearing it empties the studio, but keeps the notice and the time zone.

Releases and makeups:
- A lesson can be released after its deadline, which frees its time and earns nothing. The parent is told so first.
- A family's minutes are one balance, which brothers and sisters share, and carry over until they're spent or written off. So a lesson's credit is unused while the balance covers all of it. The teacher owes a family that balance, plus the makeups that it has booked and she hasn't yet taught.
- Only vacancies that touch are joined, so a gap in the timetable stays the teacher's. An opening of under 15 minutes isn't offered, and a family can't book time that it released itself, even for a brother or sister.
- The teacher's day is measured by her weekly timetable, so a makeup may take the place of a day's first or last lesson. To have the later start instead, she withdraws that opening, and for a late release waives the notice first.
- A makeup may be any length, anywhere in an opening, for any of the family's pupils, and can be booked until it starts. Releasing one follows the same notice as any lesson.
- A booked makeup can be changed to any date, start and length that the family could book if it weren't there, and costs or returns the difference. Its pupil stays the same and keeps any place on the waiting list, and no email is sent. Saving is refused unless the makeup is as it was when the form was opened.
- The teacher can change a makeup until it starts. After its deadline a parent has no Change button, has an open form refused, and is told to ask her. A changed makeup has the deadline of its new time, except that one which a parent changed late, when that was allowed, stays past its deadline for good.
- The teacher can give back a booked makeup until it starts, whatever the notice. It's then as if its family had released it in time. A refusal that a makeup causes points her to this, or says that it's too late.

When the teacher is away:
- When she cancels a lesson, even a makeup or one that has passed, the family gets its minutes. Its time is closed, even to the family that released it. Withdrawing an opening cancels the released lesson, so its family keeps the minutes and can't reclaim it.
- Canceling a day covers the lessons that haven't started, including those released late, but not a released one that a makeup under way runs on into.
- A weekly lesson that's added or moved to a canceled day, or onto closed time, arrives canceled and is owed, even if it was released. A new length counts as a move. A canceled lesson that moves within its day closes its new time too.
- Undo puts a lesson back as its family had it, and reopens just the time that it has now. Where another canceled lesson overlaps it, that one's time stays closed to makeups, reclaims and moves.
- Her week shows closed time that has no canceled lesson, until it has gone by, and she can reopen it. A canceled day with no canceled lesson still to come is shown as closed all day. Reopening changes no lesson, and sends no email of its own.
- Undoing a lesson that's still to come, or reopening any of a canceled day's time, reopens that day. Its other canceled lessons and closed times stay as they are.

Emails about lessons:
- Each of a family's parents is emailed when a lesson that they were coming to is canceled or arrives canceled, when that's undone, and when the teacher gives back their makeup. That email says how the lesson stands when it's sent, even if that's released. It's dropped if the parent or the lesson has been removed, but an Undo's then says that the lesson has left the timetable, unless its pupil has gone too.
- When a change removes released or canceled weekly lessons, or moves them to another day, each parent gets one email with their dates and the minutes taken back. It comes before any about a lesson that the same change cancels. If it's held up it isn't reworded, and it counts as being about each of those lessons, at both its old time and any new one. No other change to a lesson sends mail.
- A parent's emails about lessons go one at a time, in order, so one that's held up holds up their later ones.
- Once an email about a coming lesson has waited an hour, the teacher's week names the family and the lesson, whichever week she's looking at, and even if another of its parents has been told. A family with no parent's account gets no email, and no such warning.

The waiting list:
- A request has a length, one or more weekdays, and an earliest start and latest finish that leave room for it from a five-minute mark. A finish of 12:00 AM is the end of the day. The family needn't have the minutes yet. The length is at first that of the pupil's current weekly lesson, or else of their next or an earlier one, or else 30.
- Changing a request keeps the pupil's place, their lapses and the dates that they've passed up. Leaving gives up all three, and so does being removed, or having any makeup booked. Reclaiming a makeup isn't booking one.
- As soon as a family could book a makeup that fits a request, and that starts at least three hours from now, it's offered, whatever the cause. Pupils are served in the order in which they joined, and each gets the earliest date and start that fit. One whom nothing fits holds nobody up. An offer isn't moved for a better time, or taken for someone further up the list.
- An offer lasts 12 real hours, or until an hour before its start if that's sooner. A new time zone moves its start, and its deadline follows. If that deadline has already gone by, the offer ends without a lapse.
- Held time is refused to other families like any time that isn't open. Its own family still sees it among the openings, and may book it by hand for any of its pupils. The teacher's week shows it with the pupil's name, and doesn't count it as still open.
- After "No thanks" or a lapse, the time goes to the next in line, and the pupil gets no more offers for that date while they hold that place. They may still book it by hand. An offer that runs out is a lapse even if nobody could have heard of it. It's acted on within a minute, and a pupil's second since joining takes them off the list.
- An offer that can no longer be booked or paid for, or no longer fits its request, ends with no email. That's neither a lapse nor a "No thanks", so the same time can be offered again, with a new 12 hours.
- Each parent gets one email for each offer, and one when a second lapse takes their pupil off the list. If it's held up, the first is dropped once its offer has ended, and the second once the pupil has joined again. Both are dropped if the pupil or that parent has been removed.
