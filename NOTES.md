# Notes

## Open questions
- **Should Undo reopen time that another canceled lesson also has?** The ticket says that Undo reopens the time that its lesson has now. But two canceled lessons can overlap, as when a weekly lesson arrives on a canceled makeup. Undoing one puts it back, and the other still keeps its own time closed to makeups, reclaims and moves, since nobody may be booked over a canceled lesson. If that other one is a makeup that can't be put back, its time can't be reopened.
- **Should reopening some of a canceled day reopen the day?** It does, as Undo does, since it would otherwise have no effect. That day's other canceled lessons and closed times stay as they are.
- **Is ten minutes long enough to wait for a relay that has the whole of an email?** That's the standard for mail. After that, or if the server is killed just then, the email is sent again and the parent's later ones follow. A relay that still delivered the first copy afterward would put it out of order. Waiting for ever would let one dead connection stop that parent's mail for good.

## Rules that always hold
Who may see and do what:
- A visitor sees only the sign-in form. Nobody joins without the teacher's invitation.
- The teacher sees everything. Only she sets the notice, the terms, the families and their weekly lessons, cancels a lesson, reopens closed time, uses "Give it back", waives the notice or adjusts a balance. She can also do for a family whatever its parents can.
- A parent sees their own family's lessons and minutes, and the openings. They release, reclaim, book and change makeups for their own children only, and only before the lesson starts.
- A parent never changes a makeup after its deadline.
- A parent sees, changes and answers only their own family's requests and offer. Only the teacher sees the whole waiting list.
- Families never see each other's names.

The calendar:
- The teacher never has two lessons at once.
- A makeup lies wholly in time that other families have released.
- A makeup never makes the teacher start earlier or finish later.
- The diary has a lesson for each week in which the timetable has one to come.
- Nobody is to come in a break, outside the terms or on a canceled day.
- Nobody is newly booked or offered time that the teacher has canceled, until she reopens it. That holds whatever becomes of the lesson that she canceled.
- A change to a makeup is saved whole or not at all. The family never ends up with both times or with neither, and a refusal leaves its balance as it was.

The minutes:
- A parent earns minutes only by releasing a lesson, or shortening a makeup, with the notice that the teacher asks for.
- A makeup never costs more minutes than the family has. No balance is ever below zero.
- A balance is the minutes earned, less those spent, plus the teacher's adjustments.
- A released lesson can be reclaimed only while both its time and its credit are unused.
- Giving a makeup back returns exactly what it cost, and closes no time.
- A form that asks before it removes released or canceled lessons never removes one that the teacher wasn't asked about.

The mail:
- No family that stays loses a release or a cancellation to a timetable change without being emailed. Removing a pupil sends none.
- However slow the relay is, a parent's last email about a lesson agrees with what the teacher last did to it.
- An email about a lesson is tried, whatever the relay answered, for three days or until the lesson starts, whichever is later.
- One parent's trouble with such an email holds up nobody else's.

The waiting list:
- While an offer stands, its family can book it, and no other family can book, move a makeup to or be offered any minute of it, even through the teacher.
- An offer never changes a balance, and never stops a reclaim or a change to the teacher's calendar.
- A pupil has one place, and a family has one offer at a time.

## Other rules
- Lessons start on five-minute marks, last from 15 to 240 minutes, and end by midnight. An opening of under 15 minutes isn't offered.
- The teacher's day is measured by her weekly timetable, so a makeup may take the place of a day's first or last lesson. To have the later start instead, she withdraws that opening, and for a late release waives the notice first.
- A family can't book time that it released itself, even for a brother or sister.
- Only vacancies that touch are joined. A gap in the timetable stays the teacher's.
- Times are the studio's, wherever the reader is. A time that its clocks skip comes as they jump, and one that they repeat comes the first time. Notice is counted in real hours, and a change to it doesn't affect lessons that are already released.
- A new time zone counts as a change to the timetable, since it decides which lessons have started. If the teacher cancels the rest of today and then turns the clock back, a lesson that had started may be still to come. It isn't canceled and nobody is emailed, since she may have given it. Canceling the day again does both.
- A weekly lesson goes on from term to term, and skips breaks. A term lasts a year at most. Two weekly lessons may share a time only if their first and last days keep them from meeting again.
- A change to the timetable leaves alone the lessons that have started. Moving a weekly lesson doesn't give its pupil two in that week, and if the new time has gone by, even on a day off, they keep the old one for that week, unless that's a day off or outside their first and last days.
- A released lesson that leaves the timetable, or moves to another day, takes its minutes with it, and the teacher is asked first. One that moves within its day stays released, though closed time may cancel it as well, and is worth its new length. A change is refused if, taken as a whole, it would leave a balance below zero, a makeup without its time or on a day off, or two lessons at once.
- A form's question gives the number of released or canceled lessons and the minutes that they earned, just above its box. A tick covers exactly those lessons and minutes. If the change would now remove others, even fewer, nothing is saved and she's asked afresh with the box clear. If it would remove none, it's saved.
- Removing a term, a weekly lesson, a pupil or a family has no box. It warns that all their coming lessons go, and so it also takes one that's released while the teacher is reading.
- A lesson can be released after its deadline, which frees its time and earns nothing. The parent is told so first. A release at the very deadline is in time.
- A makeup may be any length, anywhere in an opening, for any of the family's pupils, and can be booked until it starts. Releasing one follows the same notice as any lesson, unless a parent changed it late when that was allowed.
- A booked makeup can be changed, by a parent until its deadline and by the teacher until it starts, from its family's lessons, to any date, start and length that the family could book if it weren't there. Its pupil stays the same. A longer one costs the extra minutes, and a shorter one returns the difference. Saving is refused unless the makeup is as it was when the form was opened.
- A change isn't a booking, so it sends no email, and a pupil who's waiting keeps their place. The time that it leaves is open again, and goes to the waiting list. If it takes the time or the minutes that the family's own offer needs, that offer ends.
- A parent's change is in time if releasing the makeup at its old time would be. After that they have no Change button and are told to ask the teacher, and a form that's already open is refused. A makeup that's changed has the deadline of its new time. But one that a parent changed late, when that was allowed, stays past its deadline wherever the teacher moves it, so releasing it earns nothing.
- There's no limit on booking makeups, changing them and giving them back, and each one that's given back is kept.
- A family's minutes are one balance, which brothers and sisters share, and carry over until they're spent or written off. So a lesson's credit is unused while the balance covers all of it. The teacher owes a family that balance, plus the makeups that it has booked and she hasn't yet taught.
- When the teacher cancels a lesson, even one that has passed, the family gets its minutes. She's away then, so its time is closed, and nobody can book or reclaim a lesson in it. That goes for a makeup too, even for the family that released its time. Parents who were coming are emailed, and again if she undoes it.
- Closed time stays closed when its lesson is moved or removed, and a canceled lesson closes whatever time it's moved to within its day. Undo reopens just the time that its lesson has now, less any that another canceled lesson has.
- The teacher's week shows closed time that has no canceled lesson, until it has gone by, and she can reopen it. A canceled day with no canceled lesson still to come is shown as closed all day. Reopening changes no lesson, and sends no email of its own.
- The teacher can give back a booked makeup until it starts, whatever the notice. It's then as if its family had released it in time, and its parents are emailed that it's off. A refusal that a makeup causes points her to this, or says that it's too late.
- Removing a pupil or a family deletes their names and their coming lessons, and is refused while they have a makeup to come. A coming makeup that was released or canceled is deleted too, and then costs nothing. A family's accounts and balance go with it. Past lessons stay in the teacher's calendar, as "Former pupil".
- The sample studio only goes into an empty one. Clearing it erases everything but the notice and the time zone.
- Withdrawing an opening cancels the released lesson, so its family keeps the minutes and can't reclaim it. Canceling a day covers the lessons that haven't started, including those released late, but not a released one that a makeup under way runs on into. The day stays canceled until the teacher undoes one that's still to come, or reopens any of its time.
- A weekly lesson that's later added or moved to a canceled day, or onto any closed time, arrives canceled, however it gets there, and is owed. A new length counts as a move. Whoever is a parent of that family by then gets the usual email, once, when the change is saved, unless the lesson was already released or canceled on that day. A break keeps a day clear and owes nothing.
- When a change removes released or canceled weekly lessons, or moves them to another day, each of that family's parents gets one email with their dates and the minutes taken back. It comes before any about a lesson that the same change cancels. If it's held up it isn't reworded, and it counts as being about each of those lessons, at both its old time and any new one.
- No other change to a lesson sends mail. A parent's emails about lessons go one at a time, in order, so one that's held up holds up that parent's later ones. One about a single lesson says how that stands when it's sent, even if that's released. It's dropped if that parent or that lesson has been removed, but an Undo's then says that the lesson has left the timetable, unless its pupil has gone too.
- Once an email about a coming lesson has waited an hour, the teacher's week names the family and the lesson, whichever week she's looking at, and even if another of its parents has been told. A family with no parent's account gets no email, and no such warning.
- A request for the waiting list has a length, one or more weekdays, and an earliest start and latest finish that leave room for it from a five-minute mark. A finish of 12:00 AM is the end of the day. The family needn't have the minutes yet. The length is at first that of the pupil's current weekly lesson, or else of their next or an earlier one, or else 30.
- Changing a request keeps the pupil's place, their lapses and the dates that they've passed up. Leaving gives up all three, and so does being removed, or having any makeup booked. Reclaiming a makeup isn't booking one.
- A family may renew its hold by changing a request and changing it back. That gets a new offer, with a new 12 hours, unless someone else was waiting for that time.
- As soon as a family could book a makeup that fits a request, and that starts at least three hours from now, it's offered, whatever the cause. Pupils are served in the order in which they joined, and each gets the earliest date and start that fit. One whom nothing fits holds nobody up. An offer isn't moved for a better time, or taken for someone further up the list.
- An offer lasts 12 real hours, or until an hour before its start if that's sooner. A new time zone moves its start, and its deadline follows. If that deadline has already gone by, the offer ends without a lapse.
- Held time is refused to other families like any time that isn't open. Its own family still sees it among the openings, and may book it by hand for any of its pupils. The teacher's week shows it with the pupil's name, and doesn't count it as still open.
- "Book it" books an ordinary makeup at just the time that was shown. After "No thanks" or a lapse, the time goes to the next in line, and the pupil gets no more offers for that date while they hold that place. They may still book it by hand. A lapse is acted on within a minute, and a pupil's second since joining takes them off the list.
- An offer that runs out is a lapse even if nobody could have heard of it, as when its email was held up, the server was down the whole time, or the family has no parent's account.
- An offer that can no longer be booked, or no longer fits its request, ends with no email. That's neither a lapse nor a "No thanks". Another family's reclaim can end one, even of a makeup.
- Each parent gets one email for each offer, and one when a second lapse takes their pupil off the list. If it's held up, the first is dropped once its offer has ended, and the second once the pupil has joined again. Both are dropped if the pupil or that parent has been removed.
