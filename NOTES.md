# Notes

## Open questions
- **Should the Remove buttons count what they'd take, as the forms do?** Removing a term, a weekly lesson, a pupil or a family has no box. It warns that all their coming lessons go, and so it also takes one that's released while the teacher is reading.
- **Should a new time zone cancel a lesson that had seemed to be over?** If she cancels the rest of today and then turns the studio's clock back, a lesson that had started may be still to come. It isn't canceled and nobody is emailed, since she may have given it. Canceling the day again does both.

## Rules that always hold
Who may see and do what:
- A visitor sees only the sign-in form. Nobody joins without the teacher's invitation.
- The teacher sees everything. Only she sets the notice, the terms, the families and their weekly lessons, cancels a lesson, uses "Give it back", waives the notice or adjusts a balance. She can also do for a family whatever its parents can.
- A parent sees their own family's lessons and minutes, and the openings. They release, reclaim and book for their own children only, and only before the lesson starts.
- Families never see each other's names.

The calendar:
- The teacher never has two lessons at once.
- A makeup lies wholly in time that other families have released.
- A makeup never makes the teacher start earlier or finish later.
- The diary has a lesson for each week in which the timetable has one to come.
- Nobody is to come in a break, outside the terms or on a canceled day.
- A family can't book or reclaim a time at which the teacher has canceled a lesson.

The minutes:
- A parent earns minutes only by releasing a lesson with the notice that the teacher asks for.
- A makeup never costs more minutes than the family has. No balance is ever below zero.
- A balance is the minutes earned, less those spent, plus the teacher's adjustments.
- A released lesson can be reclaimed only while both its time and its credit are unused.
- Giving a makeup back returns exactly what it cost, and closes no time.
- A form that asks before it removes released or canceled lessons never removes one that the teacher wasn't asked about.

## Other rules
- Lessons start on five-minute marks, last from 15 to 240 minutes, and end by midnight. An opening of under 15 minutes isn't offered.
- The teacher's day is measured by her weekly timetable, so a makeup may take the place of a day's first or last lesson. To have the later start instead, she withdraws that opening, and for a late release waives the notice first.
- A family can't book time that it released itself, even for a brother or sister.
- Only vacancies that touch are joined. A gap in the timetable stays the teacher's.
- Times are the studio's, wherever the reader is. A time that its clocks skip comes as they jump, and one that they repeat comes the first time. Notice is counted in real hours, and a change to it doesn't affect lessons that are already released.
- A new time zone counts as a change to the timetable, since it decides which lessons have started.
- A weekly lesson goes on from term to term, and skips breaks. A term lasts a year at most. Two weekly lessons may share a time only if their first and last days keep them from meeting again.
- A change to the timetable leaves alone the lessons that have started. Moving a weekly lesson doesn't give its pupil two in that week, and if the new time has gone by, even on a day off, they keep the old one for that week, unless that's a day off or outside their first and last days.
- A released lesson that leaves the timetable, or moves to another day, takes its minutes with it, and the teacher is asked first. One that moves within its day stays released, and is worth its new length. A change is refused if, taken as a whole, it would leave a balance below zero, a makeup without its time or on a day off, or two lessons at once.
- A form's question gives the number of released or canceled lessons and the minutes that they earned, just above its box. A tick covers exactly those lessons and minutes. If the change would now remove others, even fewer, nothing is saved and she's asked afresh with the box clear. If it would remove none, it's saved.
- A lesson can be released after its deadline, which frees its time and earns nothing. The parent is told so first. A release at the very deadline is in time.
- A makeup may be any length, anywhere in an opening, for any of the family's pupils, and can be booked until it starts. Releasing one follows the same notice as any lesson.
- There's no limit on booking makeups and giving them back, and each one that's given back is kept.
- A family's minutes are one balance, which brothers and sisters share, and carry over until they're spent or written off. So a lesson's credit is unused while the balance covers all of it. The teacher owes a family that balance, plus the makeups that it has booked and she hasn't yet taught.
- When the teacher cancels a lesson, even one that has passed, the family gets its minutes. Until she undoes that, she's away then, so nobody can book or reclaim a lesson in its time. That goes for a makeup too, even for the family that released its time. Parents who were coming are emailed, and again if she undoes it.
- The teacher can give back a booked makeup until it starts, whatever the notice. It's then as if its family had released it in time, and its parents are emailed that it's off. A refusal that a makeup causes points her to this, or says that it's too late.
- Removing a pupil or a family deletes their names and their coming lessons, and is refused while they have a makeup to come. A coming makeup that was released or canceled is deleted too, and then costs nothing. A family's accounts and balance go with it. Past lessons stay in the teacher's calendar, as "Former pupil".
- The sample studio only goes into an empty one. Clearing it erases everything but the notice and the time zone.
- Withdrawing an opening cancels the released lesson, so its family keeps the minutes and can't reclaim it. Canceling a day covers the lessons that haven't started, including those released late, but not a released one that a makeup under way runs on into. The day stays canceled until the teacher undoes one that's still to come.
- A lesson that's later added or moved to a canceled day arrives canceled, however it gets there, and is owed. Whoever is a parent of that family by then gets the usual email, once, when the change is saved. A break keeps a day clear and owes nothing.
- No other change to a lesson sends mail. A mail that's held up says how its lesson stands when it's sent, and is dropped if that lesson or that parent has been removed.
