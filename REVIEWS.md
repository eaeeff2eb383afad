# Reviews

## 2027-01-08, at ed41de6
I read the server, the page and the claims, and tried what follows in scenes and against the built server. These gave no trouble:
- A visitor and another family on a family's routes, twelve bookings racing for one time, one request sent three times, and a kill and a restart.
- Dates in the years 0, 1 and 9999, lessons that end at midnight, the farthest time zones, and inviting an address that's taken.
- Names with markup, 60 emoji or a line break, as a mail relay gets them.
- 96 pupils for five years, all waiting. Adding a term was the slowest call, at 1.6 s. After 3,000 makeups were booked and released on one day, a booking took 11 ms.

The cases below start at 9:00 AM on Monday, March 1, 2027, in the studio of src/spring_term.tests. The notice is 24 hours. Ada Ames has Tuesdays from 3:00 to 3:30, Ben Bell has Tuesdays from 3:30 to 4:15, and Cleo Cole has Wednesdays from 4:00 to 5:00. "With the releases" means that Ada and Ben have released March 9, and Cleo March 17.

### Bugs, worst first
**1. Time that the teacher has canceled opens again, though she hasn't undone that.**
- Input: with the releases, Cleo's parent books March 9 from 3:30 to 4:15. The teacher can't teach it, and cancels it. Ada joins the waiting list for 30 minutes on Tuesdays, and rightly gets no offer. The teacher then removes Cleo.
- Right answer: 3:30 to 4:15 stays closed. NOTES.md says that the makeup is deleted, but also that "until she undoes that, she's away then, so nobody can book or reclaim a lesson in its time". Nothing in the question about removing Cleo says otherwise.
- What it did: it at once offered Ada 3:30 to 4:00 and emailed her parent, and "Book it" succeeded. So Ada comes when the teacher is away. Removing the Cole family does the same: Ben's reclaim was refused with "The teacher is away then" before, and succeeded after.
- A second way: only Ben's March 9 and Cleo's March 17 are released, and the teacher cancels Ada's March 9. She moves Ada's weekly lesson to Tuesdays at 5:00, and Ben's to Tuesdays at 3:00. Cleo's parent was then shown March 9 from 3:00 to 3:45, and booked 3:00 to 3:30, which is the very time that was canceled.

**2. A parent loses minutes with no warning if the deadline passes while the Change form is open.**
- Input: with the releases, Ada and Ben also release March 23. Cleo's parent books March 9 from 3:00 to 3:15, which leaves 45. At 2:57 PM on March 8 they press Change, and choose March 23 from 3:00 to 4:00. They save at 3:01, and then release that makeup, 15 days ahead.
- Right answer: they're told before it's saved that the makeup will stay past its deadline for good. NOTES.md says "The form says so", and a release whose deadline passes in the same way is refused until they've been told.
- What it did: the form said only "This spends 45 more minutes, and leaves 0", and saved. Releasing earned nothing, so the Coles had 0. Saving at 2:58 instead, from a form with the same words, leaves them 60. Only 15 minutes were at stake before the change.

**3. Adding a break and removing it again can cost a pupil a lesson, with no minutes for it.**
- Input: on Tuesday, March 2, the teacher moves Cleo's weekly lesson to Mondays. Cleo rightly keeps Wednesday, March 3. The teacher adds a break on March 3 by mistake, and removes it.
- Right answer: Cleo has March 3 again. The question says "The weekly lessons on those days come back", and NOTES.md says that she keeps the old time for that week unless it's a day off, which it no longer is.
- What it did: Cleo's next lesson is on March 8, and the Coles have 0. Nobody was told.

**4. Clearing the sample leaves the reasons for adjustments in the saved data.** No screen shows them, so this is slight.
- Input: in an empty studio, load the sample, give the Chens 15 minutes with a reason, and clear the sample.
- Right answer: the reason goes. NOTES.md says that clearing "erases everything but the notice and the time zone".
- What it did: `stet eval -v` shows that the adjustment is removed, and that the row with its reason isn't.

### For the owner to decide
NOTES.md allows each of these. I tried them all, and each could hurt someone.
- **A family isn't told that its lesson has a new time.** The teacher cancels Ada's March 9, and the email says that its 30 minutes are in the balance. She then moves Ada to Thursdays, and ticks the box. Ada is now due on March 11 and the minutes are gone, with no second email. Nor is there one when the teacher changes a family's makeup.
- **One family can hold a time for days.** Ben's parent changed his request and changed it back every 11 hours. After five and a half days, March 17 from 4:00 to 4:45 was still held, and closed to the Ameses, who weren't on the list.
- **A parent can take back a makeup that the teacher gave back, even from under an offer.** The page has no button for it, but a call to `lessons.reclaim` works. Cleo's makeup was booked again, and Ada's offer of that time ended.
- **A late makeup can be put off again and again.** Ada's parent moved hers two minutes before it started, and did so again the next week, at no cost. The time that's left then is too close for the waiting list to offer. This is the open question in NOTES.md.
- **A pupil can lose an offer, or their place, without anyone hearing of it.** After a 13-hour outage, Ada's offer had lapsed and that date wasn't offered again. A pupil whose family has no account was off the list a day after the teacher put them on it, with no email to anyone.
- **Removing a term takes its releases for good, without saying how many.** That included one made while the question was open. Entering the term again brought Ada's lesson back as booked, with no minutes.

## 2027-01-08, a second review, at af42283
The code is the same as for the review above, so I didn't repeat its cases. I looked at mail on its way out, upgrades, accounts and the page. These gave no trouble:
- Starting on data from before the waiting list (459deb7), a second server on the same folder, and removing each of its files in turn. It either had all the data or refused to start.
- Eighty invitations in a row, a stranger asking to reset an invitee's password, and a relay that defers one parent across a restart, which held nobody else up. A deferred mail came five minutes later.
- Double clicks on an offer and on "Cancel it", replies lost for two minutes, a page left open for hours, and a lesson or the notice changing under a question.
- A browser that the teacher and a parent share, a parent removed while signed in, a reload with the box ticked, eight browser languages, and "+30", "−15" and "1:30" as adjustments.

The cases below are in the same studio as above. Bug 1 and the second way of bug 2 were seen on the built server with a relay on the loopback address, in a term that began on January 11.

### Bugs, worst first
**1. A family's last email can say the opposite of how its lesson stands.**
- Input: the teacher cancels one of Ben's lessons by mistake, and presses Undo three seconds later. The relay takes ten seconds to answer the first mail's `MAIL FROM`, and is quick after that.
- Right answer: the last email that Ben's parent gets says that the lesson is on. NOTES.md says "A mail that's held up says how its lesson stands when it's sent".
- What it did: "is back on" arrived, and then "is canceled. Its 45 minutes are in your makeup balance", though the lesson was booked. Nothing came after that, so Ben may stay at home and lose it. Only the Date headers show the true order.
- The other way round: with Undo and then Cancel, the last email said "is back on" of a lesson that was canceled.

**2. The email about a canceled lesson can be lost for good, and the teacher isn't told.**
- Input: on March 1 the relay is down, and the teacher cancels Ada's March 23. The relay is back after 74 hours, with the lesson still 19 days away.
- Right answer: Ada's parent is emailed then, or the teacher learns that they weren't. Her screen said "The family gets 30 minutes, and an email". NOTES.md says that parents who were coming are emailed, and that a held-up mail is dropped if its lesson or its parent has been removed. Neither was.
- What it did: no email came in the next two days, so Ada may come to a locked door. One for Ben, which had waited 44 hours, did come.
- A second way: the relay answers once with "550 Daily sending quota exceeded" or "552 5.2.2 Mailbox full", and takes mail again seconds later. The email was given up after that one try, which only the server's log says.

**3. "Latest changes" says that the teacher canceled a makeup that the family had already released.** No minutes are wrong, so this is slight.
- Input: with the releases, Cleo's parent books March 9 from 3:00 to 3:30, and releases it in time. An hour later the teacher cancels March 9.
- Right answer: that makeup is still listed as released an hour ago. It was no longer on the calendar, and the week rightly shows only Ada and Ben as canceled.
- What it did: the list began with "Cleo's makeup on Tue, Mar 9", "now", "Canceled by the teacher". So she may think that the Coles were coming and have been emailed.

### For the owner to decide
NOTES.md allows each of these, or doesn't say. I tried them all.
- **A child's name and lesson times go to an address that nobody has confirmed.** The teacher invited a mistyped address to the Ameses, and nobody accepted. Eight days later, with the invitation expired, that address was sent "A piano makeup is held for Ada on Wed, Mar 17 from 4:00 PM to 4:30 PM", and a cancellation.
- **Following the weekly lesson form's advice undoes releases and cancellations, and the family isn't told.** Ben has released March 16, and the teacher has canceled his March 23. To lengthen his lesson from March 15, she gives it a last day and adds another, as the form says to. She's asked about removing two lessons and their 90 minutes, but not told that they'll come back. Both were then booked, the Bells had 0, and their last email still said that March 23 was canceled. Adding a break over a canceled lesson and removing it also brought that lesson back as booked, with no email.
- **A family that has spent a coming lesson's minutes can't be removed.** With the releases, Cleo has a 60-minute makeup on March 9, and the Coles leave on March 10. The question says that "their balance of 0 minutes is written off", and then removing them is refused, since the minutes from March 17 have been spent. The advice to give a makeup back can't be followed, so the teacher has to give them 60 minutes first. Writing off a balance by an adjustment before removing a family ends the same way.
- **A browser with old time zone rules shows the wrong deadline.** With the studio in America/Vancouver, the tests' browser said "Release by Mon, Mar 1 at 2:00 PM" of a lesson at 3:00 PM the next day. That's an hour early, which costs nothing, but the page and the server each go by their own rules.
