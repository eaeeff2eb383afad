import server/saved_state { fake_tx }
import ./lesson { between, Lesson, march, weekly }
import ./lesson_mail_sender { jobs_for }
import ./lesson_mail_wording { subject_and_body }

test "mail that an earlier release queued joins the outbox, and keeps its age" {
  var db = State {}, tx = fake_tx("", march(2).start_of_day())
  db.diary.set("ada", Lesson { ..weekly("ames", between(1500, 1530)), is_canceled: true })
  queued_at = march(1).start_of_day()
  for lesson_id in ["ada", "removed", "ada"] {
    move_to_outbox(edit db, edit tx, OldJob { parent_id: "ann", lesson_id }, queued_at)
  }

  letters = db.outbox.all().under("ann").values()
  subject = "Your piano lesson on Tue, Mar 9 at 3:00 PM is canceled"
  expect letters.map(it => (it.queued_at, subject_and_body(it.contents(db) else never).0))
    == List.filled(2, (queued_at, Text(subject)))
  expect jobs_for(tx, "ann") == 1
}
