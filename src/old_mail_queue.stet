// Moves to the outbox any email about a lesson that a release from before the outbox left waiting.
import json { Json }
import server/backend { Tx }
import server/jobs
import ./lesson { Snapshot }
import ./lesson_mail_sender
import ./outbox { Letter, Topic }
import ./state { database, State }

data OldJob { parent_id: Text, lesson_id: Text }

OldJob is Json { is_saved = true }

// Nothing is added to this any more.
data OldQueue {}

OldQueue is jobs.Queue {
  name = "lesson-mail"
  Value = OldJob
}

pub fn empty() {
  OldQueue {}.run(database, :exact, job => job.added_at, move_to_outbox)
}

fn move_to_outbox(edit db: State, edit tx: Tx, job: OldJob, queued_at: Moment) {
  lesson = db.diary.lessons.get(job.lesson_id) else return
  about = Topic.standing(Snapshot { id: job.lesson_id, lesson })
  lesson_mail_sender.post(edit db, edit tx, job.parent_id, Letter { queued_at, about })
}
