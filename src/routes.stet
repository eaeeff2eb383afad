// The server's routes.
import server/backend
import server/http
import ./account
import ./account_mail
import ./cancellations
import ./families
import ./family
import ./leaving
import ./lesson_mail_sender
import ./lessons
import ./makeups
import ./minutes
import ./offering
import ./old_mail_queue
import ./parents
import ./pupils
import ./reset
import ./sample
import ./state { database }
import ./studio
import ./waiting
import ./waiting_mail
import ./week

pub fn config() -> http.Config {
  http.Config {
    logged_params: ["id"],  // The log shows each mutation's id, so it mustn't be a secret.
  }
}

// A file's add_routes serves its queries and mutations.
pub fn add(edit router: backend.Router) {
  account.add_routes(edit router)
  cancellations.add_routes(edit router)
  families.add_routes(edit router)
  family.add_routes(edit router)
  leaving.add_routes(edit router)
  lessons.add_routes(edit router)
  makeups.add_routes(edit router)
  minutes.add_routes(edit router)
  parents.add_routes(edit router)
  pupils.add_routes(edit router)
  reset.add_routes(edit router)
  sample.add_routes(edit router)
  studio.add_routes(edit router)
  waiting.add_routes(edit router)
  week.add_routes(edit router)
  backend.add_sign_out(edit router, database)
  router.background(() => account_mail.send_links(database))
  router.background(() => lesson_mail_sender.send_queued())
  router.background(() => old_mail_queue.empty())
  router.background(() => waiting_mail.send_queued())
  router.background(() => offering.watch_deadlines())
}

// Says who sent each request.
pub fn identify(request: backend.Credentials) -> backend.Identity {
  backend.identify(request, database.members())
}
