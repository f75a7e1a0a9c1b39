// The server's routes.
import server/backend
import server/http
import server/jobs
import ./account
import ./account_mail
import ./answers
import ./closing
import ./deadlines
import ./decisions
import ./nominations
import ./people
import ./progress
import ./reminders
import ./reset
import ./roster
import ./round_mail
import ./rounds
import ./state { database }
import ./teams

// To keep one user from filling the server, add `calls_per_tenant` (`stet doc OVERLOAD`).
pub fn config() -> http.Config {
  http.Config {
    logged_params: ["id"],  // The log shows each mutation's id, so it mustn't be a secret.
  }
}

// A file's add_routes serves its queries and mutations.
pub fn add(edit router: backend.Router) {
  account.add_routes(edit router)
  answers.add_routes(edit router)
  closing.add_routes(edit router)
  deadlines.add_routes(edit router)
  decisions.add_routes(edit router)
  nominations.add_routes(edit router)
  people.add_routes(edit router)
  progress.add_routes(edit router)
  reminders.add_routes(edit router)
  reset.add_routes(edit router)
  roster.add_routes(edit router)
  rounds.add_routes(edit router)
  teams.add_routes(edit router)
  backend.add_sign_out(edit router, database)
  router.background(() => account_mail.send_codes(database))
  router.background(() => account_mail.send_links(database))
  router.background(() => round_mail.send_all())
  router.background(
    () => jobs.when_due(
      database,
      db => db.reminders.times(it => it.due),
      reminders.send_for_deadline,
    )
  )
  router.background(
    () => jobs.when_due(database, db => db.rounds.times(it => it.deadline), closing.meet_deadline)
  )
}

// Says who sent each request.
pub fn identify(request: backend.Credentials) -> backend.Identity {
  backend.identify(request, database.members())
}
