// The server's routes.
import server/backend
import server/http
import server/jobs
import ./account
import ./account_mail
import ./allowance
import ./change_log
import ./decisions
import ./discussion
import ./news
import ./notices
import ./people
import ./proposals
import ./reset
import ./rolls
import ./roster
import ./state { database }
import ./taking_part
import ./time_limits

// To keep one user from filling the server, add `calls_per_tenant` (`stet doc OVERLOAD`).
pub fn config() -> http.Config {
  http.Config {
    logged_params: ["id"],  // The log shows each mutation's id, so it mustn't be a secret.
  }
}

// A file's add_routes serves its queries and mutations.
pub fn add(edit router: backend.Router) {
  account.add_routes(edit router)
  allowance.add_routes(edit router)
  change_log.add_routes(edit router)
  decisions.add_routes(edit router)
  discussion.add_routes(edit router)
  people.add_routes(edit router)
  proposals.add_routes(edit router)
  reset.add_routes(edit router)
  rolls.add_routes(edit router)
  roster.add_routes(edit router)
  taking_part.add_routes(edit router)
  time_limits.add_routes(edit router)
  backend.add_sign_out(edit router, database)
  router.background(() => account_mail.send_codes(database))
  router.background(() => account_mail.send_links(database))
  router.background(() => news.send_letters())
  router.background(() => notices.send_notices())
  router.background(() => {
    jobs.when_due(database, db => db.deadlines(), state.catch_up)
  })

  router.background(() => {
    jobs.when_due(database, db => db.reminder_times(), state.remind)
  })
}

// Says who sent each request.
pub fn identify(request: backend.Credentials) -> backend.Identity {
  backend.identify(request, database.members())
}
