// The server's routes.
import server/backend
import server/http
import server/jobs
import ./account
import ./account_mail
import ./loading
import ./people
import ./replies
import ./reset
import ./results
import ./state { database }
import ./survey_mail
import ./surveys
import ./teams

// To keep one user from filling the server, add `calls_per_tenant` (`stet doc OVERLOAD`).
pub fn config() -> http.Config {
  http.Config {
    logged_params: ["id"],  // The log shows each mutation's id, so it mustn't be a secret.
  }
}

// These leave room for 10,000 people who are each in, and manage, a team with the longest path.
const sheet_limits = http.Options {
  max_body: 200_000_000,
  memory: 2 << 30,
  cpu: 60s,
  time_limit: 120s,
}

// A file's add_routes serves its queries and mutations.
pub fn add(edit router: backend.Router) {
  account.add_routes(edit router)
  router.with(sheet_limits, group => loading.add_routes(edit group))
  people.add_routes(edit router)
  replies.add_routes(edit router)
  reset.add_routes(edit router)
  results.add_routes(edit router)
  surveys.add_routes(edit router)
  teams.add_routes(edit router)
  backend.add_sign_out(edit router, database)
  router.background(() => account_mail.send_links(database))
  router.background(() => survey_mail.send_queued())
  router.background(
    () => jobs.when_due(
      database,
      db => db.surveys.times(it => it.deadline),
      surveys.close_at_deadline,
    )
  )
}

// Says who sent each request.
pub fn identify(request: backend.Credentials) -> backend.Identity {
  backend.identify(request, database.members())
}
