// The server's routes.
import server/backend
import server/http
import ./account
import ./account_mail
import ./center
import ./claims
import ./days
import ./evidence
import ./my_day
import ./people
import ./queue
import ./remainders
import ./report
import ./reset
import ./sheet
import ./spreadsheet
import ./state { database }
import ./systems

// To keep one user from filling the server, add `calls_per_tenant` (`stet doc OVERLOAD`).
pub fn config() -> http.Config {
  http.Config {
    logged_params: ["id"],  // The log shows each mutation's id, so it mustn't be a secret.
  }
}

// A file's add_routes serves its queries and mutations.
pub fn add(edit router: backend.Router) {
  account.add_routes(edit router)
  center.add_routes(edit router)
  claims.add_routes(edit router)
  days.add_routes(edit router)
  evidence.add_routes(edit router)
  my_day.add_routes(edit router)
  people.add_routes(edit router)
  queue.add_routes(edit router)
  remainders.add_routes(edit router)
  report.add_routes(edit router)
  reset.add_routes(edit router)
  sheet.add_routes(edit router)
  systems.add_routes(edit router)
  spreadsheet.add_route(edit router)
  backend.add_sign_out(edit router, database)
  router.background(() => account_mail.send_links(database))
}

// Says who sent each request.
pub fn identify(request: backend.Credentials) -> backend.Identity {
  backend.identify(request, database.members())
}
