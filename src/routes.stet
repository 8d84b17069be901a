// The server's routes.
import server/backend
import server/http
import ./account
import ./account_mail
import ./discards
import ./forecasts
import ./levels
import ./logbook
import ./people
import ./reports
import ./reset
import ./river
import ./spots
import ./state { database }
import ./today
import ./trips

pub fn config() -> http.Config {
  http.Config {
    logged_params: ["id"],  // The log shows each mutation's id, so it mustn't be a secret.
  }
}

// The server draws a visit's first screen only if it needs no query but these. List none that gives
// a depth: until its scripts have come, a screen can't follow a margin or the river's midnight.
pub const drawn_queries: List<http.DrawnQuery> = [
  "/_calls/account/is_officer",
  "/_calls/account/my_name",
  "/_calls/levels/last_month",
  "/_calls/spots/listed",
]

// A file's add_routes serves its queries and mutations.
pub fn add(edit router: backend.Router) {
  account.add_routes(edit router)
  discards.add_routes(edit router)
  forecasts.add_routes(edit router)
  levels.add_routes(edit router)
  logbook.add_routes(edit router)
  people.add_routes(edit router)
  reports.add_routes(edit router)
  reset.add_routes(edit router)
  river.add_routes(edit router)
  spots.add_routes(edit router)
  today.add_routes(edit router)
  trips.add_routes(edit router)
  backend.add_sign_out(edit router, database)
  router.background(() => account_mail.send_links(database))
}

// Says who sent each request.
pub fn identify(request: backend.Credentials) -> backend.Identity {
  backend.identify(request, database.members())
}
