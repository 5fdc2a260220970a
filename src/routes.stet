// The server's routes.
import server/backend
import server/http
import ./account
import ./account_mail
import ./attendance
import ./child_care
import ./child_report
import ./children
import ./daily_reports
import ./daycare
import ./entries
import ./exceptions
import ./family
import ./messages
import ./overview
import ./parents
import ./people
import ./reset
import ./room_day
import ./rooms
import ./state { database }
import ./ticks

// To keep one user from filling the server, add `calls_per_tenant` (`stet doc OVERLOAD`).
pub fn config() -> http.Config {
  http.Config {
    logged_params: ["id"],  // The log shows each mutation's id, so it mustn't be a secret.
  }
}

// A file's add_routes serves its queries and mutations.
pub fn add(edit router: backend.Router) {
  account.add_routes(edit router)
  attendance.add_routes(edit router)
  child_care.add_routes(edit router)
  child_report.add_routes(edit router)
  children.add_routes(edit router)
  daily_reports.add_routes(edit router)
  daycare.add_routes(edit router)
  entries.add_routes(edit router)
  exceptions.add_routes(edit router)
  family.add_routes(edit router)
  messages.add_routes(edit router)
  overview.add_routes(edit router)
  parents.add_routes(edit router)
  people.add_routes(edit router)
  reset.add_routes(edit router)
  room_day.add_routes(edit router)
  rooms.add_routes(edit router)
  ticks.add_routes(edit router)
  backend.add_sign_out(edit router, database)
  router.background(() => account_mail.send_links(database))
}

// Says who sent each request.
pub fn identify(request: backend.Credentials) -> backend.Identity {
  backend.identify(request, database.members())
}
