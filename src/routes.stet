// The server's routes.
import server/backend
import server/http
import ./account
import ./account_mail
import ./assignments
import ./beds
import ./choices
import ./crop_log
import ./crops
import ./garden
import ./garden_settings
import ./history
import ./landmarks
import ./my_beds
import ./people
import ./plantings
import ./reports
import ./reset
import ./state { database }
import ./stay_changes

// To keep one user from filling the server, add `calls_per_tenant` (`stet doc OVERLOAD`).
pub fn config() -> http.Config {
  http.Config {
    logged_params: ["id"],  // The log shows each mutation's id, so it mustn't be a secret.
  }
}

// A file's add_routes serves its queries and mutations.
pub fn add(edit router: backend.Router) {
  account.add_routes(edit router)
  assignments.add_routes(edit router)
  beds.add_routes(edit router)
  choices.add_routes(edit router)
  crop_log.add_routes(edit router)
  crops.add_routes(edit router)
  garden.add_routes(edit router)
  garden_settings.add_routes(edit router)
  history.add_routes(edit router)
  landmarks.add_routes(edit router)
  my_beds.add_routes(edit router)
  people.add_routes(edit router)
  plantings.add_routes(edit router)
  reports.add_routes(edit router)
  reset.add_routes(edit router)
  stay_changes.add_routes(edit router)
  backend.add_sign_out(edit router, database)
  router.background(() => account_mail.send_codes(database))
  router.background(() => account_mail.send_links(database))
}

// Says who sent each request.
pub fn identify(request: backend.Credentials) -> backend.Identity {
  backend.identify(request, database.members())
}
