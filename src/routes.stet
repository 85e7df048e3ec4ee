// The server's routes.
import server/backend
import server/http
import ./account
import ./account_mail
import ./applications
import ./finding
import ./notices
import ./office
import ./people
import ./referees
import ./reset
import ./rulings
import ./scholarships
import ./state { database }
import ./statements

pub fn config() -> http.Config {
  http.Config {
    logged_params: ["id"],  // The log shows each mutation's id, so it mustn't be a secret.
  }
}

// A file's add_routes serves its queries and mutations.
pub fn add(edit router: backend.Router) {
  account.add_routes(edit router)
  scholarships.add_routes(edit router)
  applications.add_routes(edit router)
  finding.add_routes(edit router)
  office.add_routes(edit router)
  people.add_routes(edit router)
  referees.add_routes(edit router)
  reset.add_routes(edit router)
  rulings.add_routes(edit router)
  statements.add_routes(edit router)
  backend.add_sign_out(edit router, database)
  router.background(() => account_mail.send_codes(database))
  router.background(() => account_mail.send_links(database))
  router.background(() => notices.send_queued())
}

// Says who sent each request.
pub fn identify(request: backend.Credentials) -> backend.Identity {
  backend.identify(request, database.members())
}
