// The server's routes.
import server/backend
import server/http
import ./account
import ./account_mail
import ./board
import ./callbacks
import ./cases
import ./choices
import ./download
import ./farmers
import ./line
import ./people
import ./problems
import ./recommendations
import ./reset
import ./results
import ./state { database }
import ./suggestions

pub fn config() -> http.Config {
  http.Config {
    logged_params: ["id"],  // The log shows each mutation's id, so it mustn't be a secret.
  }
}

// A file's add_routes serves its queries and mutations.
pub fn add(edit router: backend.Router) {
  account.add_routes(edit router)
  board.add_routes(edit router)
  callbacks.add_routes(edit router)
  cases.add_routes(edit router)
  choices.add_routes(edit router)
  download.add_routes(edit router)
  farmers.add_routes(edit router)
  line.add_routes(edit router)
  people.add_routes(edit router)
  problems.add_routes(edit router)
  recommendations.add_routes(edit router)
  reset.add_routes(edit router)
  results.add_routes(edit router)
  suggestions.add_routes(edit router)
  backend.add_sign_out(edit router, database)
  router.background(() => account_mail.send_links(database))
}

// Says who sent each request.
pub fn identify(request: backend.Credentials) -> backend.Identity {
  backend.identify(request, database.members())
}
