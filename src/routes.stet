// The server's routes.
import server/backend
import server/http
import server/verbs { Verbs }
import ./account
import ./account_mail
import ./board
import ./crews
import ./districts
import ./drives
import ./history
import ./moves
import ./people
import ./posts
import ./reports
import ./reset
import ./state { database }

// To keep one user from filling the server, add `calls_per_tenant` (`stet doc OVERLOAD`).
pub fn config() -> http.Config {
  http.Config {
    logged_params: ["id"],  // The log shows each mutation's id, so it mustn't be a secret.
  }
}

// A file's add_routes serves its queries and mutations.
pub fn add(edit router: backend.Router) {
  account.add_routes(edit router)
  board.add_routes(edit router)
  crews.add_routes(edit router)
  districts.add_routes(edit router)
  drives.add_routes(edit router)
  history.add_routes(edit router)
  moves.add_routes(edit router)
  people.add_routes(edit router)
  posts.add_routes(edit router)
  reports.add_routes(edit router)
  reset.add_routes(edit router)
  backend.add_sign_out(edit router, database)

  // An open board or crew's screen asks for this. Just identifying the caller counts as use.
  router.read("GET /in-use", (_: http.SignedIn<Text>) => http.empty(204))

  router.background(() => account_mail.send_codes(database))
  router.background(() => account_mail.send_links(database))
}

// Says who sent each request.
pub fn identify(request: backend.Credentials) -> backend.Identity {
  backend.identify(request, database.members())
}
