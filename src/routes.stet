// The server's routes.
//
// In a call's arguments and replies, `book_id` is the id of a draft, as is the `id` of the calls in
// books.stet. Any of a book's drafts will do, except in an `authors.Invitation`. Those names are
// older than drafts, and they stay because a tab that's open during a release still uses them.
// Other code says `draft_id`, or `first_id` where it has to be draft 1's.
import server/backend
import server/http
import ./account
import ./account_mail
import ./authors
import ./books
import ./cast
import ./chapters
import ./drafts
import ./findings
import ./joining
import ./readers
import ./reading
import ./reset
import ./solutions
import ./state { database }

// To keep one user from filling the server, add `calls_per_tenant` (`stet doc OVERLOAD`).
pub fn config() -> http.Config {
  http.Config {
    logged_params: ["id"],  // The log shows each mutation's id, so it mustn't be a secret.
  }
}

// A file's add_routes serves its queries and mutations.
pub fn add(edit router: backend.Router) {
  account.add_routes(edit router)
  authors.add_routes(edit router)
  books.add_routes(edit router)
  cast.add_routes(edit router)
  chapters.add_routes(edit router)
  drafts.add_routes(edit router)
  findings.add_routes(edit router)
  joining.add_routes(edit router)
  readers.add_routes(edit router)
  reading.add_routes(edit router)
  reset.add_routes(edit router)
  solutions.add_routes(edit router)
  backend.add_sign_out(edit router, database)
  router.background(() => account_mail.send_codes(database))
  router.background(() => account_mail.send_links(database))
}

// Says who sent each request.
pub fn identify(request: backend.Credentials) -> backend.Identity {
  backend.identify(request, database.members())
}
