// The server's routes.
import server/backend
import server/http
import server/verbs { Verbs }
import ./account
import ./account_mail
import ./claims
import ./history
import ./listing
import ./lists
import ./marks
import ./news
import ./overview
import ./people
import ./photos
import ./policy
import ./record
import ./replacing
import ./reset
import ./rulings
import ./signing
import ./state { database }
import ./statements

pub fn config() -> http.Config {
  http.Config {
    // The log says which claim or account each change was for. Knowing an id gives no access.
    logged_params: ["id"],
  }
}

// A file's add_routes serves its queries and mutations.
pub fn add(edit router: backend.Router) {
  account.add_routes(edit router)
  claims.add_routes(edit router)
  history.add_routes(edit router)
  listing.add_routes(edit router)
  lists.add_routes(edit router)
  marks.add_routes(edit router)
  overview.add_routes(edit router)
  people.add_routes(edit router)
  photos.add_routes(edit router)
  policy.add_routes(edit router)
  record.add_routes(edit router)
  replacing.add_routes(edit router)
  reset.add_routes(edit router)
  rulings.add_routes(edit router)
  signing.add_routes(edit router)
  statements.add_routes(edit router)
  router.stream("GET /photos/:id/:item_id/:photo_id", photos.send)
  backend.add_sign_out(edit router, database)
  router.background(() => account_mail.send_codes(database))
  router.background(() => account_mail.send_links(database))
  router.background(() => news.send_until_stopped())
}

// Says who sent each request.
pub fn identify(request: backend.Credentials) -> backend.Identity {
  backend.identify(request, database.members())
}
