// The server's routes.
import server/backend
import server/http
import ./account
import ./account_mail
import ./cooking
import ./drift
import ./example
import ./family
import ./ingredients
import ./invitations
import ./membership
import ./party
import ./recipes
import ./requests
import ./reset
import ./state { database }
import ./versions

pub fn config() -> http.Config {
  http.Config {
    logged_params: ["id"],  // The log shows each mutation's id, so it mustn't be a secret.
  }
}

// A file's add_routes serves its queries and mutations.
pub fn add(edit router: backend.Router) {
  account.add_routes(edit router)
  cooking.add_routes(edit router)
  drift.add_routes(edit router)
  example.add_routes(edit router)
  family.add_routes(edit router)
  ingredients.add_routes(edit router)
  invitations.add_routes(edit router)
  membership.add_routes(edit router)
  party.add_routes(edit router)
  recipes.add_routes(edit router)
  requests.add_routes(edit router)
  reset.add_routes(edit router)
  versions.add_routes(edit router)
  backend.add_sign_out(edit router, database)
  router.background(() => account_mail.send_codes(database))
  router.background(() => account_mail.send_links(database))
}

// Says who sent each request.
pub fn identify(request: backend.Credentials) -> backend.Identity {
  backend.identify(request, database.members())
}
