// The server's routes.
import server/backend
import server/http
import server/jobs
import ./account
import ./chat
import ./games
import ./invitations
import ./orders
import ./results
import ./rooms
import ./setup
import ./state { database }
import ./votes

pub fn config() -> http.Config {
  http.Config {
    logged_params: ["room_id"],  // An order is never logged, since it may say where the boat is.
  }
}

// A file's add_routes serves its queries and mutations.
pub fn add(edit router: backend.Router) {
  account.add_routes(edit router)
  chat.add_routes(edit router)
  games.add_routes(edit router)
  invitations.add_routes(edit router)
  orders.add_routes(edit router)
  results.add_routes(edit router)
  rooms.add_routes(edit router)
  setup.add_routes(edit router)
  votes.add_routes(edit router)
  backend.add_sign_out(edit router, database)
  router.background(() => {
    jobs.when_due(database, db => db.huddles.times(it => it.deadline), votes.play_leader)
  })
}

// Says who sent each request.
pub fn identify(request: backend.Credentials) -> backend.Identity {
  backend.identify(request, database.members())
}
