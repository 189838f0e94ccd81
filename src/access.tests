import server/access_test { Customer }
import server/scenarios
import ./account { joined }
import ./main { play }
import ./rooms
import ./invitations

// This fails if a user can see or change what's another's. It finds each export by itself.
test "each route keeps users apart" with scenarios {
  set_time_limit(5m)
  access_test.run(play, set_up_users, [
    :shared("/_calls/account/join"),

    // A room's code works for whoever has it.
    :shared_input("/_calls/invitations/show", "code"),
    :shared_input("/_calls/invitations/accept", "code"),
  ])
}

// This is called for each of two users, on one server.
fn set_up_users(name: Str) -> Customer {
  (user, signed_out) = (joined(name), joined("old-{name}"))
  expect signed_out.post("/_calls/sign_out", "").status() == 204
  room_id = user.send(Server.rooms.open("{name}'s room"))
  guest = joined("pal-{name}")
  _ = guest.send(Server.invitations.accept(user.send(Server.rooms.show(room_id)).code))
  Customer { people: [user, guest], refused: [(signed_out, "/_calls/rooms/*")] }
}
