import calls { Seen }
import server/access_test { Customer }
import server/request_search
import server/scenarios { TestClient }
import ../share/board { Side }
import ./orders { Glimpse }
import ./helpers/accounts { joined }
import ./main { with_server }
import ./rooms
import ./invitations
import ./setup
import ./games
import ./chat
import ./votes { Decision }

// This fails if a user can see or change what's another's. It finds each export by itself.
test "each route keeps users apart" with scenarios {
  set_time_limit(5m)
  access_test.run(with_server, set_up_users, [
    :shared("/_calls/account/join"),

    // A room's code works for whoever has it.
    :shared_input("/_calls/invitations/show", "code"),
    :shared_input("/_calls/invitations/accept", "code"),

    // That includes someone who was removed from another of the host's rooms. invitations.tests
    // shows that the code of the room that they were removed from stops working.
    :outlives_removal("/_calls/invitations/show /_calls/invitations/accept"),
  ])
}

// This sends generated requests, moves the clock and restarts the server.
test "no request breaks a rule or gets a 500" (seed: request_search.Seed) with scenarios {
  set_time_limit(5m)
  request_search.run(with_server, seed, set_up_users)
}

// This is called for each of two users, on one server. Each hosts a game with a friend, and has a
// watcher to remove.
fn set_up_users(name: Str) -> Customer {
  (host, signed_out) = (joined(name), joined("old-{name}"))
  expect signed_out.post("/_calls/sign_out", "").status() == 204

  room_id = host.send(Server.rooms.open("{name}'s room"))
  accepting = Server.invitations.accept(host.send(Server.rooms.show(room_id)).code)
  (friend, watcher) = (joined("pal-{name}"), joined("left-{name}"))
  _ = (friend.send(accepting), watcher.send(accepting))
  players = host.send(Server.rooms.show(room_id)).players
  for place, side in Side.all {
    host.send(Server.setup.set_side(room_id, players[place].id, side))
  }

  _ = host.send(Server.games.start(room_id))
  seen = Seen.of(Glimpse { revision: 0, boat: none })
  host.send(Server.orders.give(room_id, 1, seen, :hide(:haar)))
  host.send(Server.chat.send(room_id, 1, "{name} says hide"))
  _ = host.send(Server.chat.list(room_id, 1))
  set_up_a_vote(name, host, friend)
  Customer {
    people: [copy host, friend],
    refused: [(signed_out, "/_calls/rooms/*")],
    leavers: [(watcher, host.new_call(Server.invitations.remove(room_id, players[2].id)))],
  }
}

// In a second room, the host and the friend smuggle together, and have a plan to vote on.
fn set_up_a_vote(name: Str, host: TestClient, friend: TestClient) {
  room_id = host.send(Server.rooms.open("{name}'s vote"))
  accepting = Server.invitations.accept(host.send(Server.rooms.show(room_id)).code)
  _ = (friend.send(accepting), joined("foe-{name}").send(accepting))
  players = host.send(Server.rooms.show(room_id)).players
  for place, side in [Side.smugglers, :smugglers, :patrol] {
    host.send(Server.setup.set_side(room_id, players[place].id, side))
  }

  host.send(Server.setup.set_mode(room_id, :sides_vote))
  _ = host.send(Server.games.start(room_id))
  seen = Seen.of(Decision { revision: 0 })
  host.send(Server.votes.withdraw(room_id, 1, seen))
  host.send(Server.votes.propose(room_id, 1, seen, [:hide(:murk)]))
  host.send(Server.votes.back(room_id, 1, seen, [:hide(:murk)]))
}
