import calls { Seen }
import server/access_test { Customer }
import server/request_search
import server/scenarios
import server/scenarios { anonymous }
import server/two_worlds
import ../share/board { Side }
import ../share/sea { at }
import ./friends { started }
import ./orders { Glimpse }
import ../share/referee { drift }
import ./account { joined }
import ./main { with_server }
import ./rooms
import ./invitations
import ./setup
import ./games
import ./chat

// This fails if a user can see or change what's another's. It finds each export by itself.
test "each route keeps users apart" with scenarios {
  set_time_limit(5m)
  access_test.run(with_server, set_up_users, [
    :shared("/_calls/account/join"),

    // A room's code works for whoever has it.
    :shared_input("/_calls/invitations/show", "code"),
    :shared_input("/_calls/invitations/accept", "code"),

    // That includes someone who was removed from another of the host's rooms. invitations.tests
    // shows that the code of the room that they were removed from stops working.
    :outlives_removal("/_calls/invitations/show /_calls/invitations/accept"),
  ])
}

// This sends generated requests, moves the clock and restarts the server.
test "no request breaks a rule or gets a 500" (seed: request_search.Seed) with scenarios {
  set_time_limit(5m)
  request_search.run(with_server, seed, set_up_users)
}

// This is called for each of two users, on one server. Each hosts a game with a friend, and has a
// watcher to remove.
fn set_up_users(name: Str) -> Customer {
  (host, signed_out) = (joined(name), joined("old-{name}"))
  expect signed_out.post("/_calls/sign_out", "").status() == 204

  room_id = host.send(Server.rooms.open("{name}'s room"))
  accepting = Server.invitations.accept(host.send(Server.rooms.show(room_id)).code)
  (friend, watcher) = (joined("pal-{name}"), joined("left-{name}"))
  _ = (friend.send(accepting), watcher.send(accepting))
  players = host.send(Server.rooms.show(room_id)).players
  for place, side in Side.all {
    host.send(Server.setup.set_side(room_id, players[place].id, side))
  }

  _ = host.send(Server.games.start(room_id))
  seen = Seen.of(Glimpse { revision: 0, boat: none })
  host.send(Server.orders.give(room_id, 1, seen, :hide(:haar)))
  host.send(Server.chat.send(room_id, 1, "{name} says hide"))
  _ = host.send(Server.chat.list(room_id, 1))
  Customer {
    people: [copy host, friend],
    refused: [(signed_out, "/_calls/rooms/*")],
    leavers: [(watcher, host.new_call(Server.invitations.remove(room_id, players[2].id)))],
  }
}

// Each of these plays a scene twice, changing only a secret, and fails if any route then sends an
// outsider something different. Giving up or calling off ends the game, and so reveals the boat.
const endings: [Str] = ["POST /_calls/orders/give_up", "POST /_calls/orders/call_off"]

test "nobody but the smugglers can tell where the boat was hidden" with scenarios {
  set_time_limit(5m)
  two_worlds.run(with_server, except: endings, scene: worlds => {
    group = started()
    _ = worlds.secretly_either(
      owner: group.bo,
      outsiders: [group.ann, group.cy, anonymous()],
      () => group.bo.post_call(group.order_from(group.bo, :hide(:haar))),
      () => group.bo.post_call(group.order_from(group.bo, :hide(:wisp))),
    )
    group.play_out(referee.approach + [:search(:murk)])
  })
}

test "nobody but the smugglers can tell whether the boat has slipped" with scenarios {
  set_time_limit(5m)
  two_worlds.run(with_server, except: endings, scene: worlds => {
    group = started()
    group.play_out([:hide(:haar), drift(:haar, "C1")])
    _ = worlds.secretly(
      owner: group.bo,
      outsiders: [group.ann, group.cy, anonymous()],
      () => group.bo.post_call(group.order_from(group.bo, :slip(:murk))),
    )
    group.play_out([drift(:murk, "D2"), drift(:wisp, "F2"), :end_turn, :sail(at("D5"))])
  })
}

test "nobody else can tell that a side has said anything, even after the game" with scenarios {
  set_time_limit(5m)
  two_worlds.run(with_server, worlds => {
    group = started()
    _ = worlds.secretly(
      owner: group.bo,
      outsiders: [group.ann, group.cy, anonymous()],
      () => group.bo.post_call(Server.chat.send(group.room_id, 1, "Make for the west cove")),
    )
    group.ann.send(Server.chat.send(group.room_id, 1, "Watch the west cove"))
    group.ann.send(Server.orders.call_off(group.room_id, 1))
  })
}
