import calls { Seen }
import server/access_test { Customer }
import server/request_search
import server/scenarios
import ./chat
import ./helpers/accounts { joined }
import ./helpers/friends { friends }
import ./invitations
import ./main { with_server }
import ./votes { Decision }

// This fails if a user can see or change what's another's. It finds each export by itself.
test "each route keeps users apart" with scenarios {
  set_time_limit(5m)
  access_test.run(with_server, set_up_users, [
    :shared("/_calls/account/join"),

    // A room's code works for whoever has it.
    :shared_input("/_calls/invitations/show", "code"),
    :shared_input("/_calls/invitations/accept", "code"),

    // That includes someone who was removed from another of the host's rooms. invitations.tests
    // shows that the code of the room that they were removed from stops working.
    :outlives_removal("/_calls/invitations/show /_calls/invitations/accept"),
  ])
}

// This sends generated requests, moves the clock and restarts the server.
test "no request breaks a rule or gets a 500" (seed: request_search.Seed) with scenarios {
  set_time_limit(5m)
  request_search.run(with_server, seed, set_up_users)
}

// This is called for each of two users, on one server. Each hosts a game with a friend, and has a
// watcher to remove.
fn set_up_users(name: Str) -> Customer {
  (friend, watcher, foe) = ("pal-{name}", "left-{name}", "foe-{name}")
  signed_out = joined("old-{name}")
  expect signed_out.post("/_calls/sign_out", "").status() == 204

  group = friends(names: [name, friend, watcher], room: "{name}'s room")
  (host, room_id) = (group.player(name), group.room_id)
  group.start(smugglers: [name], patrol: [friend])
  group.give(host, [:hide(:haar)])
  host.send(Server.chat.send(room_id, 1, "{name} says hide"))
  _ = host.send(Server.chat.list(room_id, 1))

  // In a second room, the host and the friend smuggle together, and have a plan to vote on.
  voters = group.in_another_room([name, friend, foe], "{name}'s vote")
  voters.start(smugglers: [name, friend], patrol: [foe], mode: :sides_vote)
  seen = Seen.of(Decision { revision: 0 })
  host.send(Server.votes.withdraw(voters.room_id, 1, seen))
  host.send(Server.votes.propose(voters.room_id, 1, seen, [:hide(:murk)]))
  host.send(Server.votes.back(voters.room_id, 1, seen, [:hide(:murk)]))

  removal = host.new_call(Server.invitations.remove(room_id, group.id_of(watcher)))
  Customer {
    people: [copy host, group.player(friend)],
    refused: [(signed_out, "/_calls/rooms/*")],
    leavers: [(group.player(watcher), removal)],
  }
}
