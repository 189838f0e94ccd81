// What each player is sent as a game's last action.
import calls { Seen }
import tasks
import server/backend { Now, fake_user }
import server/scenarios { TestClient, kill, move_clock, start, wait }
import ../share/play { Order }
import ../share/referee { approach, drift, drifts, hidden_in }
import ./games
import ./helpers/friends { Friends, started }
import ./helpers/party { at_patrols_turn, before_a_search, hidden_in_murk, sail_to, slip_into_wisp }
import ./invitations
import ./main { with_server }
import ./orders { Glimpse }
import ./rooms
import ./setup
import ./state { Game, Room, Seat }
import ./votes

with scenarios

// Such as "Bo 4", for four whole minutes ago. The game and its room's card have to agree.
fn sent_to(group: Friends, players: [TestClient]) -> List<Text> {
  players.map(player => {
    card = player.send(Server.rooms.mine()).first_where(room => room.id == group.room_id)
    in_game = group.game_for(player).last_action
    expect card is some(listed) and listed.last_action == in_game
    action = in_game else return "nothing"
    "{action.who} {(player.send(Server.votes.time()) - action.at).ms() / 60_000}"
  })
}

// What Ann, Bo and Cy are sent.
fn lines(group: Friends) -> List<Text> { sent_to(group, [group.ann(), group.bo(), group.cy()]) }

fn is_everyones(group: Friends, line: Str) -> Bool { lines(group).all(sent => sent == line) }

test "starting is the host's action, and each order is its player's" {
  with_server(() => {
    group = started()
    wait(2m)
    expect is_everyones(group, "Ann 2")
    for order in [Order.hide(:haar)]
        + approach
        + [:take_back, approach[approach.size - 1], :search(:murk)] {
      who = if group.game_for(group.ann()).play.turn() == :patrol { "Ann" } else { "Bo" }
      group.play_out([order])
      wait(1m)
      expect is_everyones(group, "{who} 1")
    }
  })
}

test "a slip is only an action to the smugglers, until the next public move" {
  cys_side: Side? = each(none, some(:smugglers), some(:patrol))
  with_server(() => {
    group = started(cys_side: cys_side)
    group.play_out([:hide(:haar), drift(:haar, "C1")])
    wait(5m)
    group.play_out([:slip(:murk)])
    wait(1m)
    expect lines(group) == ["Bo 6", "Bo 1", if cys_side == :smugglers { "Bo 1" } else { "Bo 6" }]
    group.play_out([:take_back])
    expect is_everyones(group, "Bo 0")
  })
}

test "the action that was accepted later counts, even if the clock has gone back" {
  with_server(() => {
    group = started(cys_side: :smugglers)
    group.play_out([:hide(:haar), drift(:haar, "C1")])
    move_clock(-10m)
    group.cy().send(group.order_from(group.cy(), :slip(:murk)))
    expect sent_to(group, [group.bo()]) == ["Cy 0"]
    move_clock(-10m)
    group.play_out([drift(:murk, "D2")])
    expect is_everyones(group, "Bo 0")
  })
}

test "an order on an out-of-date screen, the room's setup, and coming or going aren't actions" {
  with_server(() => {
    group = started()
    group.play_out([:hide(:haar)])
    stale = group.order_from(group.bo(), drift(:murk, "D2"))
    group.play_out([drift(:haar, "C1")])
    wait(3m)
    expect group.bo().send(stale) fails e and e.message.starts_with("The game had just changed")
    expect group.cy().post_call(Server.orders.give_up(group.room_id, 1)).status() == 403
    expect group.ann().post_call(Server.games.start(group.room_id)).status() == 400
    group.ann().send(Server.orders.withdraw_offer(group.room_id, 1))
    group.ann().send(Server.setup.set_chart(group.room_id, :narrows))
    group.ann().send(Server.setup.set_mode(group.room_id, :sides_vote))
    group.ann().send(Server.setup.shuffle_sides(group.room_id))
    group.cy().send(Server.invitations.leave(group.room_id))
    _ = group.cy().send(Server.invitations.accept(group.room().code))
    expect is_everyones(group, "Bo 3")
  })
}

test "a host who only watched the start is still named after leaving" {
  with_server(() => {
    var group = started(cys_side: :patrol)
    group.ann().send(Server.orders.call_off(group.room_id, 1))
    group.set_side("Ann", none)
    group.rematch()
    group.ann().send(Server.invitations.leave(group.room_id))
    expect sent_to(group, [group.bo(), group.cy()]) == ["Ann 0", "Ann 0"]
  })
}

test "a game that has ended has no last action, however it ended" {
  with_server(() => {
    group = started()
    group.play_out([Order.hide(:murk)] + approach)
    group.ann().send(
      each(
        group.order_from(group.ann(), :search(:murk)),
        Server.orders.give_up(group.room_id, 1),
        Server.orders.call_off(group.room_id, 1),
      )
    )
    expect is_everyones(group, "nothing")
  })
}

// The store reads older data as having no last actions.
fn saved_by_an_older_release() -> State {
  var db = State {}
  truth = hidden_in(:murk, drifts("C2", "D2", "E2"), chart: :narrows)
  seats = ["ann", "bo", "flo"].map(player_id => Seat { player_id })
  db.names.insert("ann", "Ann")
  db.names.insert("bo", "Bo")
  db.names.insert("flo", "Flo")
  db.rooms.insert("room", Room { name: "Friday", code: "CODE", host_id: "ann", seats })
  db.games.insert(("room", 1), Game {
    smugglers: ["bo"],
    patrol: ["ann"],
    started: Moment.epoch(),
    play: truth.play,
  })

  db.secrets.insert(("room", 1), Private("room", truth.secret))
  db
}

fn give_at(edit db: State, now: Now, player_id: Str, order: Order) {
  user = fake_user(player_id)
  game = games.show(user, db, "room", 1)
  seen = Seen.of(Glimpse { revision: game.revision, boat: game.track?.last() })
  orders.give(user, edit db, now, "room", 1, seen, order)
}

fn expect_shown(db: State, player_ids: [Str], action: ShownAction?) {
  for id in player_ids {
    expect games.show(fake_user(id), db, "room", 1).last_action == action
    expect rooms.mine(fake_user(id), db)[0].last_action == action
  }
}

test "a game that was saved under way has no last action until its next one" {
  var db = saved_by_an_older_release()
  expect_shown(db, ["ann", "bo", "flo"], none)
  at = Moment.epoch() + 1h
  give_at(edit db, at, "ann", :end_turn)
  expect_shown(db, ["ann", "bo", "flo"], ShownAction { who: "Ann", at })
}

test "of two actions in the same instant, the one that was accepted later counts" {
  var db = saved_by_an_older_release()
  at = Moment.epoch() + 1h
  give_at(edit db, at, "ann", :end_turn)
  give_at(edit db, at, "bo", :slip(:haar))
  expect_shown(db, ["bo"], ShownAction { who: "Bo", at })
  expect_shown(db, ["ann", "flo"], ShownAction { who: "Ann", at })

  for order in drifts("C3", "D3", "E3") { give_at(edit db, at, "bo", order) }
  expect_shown(db, ["ann", "bo", "flo"], ShownAction { who: "Bo", at })
  give_at(edit db, at, "ann", :end_turn)
  expect_shown(db, ["ann", "bo", "flo"], ShownAction { who: "Ann", at })
}

// ## Sides that vote

// What the smugglers, the patrol and the watcher are sent. Teammates have to agree.
fn by_audience(party: Friends) -> List<Text> {
  expect sent_to(party, [party.cy(), party.di(), party.ed()])
    == sent_to(party, [party.bo(), party.bo(), party.ann()])
  sent_to(party, [party.bo(), party.ann(), party.flo()])
}

test "a proposal, a vote, an offer and their withdrawals are only actions to their own side" {
  with_server(() => {
    party = hidden_in_murk()
    wait(5m)
    expect by_audience(party) == ["Di 5", "the smugglers 5", "the smugglers 5"]
    for (who, player, call) in [
      ("Bo", party.bo(), party.proposing(slip_into_wisp)),
      ("Cy", party.cy(), Server.orders.give_up(party.room_id, 1)),
      ("Bo", party.bo(), party.backing(slip_into_wisp)),
      ("Cy", party.cy(), Server.orders.withdraw_offer(party.room_id, 1)),
      ("Bo", party.bo(), party.withdrawing()),
    ] {
      player.send(call)
      expect by_audience(party) == ["{who} 0", "the smugglers 5", "the smugglers 5"]
    }

    wait(1m)
    party.ed().send(Server.orders.give_up(party.room_id, 1))
    expect by_audience(party) == ["Bo 1", "Ed 0", "the smugglers 6"]
  })
}

test "from outside, a plan that's played is its side's action, by a majority or the countdown" {
  has_majority = each(true, false)
  with_server(() => {
    party = at_patrols_turn()
    party.ann().send(party.proposing(sail_to("D5")))
    wait(80s)
    party.bo().send(Server.orders.give_up(party.room_id, 1))
    if has_majority { party.ed().send(party.backing(sail_to("D5"))) }
    wait(80s)
    expect by_audience(party)
      == ["the patrol 1", if has_majority { "Ed 1" } else { "Ann 2" }, "the patrol 1"]
  })
}

test "a plan that's played after a restart doesn't show when its countdown ran out" {
  with_server(() => {
    party = at_patrols_turn()
    party.ann().send(party.proposing(sail_to("D5")))
    kill()
    wait(10m)
    start([])
    wait(1s)
    expect by_audience(party) == ["the patrol 0", "Ann 10", "the patrol 0"]
  })
}

test "a proposal, a vote or an order that's refused isn't an action, even to its own side" {
  with_server(() => {
    party = at_patrols_turn()
    wait(5m)
    for (player, call) in [
      (party.ann(), party.proposing(sail_to("A1"))),
      (party.ann(), party.backing(sail_to("D5"))),
      (party.ann(), party.order_from(party.ann(), :end_turn)),
      (party.cy(), party.withdrawing()),
    ] {
      expect player.post_call(call).status() == 400
    }

    expect by_audience(party) == ["Di 5", "the smugglers 5", "the smugglers 5"]
  })
}

test "a game that a plan ends has no last action" {
  with_server(() => {
    party = before_a_search(is_in_murk: true)
    party.ann().send(party.proposing([sail_to("D4")[0], :search(:murk)]))
    wait(91s)
    expect by_audience(party) == ["nothing", "nothing", "nothing"]
  })
}

test "of two deciding votes that come at once, only the one that's taken is an action" {
  with_server(() => {
    party = hidden_in_murk()
    party.bo().send(party.proposing(slip_into_wisp))
    wait(1m)
    (voters, backing) = ([party.cy(), party.di()], party.backing(slip_into_wisp))
    replies = simulate(only: [], () => tasks.map_index(2, i => voters[i].post_call(backing)))
    expect replies.count(reply => reply.status() == 200) == 1
    taken = if replies[0].status() == 200 { "Cy 0" } else { "Di 0" }
    expect by_audience(party) == [taken, "the smugglers 0", "the smugglers 0"]
  })
}
