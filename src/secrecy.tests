import test_tabs
import server/scenarios { anonymous, wait }
import server/two_worlds { Worlds }
import ../share/referee { approach, drift, drifts, haars_run, last_hours }
import ../share/sea { at }
import ./helpers/friends { Friends, started }
import ./helpers/pages { game_tab }
import ./main { with_server }

// Each of these plays a scene twice, changing only a secret, and fails if any route then sends an
// outsider something different. Giving up or calling off ends the game, and so reveals the boat.
const endings: [Str] = ["POST /_calls/orders/give_up", "POST /_calls/orders/call_off"]

test "nobody but the smugglers can tell where the boat was hidden" with scenarios {
  set_time_limit(5m)
  two_worlds.run(with_server, except: endings, scene: worlds => {
    group = started()
    _ = worlds.secretly_either(
      owner: group.bo(),
      outsiders: [group.ann(), group.cy(), anonymous()],
      () => group.bo().post_call(group.order_from(group.bo(), :hide(:haar))),
      () => group.bo().post_call(group.order_from(group.bo(), :hide(:wisp))),
    )
    group.play_out(approach + [:search(:murk)])
  })
}

test "nobody but the smugglers can tell whether the boat has slipped" with scenarios {
  set_time_limit(5m)
  two_worlds.run(with_server, except: endings, scene: worlds => {
    group = started()
    group.play_out([:hide(:haar), drift(:haar, "C1")])
    _ = worlds.secretly(
      owner: group.bo(),
      outsiders: [group.ann(), group.cy(), anonymous()],
      () => group.bo().post_call(group.order_from(group.bo(), :slip(:murk))),
    )
    group.play_out([drift(:murk, "D2"), drift(:wisp, "F2"), :end_turn, :sail(at("D5"))])
  })
}

test "nor whether it slipped out of its hiding place before the first drift" with scenarios {
  set_time_limit(5m)
  two_worlds.run(with_server, except: endings, scene: worlds => {
    group = started(chart: :narrows)
    group.play_out([:hide(:murk)])
    _ = worlds.secretly(
      owner: group.bo(),
      outsiders: [group.ann(), group.cy(), anonymous()],
      () => group.bo().post_call(group.order_from(group.bo(), :slip(:wisp))),
    )
    play_in_view(group, [drift(:haar, "C2"), :take_back] + drifts("C2", "D2", "E2"))
  })
}

// A leak may only last for one move, so here everyone looks at every screen after each order.
fn play_in_view(group: Friends, orders: [Order]) {
  for order in orders {
    group.play_out([order])
    for player in [group.ann(), group.bo(), group.cy()] {
      _ = (group.game_for(player), player.send(Server.rooms.mine()))
      _ = player.send(Server.rooms.show(group.room_id))
      _ = player.send(Server.results.of_room(group.room_id))
      _ = player.send(Server.chat.list(group.room_id, group.number))
    }
  }
}

test "a take-back doesn't show whether the boat had slipped" with scenarios {
  set_time_limit(5m)
  afterward: List<Order> = each(
    [:take_back, drift(:haar, "C1")],  // This undoes the slip.
    [drift(:murk, "D2"), :take_back],  // This leaves it.
  )

  two_worlds.run(with_server, except: endings, scene: worlds => {
    group = started()
    group.play_out([:hide(:haar), drift(:haar, "C1")])
    _ = worlds.secretly(
      owner: group.bo(),
      outsiders: [group.ann(), group.cy(), anonymous()],
      () => group.bo().post_call(group.order_from(group.bo(), :slip(:murk))),
    )
    play_in_view(group, afterward + [drift(:murk, "D2"), drift(:wisp, "F2"), :end_turn])
    play_in_view(group, [:sail(at("D5")), :take_back])
  })
}

// Haar lies in a cove, with the boat in it or far away. The patrol has cleared Murk, and it's their
// turn.
fn with_haar_in_a_cove(edit worlds: Worlds) -> Friends {
  group = started()
  _ = worlds.secretly_either(
    owner: group.bo(),
    outsiders: [group.ann(), group.cy(), anonymous()],
    () => group.bo().post_call(group.order_from(group.bo(), :hide(:haar))),
    () => group.bo().post_call(group.order_from(group.bo(), :hide(:wisp))),
  )
  group.play_out(approach + [:search(:murk)] + haars_run[1..])

  play = group.game_for(group.ann()).play
  expect play.board().is_in_cove(:haar) and play.marked().haar
  group
}

test "nobody else can tell whether a marked bank in a cove holds the boat" with scenarios {
  set_time_limit(5m)
  two_worlds.run(with_server, except: endings, scene: worlds => {
    play_in_view(with_haar_in_a_cove(edit worlds), [:sail(at("D5"))])
  })
}

test "the boat stays hidden when it could land, and up to the move that brings dawn"
    with scenarios {
  set_time_limit(5m)

  // The outsiders' own orders would include that move, which ends the game and reveals the boat.
  two_worlds.run(with_server, except: endings + ["POST /_calls/orders/give"], scene: worlds => {
    group = with_haar_in_a_cove(edit worlds)
    play_in_view(group, last_hours + [:sail(at("D5")), :take_back])
    play = group.game_for(group.ann()).play
    expect play.turn() == :patrol and play.board().hour == 7
  })
}

// Bo smuggled in the first game, and lost it. Ann, who is the host, smuggles in the second.
fn rematched() -> Friends {
  var group = started()
  group.play_out([Order.hide(:murk)] + approach + [:search(:murk)])
  group.rematch()
  group
}

test "the last game's smuggler can't tell where a rematch's boat is" with scenarios {
  set_time_limit(5m)
  (before, one, other): (List<Order>, Order, Order) = each(
    ([], :hide(:haar), :hide(:wisp)),
    ([:hide(:murk), drift(:haar, "C1"), drift(:wisp, "E1")], :slip(:haar), :slip(:wisp)),
  )

  two_worlds.run(with_server, except: endings, scene: worlds => {
    group = rematched()
    group.play_out(before)
    _ = worlds.secretly_either(
      owner: group.ann(),
      outsiders: [group.bo(), group.cy(), anonymous()],
      () => group.ann().post_call(group.order_from(group.ann(), one)),
      () => group.ann().post_call(group.order_from(group.ann(), other)),
    )
    drifting = if before.is_empty() {
      approach + [:search(:murk)]
    } else {
      [drift(:murk, "D2"), :end_turn, :end_turn].list()
    }

    play_in_view(group, drifting)
    expect group.game_for(group.bo()).my_side == :patrol
  })
}

// An open page is sent changes as they're saved, which the two worlds' clients don't ask for.
test "a slip sends nothing to the patrol's open screen, or to its list of rooms"
    with scenarios, test_tabs {
  with_server(() => {
    group = started()
    group.play_out([:hide(:haar), drift(:haar, "C1")])
    outsider = each(group.ann(), group.cy())
    tab = if each(true, false) { game_tab(group, outsider) } else { outsider.open_tab("/") }
    wait(2s)
    before = tab.received_text()
    group.play_out([:slip(:murk)])
    wait(2s)
    expect tab.received_text() == before

    group.play_out([drift(:murk, "D2")])
    wait(2s)
    expect tab.received_text() != before
  })
}

test "nobody else can tell that a side has said anything, even after the game" with scenarios {
  set_time_limit(5m)
  two_worlds.run(with_server, worlds => {
    group = started()
    _ = worlds.secretly(
      owner: group.bo(),
      outsiders: [group.ann(), group.cy(), anonymous()],
      () => group.bo().post_call(Server.chat.send(group.room_id, 1, "Make for the west cove")),
    )
    group.ann().send(Server.chat.send(group.room_id, 1, "Watch the west cove"))
    group.ann().send(Server.orders.call_off(group.room_id, 1))
  })
}

test "changing sides in a rematch opens neither game's other chat" with scenarios {
  set_time_limit(5m)
  number = each(1, 2)
  two_worlds.run(with_server, worlds => {
    group = rematched()
    (smuggler, patrol) = if number == 1 {
      (group.bo(), group.ann())
    } else {
      (group.ann(), group.bo())
    }

    _ = worlds.secretly(
      owner: smuggler,
      outsiders: [patrol, group.cy(), anonymous()],
      () => smuggler.post_call(Server.chat.send(group.room_id, number, "Make for the west cove")),
    )
    for game in [1, 2] { _ = patrol.send(Server.chat.list(group.room_id, game)) }
  })
}
