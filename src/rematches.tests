// Who may ask for a rematch, who plays in it, and on which chart.
import test_tabs { css }
import server/scenarios { wait }
import ../share/board { Side }
import ./games
import ./helpers/accounts { joined }
import ./helpers/friends { Friends, started }
import ./helpers/pages { game_tab, teams }
import ./invitations
import ./main { with_server }
import ./orders
import ./setup

with scenarios

test "a rematch swaps the sides, and the other players are shown the way to it" with test_tabs {
  with_server(() => {
    group = started(chart: :narrows)
    group.bo().send(Server.orders.give_up(group.room_id, 1))
    (host, guest) = (game_tab(group, group.ann()), game_tab(group, group.bo()))
    expect not guest.is_visible("Swap sides and play again")
    host.click("Swap sides and play again")
    expect host.is_visible("Hide your boat") and host.is_visible("Game 2 · The Narrows")

    wait(2s)
    guest.click("Game 2 has begun. Go to it")
    expect guest.texts(css(".crew")) == ["Smugglers Ann", "Patrol Bo Your side"]
  })
}

test "only the host has a rematch, and only of the latest game once it's over" {
  with_server(() => {
    group = started()
    (id, rematch) = (group.room_id, Server.games.rematch(group.room_id, 1))
    expect group.ann().send(rematch) fails e and e.message == "A game is already under way."
    group.ann().send(Server.orders.call_off(id, 1))
    expect group.bo().send(rematch) fails e and e.kind is :forbidden
    expect group.ann().send(rematch) == 2

    group.ann().send(Server.orders.call_off(id, 2))
    expect group.ann().send(rematch) fails e and e.message == "There's been another game since."
  })
}

// Game 1 was on Open Water. Ann patrolled, Bo and Cy smuggled, and Di watched.
fn after_a_game() -> Friends {
  group = started(cys_side: :smugglers)
  _ = joined("Di").send(Server.invitations.accept(group.room().code))
  group.bo().send(Server.orders.give_up(group.room_id, 1))
  group
}

// Ann asks for a rematch. The new game and the room both have to show this chart and these players.
fn expect_rematch(group: Friends, chart: Str, smugglers: [Str], patrol: [Str], watching: [Str]) {
  tab = game_tab(group, group.ann())
  tab.click("Swap sides and play again")
  expect tab.is_visible("Game 2 · {chart}")
  expect tab.texts(css(".crew .members > span:not(.badge)"))
    == [smugglers.join(" and "), patrol.join(" and ")]

  tab.click("Back to the room")
  expect tab.attribute(chart, "aria-pressed") == "true"
  expect teams(tab) == [smugglers.join(" "), patrol.join(" "), watching.join(" ")]
}

test "if the host has changed nothing, a rematch swaps the sides" with test_tabs {
  with_server(() => expect_rematch(after_a_game(), "Open Water", ["Ann"], ["Bo", "Cy"], ["Di"]))
}

test "a rematch keeps the host's new chart, new watcher and new player" with test_tabs {
  with_server(() => {
    group = after_a_game()
    group.ann().send(Server.setup.set_chart(group.room_id, :narrows))
    group.set_side("Cy", none)
    group.set_side("Di", :patrol)
    expect_rematch(group, "The Narrows", ["Ann"], ["Bo", "Di"], ["Cy"])
  })
}

test "a rematch doesn't swap back a player whom the host has moved" with test_tabs {
  with_server(() => {
    group = after_a_game()
    group.set_side("Cy", :patrol)
    group.set_side("Bo", none)
    expect_rematch(group, "Open Water", ["Ann"], ["Cy"], ["Bo", "Di"])
  })
}

test "a rematch that would leave a side empty is refused, and changes nothing" with test_tabs {
  with_server(() => {
    group = after_a_game()
    for name in ["Bo", "Cy"] { group.set_side(name, none) }
    tab = game_tab(group, group.ann())
    tab.click("Swap sides and play again")
    expect tab.has_text(css("body"), "Each side needs at least one player.")
    expect group.game_for(group.ann()).is_latest

    tab.click("Back to the room")
    expect teams(tab) == ["", "Ann", "Bo Cy Di"]
  })
}

test "wherever a player was and now is, a rematch only moves one who hasn't changed sides" {
  (played, now, next): (Side?, Side?, Side?) = each(
    (:smugglers, :smugglers, :patrol),
    (:smugglers, :patrol, :patrol),
    (:smugglers, none, none),
    (:patrol, :smugglers, :smugglers),
    (:patrol, :patrol, :smugglers),
    (:patrol, none, none),
    (none, :smugglers, :smugglers),
    (none, :patrol, :patrol),
    (none, none, none),
  )

  with_server(() => {
    var group = started(cys_side: played)

    // The host can set up the next game while this one is under way.
    group.set_side("Cy", now)
    group.bo().send(Server.orders.give_up(group.room_id, 1))
    group.rematch()
    expect group.game_for(group.cy()).my_side == next
    expect group.room().players.map(player => player.side) == [:smugglers, :patrol, next]
  })
}

test "a player who has left and come back watches the rematch" {
  with_server(() => {
    var group = after_a_game()
    group.cy().send(Server.invitations.leave(group.room_id))
    _ = group.cy().send(Server.invitations.accept(group.room().code))
    group.rematch()
    expect group.game_for(group.cy()).my_side is none
  })
}
