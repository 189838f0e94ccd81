// Whole games, played through the page.
import test_tabs { BrowserTab, css }
import server/scenarios { becomes_true, kill, start, wait }
import ../../share/play { Order }
import ../../share/referee { approach, drift, drifts, haars_run }
import ../../share/sea { at }
import ../helpers/friends { friends, started }
import ../helpers/pages { game_tab, pieces, take_turn }
import ../main { with_server }

with scenarios, test_tabs

test "the host starts the game, which takes everyone in the room to it" {
  with_server(() => {
    group = friends()
    address = "/rooms/{group.room_id}"
    (host, guest) = (group.ann().open_tab(address), group.bo().open_tab(address))
    expect host.is_disabled("Start the game") and not guest.is_visible("Start the game")
    host.click("Move Bo to the smugglers")
    host.click("Move Ann to the patrol")
    host.click("Start the game")
    expect becomes_true(2s, () => guest.is_visible("Hide your boat"))
    expect host.is_visible("The smugglers are hiding the boat")
    expect host.texts(css(".crew")) == ["Smugglers Bo", "Patrol Ann Your side"]

    guest.click("Back to the room")
    wait(2s)
    expect guest.address() == address and guest.is_visible("Game 1 is under way")
  })
}

test "the patrol clears a bank, the boat slips into it, and a second search finds it" {
  with_server(() => {
    group = started()
    (smuggler, patrol) = (game_tab(group, group.bo()), game_tab(group, group.ann()))
    take_turn(smuggler, [
      "Hide in Haar", "Drift Haar to B2", "Drift Murk to D2", "Drift Wisp to F2", "End turn",
    ])
    take_turn(patrol, ["Sail to D5", "End turn"])
    take_turn(smuggler, [
      "Steer Wisp", "Drift Wisp to F3", "Drift Haar to B3", "Drift Murk to D3", "End turn",
    ])
    take_turn(patrol, ["Sail to D4", "Search Murk", "Search"])
    expect pieces(patrol) == [
      "Haar, at B3, could hold the boat",
      "Murk, at D3, can't hold the boat",
      "Wisp, at F3, could hold the boat",
      "The cutter, at D4",
    ]
    expect patrol.count(css(".mark")) == 2 and patrol.count(css(".bank-murk .mark")) == 0
    expect patrol.texts(css(".gauges p")) == ["12 am · 6 turns until dawn", "2 searches left"]
    expect patrol.is_visible("Haar and Wisp could hold the boat")
    expect patrol.count(css(".search.ready")) == 2 and patrol.count(css(".hour.past")) == 2

    take_turn(smuggler, [
      "Drift Haar to C3", "Slip into Murk", "Drift Murk to E3", "Drift Wisp to F2", "End turn",
    ])
    expect smuggler.name_of(css(".boat")) == "The boat, in Murk"
    take_turn(patrol, ["Sail to E4"])
    expect patrol.count(css(".mark")) == 3 and patrol.count(css(".boat")) == 0
    expect not patrol.received_text().contains(`"track":[`)

    take_turn(patrol, ["Search the fog at E3", "Search"])
    expect patrol.is_visible("The patrol wins")
      and patrol.name_of(css(".boat")) == "The boat, in Murk"
    expect patrol.is_visible("1 search left")
    expect patrol.received_text().contains(`"track":[`)
    expect becomes_true(2s, () => smuggler.is_visible("The cutter found the boat in Murk."))
  })
}

test "the patrol is warned of a bank in a cove, and the smugglers then land from it" {
  with_server(() => {
    group = started()
    group.play_out([Order.hide(:haar)] + approach + haars_run)
    (smuggler, patrol) = (game_tab(group, group.bo()), game_tab(group, group.ann()))
    expect patrol.has_text(css(".turn"), "The boat could land next from Haar!")
    expect not smuggler.is_visible("Land the boat")
    take_turn(patrol, ["End turn"])
    take_turn(smuggler, ["Land the boat"])
    expect smuggler.is_visible("The smugglers win") and smuggler.is_visible("The boat came ashore.")
  })
}

test "dawn catches a boat that's still at sea, and a watcher is then shown it" {
  with_server(() => {
    group = started()
    group.play_out([:hide(:wisp)])
    for hour in 0..8 {
      if hour > 0 { group.play_out([:end_turn]) }
      row = 2 - hour % 2
      group.play_out(drifts("B{row}", "D{row}", "F{row}"))
    }

    (patrol, watcher) = (game_tab(group, group.ann()), game_tab(group, group.cy()))
    take_turn(patrol, ["End turn"])
    expect becomes_true(2s, () => watcher.is_visible("The patrol wins"))
    expect watcher.is_visible("Dawn lifted the fog with the boat still at sea.")
    expect watcher.texts(css(".gauges p")) == ["Dawn", "3 searches left"]
    expect watcher.name_of(css(".boat")) == "The boat, in Wisp"
    expect watcher.texts(css(".log li"))[0] == "5 am The cutter waits."
  })
}

test "the patrol is warned of its last search, and is offered none after it" {
  with_server(() => {
    group = started()
    group.play_out([Order.hide(:haar)] + approach + [:search(:murk)])
    group.play_out(drifts("B2", "C3", "F2") + [:sail(at("D3")), :search(:murk)])
    group.play_out(drifts("B1", "C2", "E2"))
    tab = game_tab(group, group.ann())
    take_turn(tab, ["Sail to E3", "Search Wisp"])
    expect tab.is_visible("This ends your turn, and uses your last search.")
    tab.click("Search")

    group.play_out(drifts("A1", "C1", "E1"))
    take_turn(tab, [])
    expect tab.texts(css(".turn p"))
      == ["You have no searches left, but you may sail one square to block the fog."]

    // That's beside Wisp.
    tab.click("Sail to E2")
    expect tab.texts(css(".turn p")) == ["There's nothing that you can search, so end your turn."]
    expect tab.texts(css(".turn button")) == ["Take back", "End turn"]
    expect tab.count(css(".target")) == 0
  })
}

// The squares that a selector's elements are drawn on, going by their pixels.
fn drawn_on(tab: BrowserTab, selector: Str) -> List<Text> {
  sea = tab.bounding_box(css(".pieces"))
  tab.bounding_boxes(css(selector)).map(box => {
    column = ((box.x + box.width / 2.0 - sea.x) * 7.0 / sea.width).floor().to_int() else never
    row = ((box.y + box.height / 2.0 - sea.y) * 7.0 / sea.height).floor().to_int() else never
    "{Char("ABCDEFG"[column])}{row + 1}"
  })
}

test "each piece, rock, cove and arrow is drawn on its own square" {
  with_server(() => {
    group = started(chart: :skerries)
    group.play_out([:hide(:wisp)])
    smuggler = game_tab(group, group.bo())
    expect drawn_on(smuggler, ".bank") == ["A1", "D1", "G1"]
    expect drawn_on(smuggler, ".boat") == ["G1"] and drawn_on(smuggler, ".cutter") == ["D5"]
    expect drawn_on(smuggler, ".stone") == ["C3", "E3", "B6", "F6"]
    expect drawn_on(smuggler, ".cove-water") == ["A7", "D7", "G7"]
    expect drawn_on(smuggler, ".step") == ["B1", "A2"]

    group.play_out(drifts("A2", "D2", "G2"))
    patrol = game_tab(group, group.ann())
    expect [".north", ".east", ".south", ".west"].flat_map(arrow => drawn_on(patrol, arrow))
      == ["D4", "E5", "D6", "C5"]
  })
}

test "the patrol isn't warned of a bank in a cove that's been ruled out" {
  with_server(() => {
    group = started()
    group.play_out([Order.hide(:haar)] + approach + [:search(:murk)])
    for hour, square in ["C3", "C4", "C5", "C6", "C7", "B7"] {
      if hour > 0 { group.play_out([:end_turn]) }
      row = 2 - hour % 2
      group.play_out(drifts("B{row}", square, "F{row}"))
    }

    tab = game_tab(group, group.ann())
    expect pieces(tab)[1] == "Murk, at B7, can't hold the boat"
    expect not tab.has_text(css(".turn"), "could land")
  })
}

test "a smuggler can take a drift back, and can't end the turn until all three have moved" {
  with_server(() => {
    group = started()
    tab = game_tab(group, group.bo())
    take_turn(tab, ["Hide the boat in Wisp", "Drift Haar to A1", "Drift Murk to D2"])
    expect tab.is_disabled("End turn") and tab.has_text(css(".turn"), "Drift Wisp one square.")
    expect not tab.has_text(css(".turn"), "Slip into")
    tab.click("Take back")
    expect tab.has_text(css(".turn"), "Drift Murk and Wisp one square each.")
    expect pieces(tab)[1] == "Murk, at D1, could hold the boat"
  })
}

test "a watcher has no controls and no boat" {
  with_server(() => {
    group = started()
    group.play_out([:hide(:haar)])
    tab = game_tab(group, group.cy())
    expect tab.is_visible("The smugglers' turn") and tab.count(css(".target, .boat, .orders")) == 0
    expect not tab.is_visible("Give up") and not tab.is_visible("Call off")
  })
}

test "a drift is made once, whatever the network does" {
  with_server(() => {
    group = started()
    group.play_out([:hide(:haar)])
    tab = game_tab(group, group.bo())
    tab.set_network(each(:lost_request(1), :lost_reply(1), :repeat(5s)))
    tab.click("Drift Haar to B2")
    wait(45s)
    expect group.game_for(group.bo()).play.moves.size == 1
    expect tab.is_visible("Drift Murk to D2") and not tab.has_text(css("body"), "wasn't done")
  })
}

test "a search isn't made if a teammate moves the cutter while it's being confirmed" {
  with_server(() => {
    group = started(cys_side: :patrol)
    group.play_out([Order.hide(:haar)] + approach)
    tab = game_tab(group, group.cy())
    tab.click("Search Murk")
    group.play_out([:take_back, approach[approach.size - 1]])
    wait(2s)
    tab.click("Search")
    expect tab.has_text(css("body"), "The game had just changed")
    expect group.game_for(group.cy()).play.board().searches_left == 3
  })
}

test "an order that outruns the player's own last one is refused, without blaming anyone else" {
  with_server(() => {
    group = started(chart: :narrows)
    group.play_out([Order.hide(:haar)] + drifts("C2", "D2", "E2")[..3])
    tab = game_tab(group, group.bo())
    tab.set_network(:late_request(1s))
    tab.click("Slip into Murk")
    tab.set_network(:ok)
    tab.click("End turn")
    wait(10s)
    expect tab.name_of(css(".boat")) == "The boat, in Murk" and tab.is_visible("Your turn")
    expect tab.has_text(css("#notices"), "The game had just changed, so that wasn't done.")
  })
}

test "giving up and calling off each end the game, once they're confirmed" {
  with_server(() => {
    group = started()
    tab = game_tab(group, group.ann())
    (button, confirmation, result) = each(
      ("Give up", "Concede the game", "The smugglers win The patrol gave up."),
      ("Call off", "End the game", "Nobody wins The host called the game off."),
    )
    tab.click(button)
    tab.click(confirmation)
    expect tab.texts(css(".result [role=status]")) == [result]
  })
}

test "a hidden tab's title says when it's that player's turn" {
  with_server(() => {
    group = started()
    tab = game_tab(group, group.ann())
    tab.hide()
    expect tab.title() == "Friday"
    group.play_out([Order.hide(:haar)] + approach)
    expect becomes_true(15s, () => tab.title() == "Your turn · Friday")
  })
}

test "the patrol is warned before it searches a bank that's been ruled out" {
  with_server(() => {
    group = started()
    group.play_out([Order.hide(:haar)] + approach + [:search(:murk)] + drifts("B4", "C3", "F2"))
    tab = game_tab(group, group.ann())
    tab.click("Sail to D3")
    tab.click("Search Murk")
    expect tab.is_visible(
      "The boat can't be in there. This ends your turn, and uses one of your 2 searches."
    )
  })
}

test "a game waits through a week and a restart, and an open screen carries on with it" {
  with_server(() => {
    group = started()
    group.play_out([Order.hide(:murk)] + approach)
    wait(168h)
    tab = game_tab(group, group.ann())
    kill()
    start([])
    wait(10s)
    take_turn(tab, ["Search Murk", "Search"])
    expect tab.is_visible("The patrol wins")
  })
}
