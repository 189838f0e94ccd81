import test_tabs { css }
import server/scenarios
import ./games
import ./helpers/friends { started }
import ./main { with_server }
import ./orders

with scenarios

test "the standings count each player's wins by side, and skip games with no winner"
    with test_tabs {
  with_server(() => {
    group = started()
    (id, ann, bo) = (group.room_id, group.ann(), group.bo())
    tab = group.cy().open_tab("/rooms/{id}")
    expect not tab.is_visible("Standings")

    // Bo wins by smuggling, and then on patrol. Cy joins him for a loss, and for one called off.
    ann.send(Server.orders.give_up(id, 1))
    ann.send(Server.orders.give_up(id, ann.send(Server.games.rematch(id, 1))))
    group.set_side("Cy", :smugglers)
    bo.send(Server.orders.give_up(id, ann.send(Server.games.rematch(id, 2))))
    ann.send(Server.orders.call_off(id, ann.send(Server.games.rematch(id, 3))))
    _ = ann.send(Server.games.rematch(id, 4))

    tab.visit("/rooms/{id}")
    expect tab.texts(css("tbody tr")) == ["Bo 2 1 1 3", "Ann 1 0 1 3", "Cy 0 0 0 1"]
    expect tab.texts(css(".verdict"))
      == ["Nobody wins.", "The patrol wins.", "The patrol wins.", "The smugglers win."]
    expect tab.texts(css(".past-games li"))[0].contains("The host called the game off.")
    expect tab.texts(css(".past-games small"))[1].starts_with("Bo and Cy smuggling, Ann on patrol")
    tab.click("Replay game 2")
    expect tab.texts(css(".crew")) == ["Smugglers Ann", "Patrol Bo"]
  })
}

test "the latest twenty games are listed, and the standings count them all" with test_tabs {
  with_server(() => {
    var group = started()
    for _ in 0..21 {
      group.bo().send(Server.orders.give_up(group.room_id, group.number))
      group.rematch()
    }

    tab = group.cy().open_tab("/rooms/{group.room_id}")
    expect tab.texts(css(".past-games a")) == List.filled_by(20, row => "Replay game {21 - row}")
    expect tab.texts(css("tbody tr")) == ["Ann 21 10 11 21", "Bo 0 0 0 21", "Cy 0 0 0 0"]
  })
}
