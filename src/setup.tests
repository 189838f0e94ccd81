import test_tabs { css }
import server/scenarios { becomes_true }
import ./helpers/friends { friends }
import ./helpers/pages { teams }
import ./main { with_server }

with scenarios

test "the host divides the sides and picks the chart, and everyone sees it" with test_tabs {
  with_server(() => {
    group = friends()
    address = "/rooms/{group.room_id}"
    (host, guest) = (group.ann().open_tab(address), group.bo().open_tab(address))
    host.click("Move Cy to the smugglers")
    host.click("Move Bo to the smugglers")
    host.click("Move Bo to the patrol")
    host.click("The Skerries")
    expect becomes_true(2s, () => guest.attribute("The Skerries", "aria-pressed") == "true")
    expect teams(guest) == ["Cy", "Bo", "Ann"]

    host.click("Have Cy watch")
    expect teams(host) == ["", "Bo", "Ann Cy"]
  })
}

test "anyone moves in a new room, until the host has the sides vote" with test_tabs {
  with_server(() => {
    group = friends()
    address = "/rooms/{group.room_id}"
    (host, guest) = (group.ann().open_tab(address), group.bo().open_tab(address))
    chosen = css(".mode[aria-pressed=true] strong")
    expect guest.texts(chosen) == ["Anyone moves"]
    host.click("Sides vote")
    expect becomes_true(2s, () => guest.texts(chosen) == ["Sides vote"])
  })
}

test "a shuffle gives everyone a side, and the odd player to the smugglers" {
  with_server(() => {
    group = friends()
    group.ann().send(Server.setup.shuffle_sides(group.room_id))
    players = group.room().players
    expect players.count(it => it.side == :smugglers) == 2
    expect players.count(it => it.side == :patrol) == 1
  })
}

test "a guest isn't offered the host's choices, and is refused them" with test_tabs {
  with_server(() => {
    group = friends()
    id = group.room_id
    tab = group.bo().open_tab("/rooms/{id}")
    expect not tab.is_visible("Shuffle") and not tab.is_visible("Move Bo to the patrol")
    expect tab.is_disabled("The Narrows") and tab.is_disabled("Sides vote")

    for call in [
      Server.setup.set_side(id, group.id_of("Bo"), :smugglers),
      Server.setup.shuffle_sides(id),
      Server.setup.set_chart(id, :narrows),
      Server.setup.set_mode(id, :sides_vote),
    ] {
      expect group.bo().send(call) fails e and e.message == "Only the host can do that."
    }
  })
}
