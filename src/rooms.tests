import test_tabs { css, open_tab }
import server/scenarios
import ./helpers/accounts { join_by_form, joined }
import ./helpers/friends { started }
import ./main { with_server }

test "a newcomer opens a room, and only they see it listed" with scenarios, test_tabs {
  with_server(() => {
    tab = open_tab("/")
    join_by_form(tab, "Ann")
    tab.type("Room name", "Friday")
    tab.click("Open a room")
    expect tab.texts(css("h1")) == ["Friday"]
    tab.visit("/")
    expect tab.texts(css(".rooms .about")) == ["Friday Ann"]
    expect joined("Bo").send(Server.rooms.mine()).is_empty()
  })
}

test "nobody is in more than thirty rooms" with scenarios {
  with_server(() => {
    ann = joined("Ann")
    for number in 1..=30 { _ = ann.send(Server.rooms.open("Room {number}")) }
    expect ann.send(Server.rooms.open("One more")) fails e
      and e.message == "You're in 30 rooms already. Leave one first."
  })
}

test "the list of rooms says where it's someone's turn, and leads to that game"
    with scenarios, test_tabs {
  with_server(() => {
    group = started()
    _ = group.bo().send(Server.rooms.open("Another"))
    expect group.ann().open_tab("/").texts(css(".rooms .about"))
      == ["Friday Under way Ann, Bo, Cy Last action: Ann, now"]
    tab = group.bo().open_tab("/")
    expect tab.texts(css(".rooms .about"))
      == ["Friday Your turn Ann, Bo, Cy Last action: Ann, now", "Another Bo"]
    tab.click(css(".room-card", showing: "Friday"))
    expect tab.is_visible("Hide your boat")
  })
}

test "an address with no game or no screen says so, and leads to the rooms"
    with scenarios, test_tabs {
  with_server(() => {
    group = started()
    for (address, message) in [
      (Text("/rooms/{group.room_id}/games/9"), "There's no such game."),
      (Text("/nowhere"), "There's nothing at this address."),
    ] {
      tab = group.bo().open_tab(address)
      expect tab.texts(css("h1")) == [message]
      tab.click("Go to your rooms")
      expect tab.texts(css("h1")) == ["Your rooms"]
    }
  })
}
