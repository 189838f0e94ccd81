import test_tabs { css, open_tab }
import server/scenarios
import ./helpers/accounts { join_by_form, joined }
import ./helpers/friends { started }
import ./main { with_server }
import ./chat
import ./setup
import ./orders
import ./games

test "a newcomer opens a room, and only they see it listed" with scenarios, test_tabs {
  with_server(() => {
    tab = open_tab("/")
    join_by_form(tab, "Ann")
    tab.type("Room name", "Friday")
    tab.click("Open a room")
    expect tab.texts(css("h1")) == ["Friday"]
    tab.visit("/")
    expect tab.texts(css(".rooms .about")) == ["Friday Ann"]
    expect joined("Bo").send(Server.rooms.mine()).is_empty()
  })
}

test "nobody is in more than thirty rooms" with scenarios {
  with_server(() => {
    ann = joined("Ann")
    for number in 1..=30 { _ = ann.send(Server.rooms.open("Room {number}")) }
    expect ann.send(Server.rooms.open("One more")) fails e
      and e.message == "You're in 30 rooms already. Leave one first."
  })
}

test "the list of rooms says where it's someone's turn, and leads to that game"
    with scenarios, test_tabs {
  with_server(() => {
    group = started()
    _ = group.bo().send(Server.rooms.open("Another"))
    expect group.ann().open_tab("/").texts(css(".rooms .about"))
      == ["Friday Under way Ann, Bo, Cy Last action: Ann, now"]
    tab = group.bo().open_tab("/")
    expect tab.texts(css(".rooms .about"))
      == ["Friday Your turn Ann, Bo, Cy Last action: Ann, now", "Another Bo"]
    tab.click(css(".room-card", showing: "Friday"))
    expect tab.is_visible("Hide your boat")
  })
}

test "an address with no game or no screen says so, and leads to the rooms"
    with scenarios, test_tabs {
  with_server(() => {
    group = started()
    for (address, message) in [
      (Text("/rooms/{group.room_id}/games/9"), "There's no such game."),
      (Text("/nowhere"), "There's nothing at this address."),
    ] {
      tab = group.bo().open_tab(address)
      expect tab.texts(css("h1")) == [message]
      tab.click("Go to your rooms")
      expect tab.texts(css("h1")) == ["Your rooms"]
    }
  })
}

test "the longest names fit on every screen of a phone" with scenarios, test_tabs {
  set_time_limit(2m)
  with_server(() => {
    (host, guest) = (joined("W".repeat(20)), joined("M".repeat(20)))
    id = host.send(Server.rooms.open("W".repeat(40)))
    code = host.send(Server.rooms.show(id)).code
    _ = guest.send(Server.invitations.accept(code))
    guest.send(Server.chat.send(id, none, "W".repeat(300)))
    host.send(Server.setup.shuffle_sides(id))
    host.send(Server.orders.give_up(id, host.send(Server.games.start(id))))
    _ = host.send(Server.games.start(id))

    tab = host.open_tab("/")
    tab.resize(360, 740)
    room = "/rooms/{id}"
    for address in ["/", "/account", "/join/{code}", "{room}/games/1", "{room}/games/2", room] {
      tab.visit(address)
      expect not tab.overflows_horizontally(css("html"))
    }

    // A dialog has a scroll bar of its own.
    tab.click("Leave room")
    expect not tab.overflows_horizontally(css("dialog"))
  })
}
