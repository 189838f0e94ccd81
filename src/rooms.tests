import test_tabs { css, open_tab }
import server/scenarios { TestClient }
import ./account { join_by_form, joined }
import ./main { play }

test "a newcomer opens a room, and only they see it listed" with scenarios, test_tabs {
  play(() => {
    tab = open_tab("/")
    join_by_form(tab, "Ann")
    tab.type("Room name", "Friday")
    tab.click("Open a room")
    expect tab.texts(css("h1")) == ["Friday"]
    tab.visit("/")
    expect tab.texts(css(".rooms li")) == ["Friday Ann"]
    expect joined("Bo").send(Server.rooms.mine()).is_empty()
  })
}

test "nobody is in more than thirty rooms" with scenarios {
  play(() => {
    ann = joined("Ann")
    for number in 1..=30 { _ = ann.send(Server.rooms.open("Room {number}")) }
    expect ann.send(Server.rooms.open("One more")) fails e
      and e.message == "You're in 30 rooms already. Leave one first."
  })
}

// Ann hosts a room, which Bo and Cy have joined.
pub type Friends { pub ann: TestClient, pub bo: TestClient, pub cy: TestClient, pub room_id: Text }

pub fn friends() -> Friends {
  ann = joined("Ann")
  room_id = ann.send(Server.rooms.open("Friday"))
  group = Friends { ann, bo: joined("Bo"), cy: joined("Cy"), room_id }
  for guest in [copy group.bo, copy group.cy] {
    _ = guest.send(Server.invitations.accept(group.room().code))
  }

  group
}

pub fn Friends.room(self) -> RoomView { @ann.send(Server.rooms.show(@room_id)) }

pub fn Friends.id_of(self, name: Str) -> Text {
  copy (@room().players.first_where(player => player.name == name) else panic("not in the room")).id
}
