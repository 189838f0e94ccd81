import test_tabs { css }
import server/scenarios { becomes_true }
import ./helpers/friends { friends, started }
import ./helpers/pages { game_tab, open_chat }
import ./main { with_server }

with scenarios

test "a side's talk reaches teammates only, and the room's reaches everyone" with test_tabs {
  with_server(() => {
    group = started(cys_side: :smugglers)
    (bo, cy, ann) =
      (game_tab(group, group.bo()), game_tab(group, group.cy()), game_tab(group, group.ann()))
    bo.click("Side chat")
    bo.type("Message to your side", "Hide in Wisp")
    bo.click("Send")
    bo.click("Room chat")
    bo.type("Message to the room", "We're in Haar, honest")
    bo.click("Send")

    expect becomes_true(2s, () => cy.count(css(".unread"), showing: "1 new") == 2)
    expect becomes_true(2s, () => ann.count(css(".unread")) == 1)
    open_chat(cy, :side)
    expect cy.texts(css(".message")) == ["Bo Hide in Wisp"]
    cy.click("Log")
    expect cy.count(css(".unread")) == 1

    ann.click("Back to the room")
    expect ann.texts(css(".message")) == ["Bo We're in Haar, honest"]
    expect not ann.received_text().contains("Hide in Wisp")
  })
}

test "a watcher has no side to talk to" with test_tabs {
  with_server(() => {
    group = started()
    expect game_tab(group, group.cy()).texts(css("[role=tab]")) == ["Log", "Room chat"]
    expect group.cy().send(Server.chat.send(group.room_id, 1, "Psst")) fails e
      and e.message == "You're only watching this game."
  })
}

test "a chat keeps its last two hundred messages" {
  with_server(() => {
    group = friends()
    for number in 1..=202 {
      group.bo().send(Server.chat.send(group.room_id, none, "{number}"))
    }

    kept = group.ann().send(Server.chat.list(group.room_id, none))
    expect kept.size == 200 and kept[0].text == "3" and kept[199].text == "202"
  })
}
