import test_tabs { css }
import server/scenarios { becomes_true, wait }
import ./account { sign_in_by_form }
import ./friends { friends, started }
import ./main { with_server }
import ./playing { game_tab }
import ./orders
import ./games

with scenarios

test "a side's talk reaches teammates only, and the room's reaches everyone" with test_tabs {
  with_server(() => {
    group = started(cys_side: :smugglers)
    (bo, cy, ann) =
      (game_tab(group, group.bo), game_tab(group, group.cy), game_tab(group, group.ann))
    bo.click("Side chat")
    bo.type("Message to your side", "Hide in Wisp")
    bo.click("Send")
    bo.click("Room chat")
    bo.type("Message to the room", "We're in Haar, honest")
    bo.click("Send")

    expect becomes_true(2s, () => cy.count(css(".unread"), showing: "1 new") == 2)
    expect becomes_true(2s, () => ann.count(css(".unread")) == 1)
    cy.click(css("[role=tab]:nth-child(2)"))
    expect cy.texts(css(".message")) == ["Bo Hide in Wisp"]
    cy.click("Log")
    expect cy.count(css(".unread")) == 1

    ann.click("Back to the room")
    expect ann.texts(css(".message")) == ["Bo We're in Haar, honest"]
    expect not ann.received_text().contains("Hide in Wisp")
  })
}

test "words that were typed for a side don't move to the room's field" with test_tabs {
  with_server(() => {
    group = started()
    tab = game_tab(group, group.bo)
    tab.click("Side chat")
    tab.type("Message to your side", "We're in Wisp")
    tab.click("Room chat")
    expect tab.value("Message to the room") == ""
  })
}

test "a half-written message is still there after a look at the log" with test_tabs {
  with_server(() => {
    group = started()
    tab = game_tab(group, group.bo)
    tab.click("Side chat")
    tab.type("Message to your side", "Make for the")
    tab.click("Log")
    tab.click("Side chat")
    expect tab.value("Message to your side") == "Make for the"
  })
}

test "a half-written message follows a player into the game that the host starts" with test_tabs {
  with_server(() => {
    group = started()
    group.bo.send(Server.orders.give_up(group.room_id, 1))
    tab = group.cy.open_tab("/rooms/{group.room_id}")
    tab.type("Message to the room", "Wait for")
    _ = group.ann.send(Server.games.start(group.room_id))
    expect becomes_true(2s, () => tab.is_visible("Game 2 · Open Water"))
    wait(1s)
    tab.click("Room chat")
    expect tab.value("Message to the room") == "Wait for"
  })
}

test "each chat keeps its own unsent words wherever the player goes, until they're sent"
    with test_tabs {
  set_time_limit(2m)
  chats = [("Side chat", "Message to your side"), ("Room chat", "Message to the room")]
  detour: List<Str> = each(
    ["Log"],
    ["Back to the room", "Go to the game"],
    ["How to play", "Which Bank of Fog", css(".room-card")],
  )

  with_server(() => {
    group = started()
    tab = game_tab(group, group.bo)
    for (chat, field) in chats {
      tab.click(chat)
      tab.type(field, "Words for the {chat}")
    }

    for target in detour { tab.click(target) }
    for (chat, field) in chats {
      tab.click(chat)
      expect tab.value(field) == "Words for the {chat}"
      tab.click("Send")
      expect tab.texts(css(".message")) == ["Bo Words for the {chat}"]
    }

    for (chat, field) in chats {
      tab.click(chat)
      expect tab.value(field) == ""
    }
  })
}

test "a message that's slow to arrive clears its own field, and not the one that's showing"
    with test_tabs {
  with_server(() => {
    group = started()
    tab = game_tab(group, group.bo)
    tab.click("Side chat")
    tab.type("Message to your side", "We're in Wisp")
    tab.set_network(:late_request(3s))
    tab.click("Send")
    tab.click("Room chat")
    tab.type("Message to the room", "Good luck")
    wait(10s)
    expect tab.value("Message to the room") == "Good luck"
    tab.click("Side chat")
    expect tab.texts(css(".message")) == ["Bo We're in Wisp"]
    expect tab.value("Message to your side") == ""
  })
}

test "a reload leaves unsent words in the room's field, and the next to sign in never sees them"
    with test_tabs {
  with_server(() => {
    group = friends()
    tab = group.bo.open_tab("/rooms/{group.room_id}")
    tab.type("Message to the room", "Wait for")
    tab.reload()
    expect tab.value("Message to the room") == "Wait for"
    expect tab.count(css("#notices *")) == 0

    tab.click("Sign out")
    sign_in_by_form(tab, "Ann", "a-password")
    tab.click(css(".room-card"))
    expect tab.value("Message to the room") == "" and not tab.screen().contains("Wait for")
  })
}

test "a watcher has no side to talk to" with test_tabs {
  with_server(() => {
    group = started()
    expect game_tab(group, group.cy).texts(css("[role=tab]")) == ["Log", "Room chat"]
    expect group.cy.send(Server.chat.send(group.room_id, 1, "Psst")) fails e
      and e.message == "You're only watching this game."
  })
}

test "a chat keeps its last two hundred messages" {
  with_server(() => {
    group = friends()
    for number in 1..=202 {
      group.bo.send(Server.chat.send(group.room_id, none, "{number}"))
    }

    kept = group.ann.send(Server.chat.list(group.room_id, none))
    expect kept.size == 200 and kept[0].text == "3" and kept[199].text == "202"
  })
}
