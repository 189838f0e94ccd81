// What becomes of the words in a chat's field, until they've been sent.
import random
import test_server
import test_tabs { BrowserTab, TabStorageArea, css }
import server/scenarios { becomes_true, wait }
import ../chat
import ../games
import ../helpers/accounts { sign_in_by_form }
import ../helpers/friends { friends, started }
import ../helpers/pages { Audience, game_tab, open_chat }
import ../invitations
import ../main { with_server }
import ../orders
import ../rooms

with scenarios, test_tabs

test "words that were typed for a side don't move to the room's field" {
  with_server(() => {
    group = started()
    tab = game_tab(group, group.bo())
    tab.click("Side chat")
    tab.type("Message to your side", "We're in Wisp")
    tab.click("Room chat")
    expect tab.value("Message to the room") == ""
  })
}

test "a half-written message is still there after a look at the log" {
  with_server(() => {
    group = started()
    tab = game_tab(group, group.bo())
    tab.click("Side chat")
    tab.type("Message to your side", "Make for the")
    tab.click("Log")
    tab.click("Side chat")
    expect tab.value("Message to your side") == "Make for the"
  })
}

test "a half-written message follows a player into the game that the host starts" {
  with_server(() => {
    group = started()
    group.bo().send(Server.orders.give_up(group.room_id, 1))
    tab = group.cy().open_tab("/rooms/{group.room_id}")
    tab.type("Message to the room", "Wait for")
    _ = group.ann().send(Server.games.start(group.room_id))
    expect becomes_true(2s, () => tab.is_visible("Game 2 · Open Water"))
    wait(1s)
    tab.click("Room chat")
    expect tab.value("Message to the room") == "Wait for"
  })
}

test "each chat keeps its own unsent words wherever the player goes, until they're sent" {
  set_time_limit(2m)
  detour: List<Str> = each(
    ["Log"],
    ["Back to the room", "Go to the game"],
    ["How to play", "Which Bank of Fog", css(".room-card")],
  )

  with_server(() => {
    group = started()
    tab = game_tab(group, group.bo())
    for chat in Audience.all {
      tab.click(chat.title)
      tab.type(chat.field, "Words for the {chat.title}")
    }

    for target in detour { tab.click(target) }
    for chat in Audience.all {
      tab.click(chat.title)
      expect tab.value(chat.field) == "Words for the {chat.title}"
      tab.click("Send")
      expect tab.texts(css(".message")) == ["Bo Words for the {chat.title}"]
    }

    for chat in Audience.all {
      tab.click(chat.title)
      expect tab.value(chat.field) == ""
    }
  })
}

test "a message that's slow to arrive clears its own field, and not the one that's showing" {
  with_server(() => {
    group = started()
    tab = game_tab(group, group.bo())
    tab.click("Side chat")
    tab.type("Message to your side", "We're in Wisp")
    tab.set_network(:late_request(3s))
    tab.click("Send")
    tab.click("Room chat")
    tab.type("Message to the room", "Good luck")
    wait(10s)
    expect tab.value("Message to the room") == "Good luck"
    tab.click("Side chat")
    expect tab.texts(css(".message")) == ["Bo We're in Wisp"]
    expect tab.value("Message to your side") == ""
  })
}

test "a slow reply clears the words that were sent, and leaves any that were typed since" {
  set_time_limit(2m)
  typed_since = each("Make for the west cove", "one", "")
  with_server(() => {
    group = started()
    tab = game_tab(group, group.bo())
    tab.click("Side chat")
    tab.type("Message to your side", "one")
    tab.set_network(:late_reply(5s))
    for target in ["Send", "Log", "Side chat"] { tab.click(target) }
    if not typed_since.is_empty() { tab.type("Message to your side", typed_since) }
    wait(10s)
    expect tab.texts(css(".message")) == ["Bo one"]
    expect tab.value("Message to your side") == typed_since
    tab.reload()
    open_chat(tab, :side)
    expect tab.value("Message to your side") == typed_since and tab.count(css("#notices *")) == 0
  })
}

test "a message that's typed straight after Enter takes the last one's place" {
  with_server(() => {
    group = started()
    tab = game_tab(group, group.bo())
    tab.click("Side chat")
    tab.type("Message to your side", "one")
    tab.set_network(:late_reply(5s))
    for key in ["enter", "t", "w", "o"] { tab.press(key) }
    for target in ["Log", "Side chat"] { tab.click(target) }
    wait(10s)
    expect tab.texts(css(".message")) == ["Bo one"] and tab.value("Message to your side") == "two"
  })
}

test "a double press sends a message once, and doesn't complain of the empty field" {
  with_server(() => {
    group = started()
    tab = game_tab(group, group.bo())
    tab.click("Side chat")
    tab.type("Message to your side", "one")
    if each(true, false) {
      tab.double_click("Send")
    } else {
      for _ in 0..2 { tab.press("enter") }
    }

    expect tab.texts(css(".message")) == ["Bo one"] and tab.count(css(".field-error")) == 0
  })
}

test "an empty field is refused until it's typed in, and the same words can be sent twice" {
  with_server(() => {
    group = started()
    tab = game_tab(group, group.bo())
    for target in ["Side chat", "Send"] { tab.click(target) }
    expect tab.texts(css(".field-error")) == ["Write a message of up to 300 characters."]
    tab.type("Message to your side", "g")
    expect tab.count(css(".field-error")) == 0
    tab.type("Message to your side", "")
    tab.press_in("Message to your side", "enter")
    expect tab.count(css(".field-error, .message")) == 0

    for _ in 0..2 {
      tab.type("Message to your side", "go")
      tab.click("Send")
      wait(1s)
    }

    expect tab.texts(css(".message")) == ["Bo go", "Bo go"]
    expect tab.value("Message to your side") == ""
  })
}

test "words that are refused, or that never get through, stay to be sent again" {
  set_time_limit(2m)
  with_server(() => {
    group = started()
    tab = game_tab(group, group.bo())
    tab.click("Side chat")
    for words in [Text("  "), "x".repeat(301)] {
      tab.type("Message to your side", words)
      tab.click("Send")
      expect tab.is_visible("Write a message of up to 300 characters.")
      expect tab.value("Message to your side") == words
    }

    longest = "x".repeat(300)
    tab.type("Message to your side", longest)
    expect tab.count(css(".field-error")) == 0
    tab.set_network(:offline)
    tab.click("Send")
    wait(1m)
    tab.set_network(:ok)
    wait(30s)
    expect tab.count(css(".message")) == 0 and tab.value("Message to your side") == longest
    expect tab.count(css("#notices *")) > 0
    tab.click("Send")
    expect tab.texts(css(".message")) == ["Bo {longest}"]
      and tab.value("Message to your side") == ""
  })
}

test "a message that's unanswered at a reload is back in its field, with a notice" {
  with_server(() => {
    group = friends()
    tab = group.bo().open_tab("/rooms/{group.room_id}")
    tab.type("Message to the room", "Wait for")
    tab.set_network(:lost_request(1))
    tab.click("Send")
    tab.reload()
    expect tab.value("Message to the room") == "Wait for" and tab.has_text(css("#notices"), "saved")
  })
}

test "words that were typed in the room and sent from the game leave no notice" {
  with_server(() => {
    group = started()
    tab = group.bo().open_tab("/rooms/{group.room_id}")
    tab.type("Message to the room", "Wait for")
    for target in ["Go to the game", "Room chat", "Send"] { tab.click(target) }
    if each(true, false) { tab.click("Back to the room") } else { tab.back() }
    wait(2s)
    expect tab.texts(css(".message")) == ["Bo Wait for"] and tab.value("Message to the room") == ""
    expect tab.texts(css("#notices *")) == []
  })
}

test "a reload leaves unsent words in the room's field, and the next to sign in never sees them" {
  with_server(() => {
    group = friends()
    tab = group.bo().open_tab("/rooms/{group.room_id}")
    tab.type("Message to the room", "Wait for")
    tab.reload()
    expect tab.value("Message to the room") == "Wait for"
    expect tab.count(css("#notices *")) == 0

    tab.click("Sign out")
    sign_in_by_form(tab, "Ann", "a-password")
    tab.click(css(".room-card"))
    expect tab.value("Message to the room") == "" and not tab.screen().contains("Wait for")
  })
}

type Interruption = nothing | toast | dialog | news | detour | reload

test "whatever comes between the typing and a reload, the words are back until they're sent" {
  set_time_limit(2m)
  interruption = Interruption.all[each(0..Interruption.all.size)]
  with_server(() => {
    group = friends()
    tab = group.bo().open_tab("/rooms/{group.room_id}")
    tab.type("Message to the room", "Wait for")
    match interruption {
      :nothing => {}
      :toast => tab.click("Copy link")
      :dialog => for target in ["Leave room", "Cancel"] { tab.click(target) }
      :news => {
        group.ann().send(Server.chat.send(group.room_id, none, "Ready?"))
        group.ann().send(Server.invitations.change_code(group.room_id))
      }
      :detour => for target in ["Which Bank of Fog", css(".room-card")] { tab.click(target) }
      :reload => tab.reload()
    }

    wait(2s)
    tab.reload()
    expect tab.value("Message to the room") == "Wait for" and tab.count(css("#notices *")) == 0
    tab.click("Send")
    expect tab.texts(css(".message")).last() == "Bo Wait for"
    tab.reload()
    expect tab.value("Message to the room") == "" and tab.count(css("#notices *")) == 0
  })
}

test "after a reload in a game, each chat has its own unsent words and no other's" {
  set_time_limit(2m)
  with_server(() => {
    var group = started()
    tab = game_tab(group, group.bo())
    for chat in Audience.all {
      tab.click(chat.title)
      tab.type(chat.field, "Words for the {chat.title}")
    }

    tab.reload()
    expect tab.count(css("#notices *")) == 0
    for chat in Audience.all {
      tab.click(chat.title)
      expect tab.value(chat.field) == "Words for the {chat.title}"
    }

    // Bo is on the other side in the next game.
    group.ann().send(Server.orders.call_off(group.room_id, 1))
    group.rematch()
    tab.visit(group.game_address())
    tab.click("Side chat")
    expect tab.value("Message to your side") == ""

    tab.visit("/rooms/{group.bo().send(Server.rooms.open("Another"))}")
    expect tab.value("Message to the room") == ""
  })
}

test "a browser that can't store unsent words still keeps them until a reload" {
  with_server(() => {
    group = started()
    tab = group.bo().open_tab("/rooms/{group.room_id}")
    tab.set_storage_full(true)
    tab.type("Message to the room", "Wait for")
    for target in ["Go to the game", "Room chat"] { tab.click(target) }
    expect tab.value("Message to the room") == "Wait for" and tab.count(css("#notices *")) == 0
  })
}

type Parting = signs_out | signs_out_in_another_tab | session_ends | session_ends_and_reloads

test "however a player leaves a browser, the next one isn't shown their unsent words" {
  set_time_limit(2m)
  parting = Parting.all[each(0..Parting.all.size)]
  with_server(() => {
    group = friends()
    address = "/rooms/{group.room_id}"
    tab = group.bo().open_tab(address)
    tab.type("Message to the room", "Wait for")
    if each(false, true) { tab.reload() }
    match parting {
      :signs_out => tab.click("Sign out")
      :signs_out_in_another_tab => group.bo().open_tab("/").click("Sign out")
      :session_ends | :session_ends_and_reloads => _ = group.bo().post("/_calls/sign_out", "")
    }

    if parting is :session_ends_and_reloads { tab.reload() }
    expect becomes_true(1m, () => tab.is_visible("Come aboard"))
    expect not tab.screen().contains("Wait for")

    sign_in_by_form(tab, "Ann", "a-password")
    expect not tab.screen().contains("Wait for")
    tab.visit(address)
    expect tab.value("Message to the room") == "" and not tab.screen().contains("Wait for")

    // Nor are they in any storage that her page can read.
    for area in TabStorageArea.all {
      expect tab.stored_keys(area).all(key => tab.stored(area, key)?.contains("Wait for") == false)
    }
  })
}

// ## A model
// Whatever a player does, each chat's field holds what a plain model says, and each message is sent
// once.

// `is_on_its_way` says that the words in the field have been sent, and haven't been touched since.
data Chat { words: Text = "", is_on_its_way: Bool = false, messages: List<Text> = [] }

type Player {
  tab: BrowserTab,
  chats: List<Chat> = [Chat {}, Chat {}],
  showing: Audience = :side,
  is_in_game: Bool = true,
  can_go_back: Bool = false,
}

fn Player.show(edit self, audience: Audience) {
  @showing = if @is_in_game { audience } else { :room }
  if @is_in_game { open_chat(@tab, audience) }
}

fn Player.write(edit self, words: Str) {
  @tab.type(@showing.field, words)
  edit chat = @chats[Int(@showing)]
  chat = Chat { ..chat, words, is_on_its_way: false }
}

// No reply comes until `hear_replies`.
fn Player.send(edit self, by_key: Bool) {
  edit chat = @chats[Int(@showing)]
  if chat.words.is_empty() { return }
  @tab.set_network(:lost_reply(test_server.every_time), optional: true)
  if by_key { @tab.press_in(@showing.field, "enter") } else { @tab.click("Send") }
  if not chat.is_on_its_way { chat.messages.push("Bo {chat.words}") }
  chat.is_on_its_way = true
}

fn Player.hear_replies(edit self) {
  @tab.set_network(:ok)
  wait(10s)
  for edit chat in @chats {
    if chat.is_on_its_way { chat = Chat { messages: chat.messages } }
  }

  expect @tab.texts(css(".message")) == @chats[Int(@showing)].messages
  expect @tab.texts(css("#notices *")) == []
}

fn Player.change_screen(edit self, by_link: Bool) {
  if @can_go_back and not by_link {
    @tab.back()
  } else {
    @tab.click(if @is_in_game { "Back to the room" } else { "Go to the game" })
  }

  @can_go_back = by_link or not @can_go_back
  @is_in_game = not @is_in_game
  @show(:room)
}

// The room's page needs Chromium, so this draws a few long sessions.
type Seed = u8 where it < 8

test "words stay in their field until they're sent or changed, and there's never a notice" (
  seed: Seed,
) {
  set_time_limit(3m)
  var rng = random.new(seed)
  with_server(() => {
    group = started()
    var bo = Player { tab: game_tab(group, group.bo()) }
    bo.show(:side)
    for _ in 0..12 {
      for _ in 0..rng.below(7) {
        match rng.below(6) {
          0 | 1 => bo.write(rng.choice(["one", "two", "one more"]) else never)
          2 | 3 => bo.send(by_key: rng.below(2) == 0)
          4 => bo.show(Audience.all[rng.below(2)])
          else => {
            if bo.is_in_game { bo.tab.click("Log") }
            bo.show(bo.showing)
          }
        }

        wait(600ms)
        expect bo.tab.value(bo.showing.field) == bo.chats[Int(bo.showing)].words
      }

      bo.hear_replies()
      match rng.below(4) {
        0 => {
          bo.tab.reload()
          bo.show(bo.showing)
        }
        1 | 2 => bo.change_screen(by_link: rng.below(2) == 0)
        else => {}
      }

      bo.hear_replies()
      expect bo.tab.value(bo.showing.field) == bo.chats[Int(bo.showing)].words
    }
  })
}
