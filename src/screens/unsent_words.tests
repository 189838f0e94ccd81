// Whatever a player does, each chat's field holds what a plain model says, and each message is sent
// once.
import random
import test_server
import test_tabs { BrowserTab, css }
import server/scenarios { wait }
import ../helpers/friends { started }
import ../main { with_server }
import ../helpers/pages { Audience, game_tab, open_chat }

with scenarios, test_tabs

// `is_on_its_way` says that the words in the field have been sent, and haven't been touched since.
data Chat { words: Text = "", is_on_its_way: Bool = false, messages: List<Text> = [] }

type Player {
  tab: BrowserTab,
  chats: List<Chat> = [Chat {}, Chat {}],
  showing: Audience = :side,
  is_in_game: Bool = true,
  can_go_back: Bool = false,
}

fn Player.show(edit self, audience: Audience) {
  @showing = if @is_in_game { audience } else { :room }
  if @is_in_game { open_chat(@tab, audience) }
}

fn Player.write(edit self, words: Str) {
  @tab.type(@showing.field, words)
  edit chat = @chats[Int(@showing)]
  chat = Chat { ..chat, words, is_on_its_way: false }
}

// No reply comes until `hear_replies`.
fn Player.send(edit self, by_key: Bool) {
  edit chat = @chats[Int(@showing)]
  if chat.words.is_empty() { return }
  @tab.set_network(:lost_reply(test_server.every_time), optional: true)
  if by_key { @tab.press_in(@showing.field, "enter") } else { @tab.click("Send") }
  if not chat.is_on_its_way { chat.messages.push("Bo {chat.words}") }
  chat.is_on_its_way = true
}

fn Player.hear_replies(edit self) {
  @tab.set_network(:ok)
  wait(10s)
  for edit chat in @chats {
    if chat.is_on_its_way { chat = Chat { messages: chat.messages } }
  }

  expect @tab.texts(css(".message")) == @chats[Int(@showing)].messages
  expect @tab.texts(css("#notices *")) == []
}

fn Player.change_screen(edit self, by_link: Bool) {
  if @can_go_back and not by_link {
    @tab.back()
  } else {
    @tab.click(if @is_in_game { "Back to the room" } else { "Go to the game" })
  }

  @can_go_back = by_link or not @can_go_back
  @is_in_game = not @is_in_game
  @show(:room)
}

// The room's page needs Chromium, so this draws a few long sessions.
type Seed = u8 where it < 8

test "words stay in their field until they're sent or changed, and there's never a notice" (
  seed: Seed,
) {
  set_time_limit(3m)
  var rng = random.new(seed)
  with_server(() => {
    group = started()
    var bo = Player { tab: game_tab(group, group.bo()) }
    bo.show(:side)
    for _ in 0..12 {
      for _ in 0..rng.below(7) {
        match rng.below(6) {
          0 | 1 => bo.write(rng.choice(["one", "two", "one more"]) else never)
          2 | 3 => bo.send(by_key: rng.below(2) == 0)
          4 => bo.show(Audience.all[rng.below(2)])
          else => {
            if bo.is_in_game { bo.tab.click("Log") }
            bo.show(bo.showing)
          }
        }

        wait(600ms)
        expect bo.tab.value(bo.showing.field) == bo.chats[Int(bo.showing)].words
      }

      bo.hear_replies()
      match rng.below(4) {
        0 => {
          bo.tab.reload()
          bo.show(bo.showing)
        }
        1 | 2 => bo.change_screen(by_link: rng.below(2) == 0)
        else => {}
      }

      bo.hear_replies()
      expect bo.tab.value(bo.showing.field) == bo.chats[Int(bo.showing)].words
    }
  })
}
