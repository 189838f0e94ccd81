// The log and the chats that go beside a game.
import widgets/tabs
import ../../share/known { Known }
import ../../src/chat { ShownMessage }
import ../../src/games { GameView }
import ./chat_box { ChatBox }
import ./ships_log { ShipsLog }
import ./unsent_words { Channel }

table Tab | title: Str {
  log     | "Log"
  side    | "Side chat"
  room    | "Room chat"
}

pub view GameTabs(
  game: GameView,
  known: Known,
  side_talk: List<ShownMessage>,
  room_talk: List<ShownMessage>,
) {
  var selected = Tab.log

  // The last message that has been seen. The room's older talk was there in the lobby.
  var side_seen = 0
  var room_seen = last_number(room_talk)

  fn select(tab: Tab) {
    if @selected is :side { @side_seen = last_number(side_talk) }
    if @selected is :room { @room_seen = last_number(room_talk) }
    @selected = tab
  }

  <div class="game-tabs">
    <tabs.Tabs
      id="beside"
      aria-label="Log and chat"
      items={Tab.all.filter(tab => tab is not :side or game.my_side is not none)}
      selected={@selected}
      on.select={select(value)}
    >
      view label(tab) {
        {tab.title}
        if tab != @selected {
          match tab {
            :log => {}
            :side => <Unread messages={side_talk} seen={@side_seen}/>
            :room => <Unread messages={room_talk} seen={@room_seen}/>
          }
        }
      }
    </tabs.Tabs>
    <tabs.Panel id="beside" class="tab-panel">
      match @selected {
        :log => <ShipsLog known={known}/>
        :side => <ChatBox
          channel={Channel { room_id: game.room_id, game: game.number }}
          messages={side_talk}
        />
        :room => <ChatBox channel={Channel { room_id: game.room_id }} messages={room_talk}/>
      }
    </tabs.Panel>
  </div>
}

view Unread(messages: List<ShownMessage>, seen: Int) {
  count = messages.count(message => message.number > seen and not message.is_mine)

  if count > 0 { <span class="badge primary unread">"{count} new"</span> }
}

fn last_number(messages: [ShownMessage]) -> Int { messages.last()?.number else 0 }
