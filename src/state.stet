// What the server saves. rules/ has the rules that every change has to follow, by subject, and
// access.stet says who may see and do what.
part lookups
part rules/rooms, rules/chat, rules/games, rules/votes, rules/play, rules/last_actions

import server/members
import server/private_rows { Private }
import server/saved_state
import server/store
import ../share/board { Side }
import ../share/mode { Mode }
import ../share/plans
import ../share/play { Ending, Order, Play }
import ../share/referee { Truth }
import ../share/sea { Chart }
import ../share/secret { Secret }
import ./huddle { Huddle, Plan, keeps_others_votes }

// A form shows the message that follows each `where`.
pub type UserName = Text
  where not it.is_blank() and it.char_count() <= 20, "Enter a name of up to 20 characters."

pub type RoomName = Text
  where not it.is_blank() and it.char_count() <= 40, "Name the room, in up to 40 characters."

pub type MessageText = Text
  where not it.is_blank() and it.char_count() <= 300, "Write a message of up to 300 characters."

pub const max_players = 12

// `side` is for the next game, and is none for someone who will only watch.
pub data Seat { player_id: Text, side: Side? = none }

// A group of friends, who play one game after another. The seats are in the order of joining.
pub data Room {
  name: RoomName,
  code: Text,
  host_id: Text,
  seats: List<Seat>,
  chart: Chart = :open_water,
  mode: Mode = :anyone_moves,
}

pub fn Room.has_player(self, id: Str) -> Bool { @seats.any(seat => seat.player_id == id) }

pub fn Room.players_on(self, side: Side) -> List<Text> {
  @seats.filter(seat => seat.side == side).map(seat => seat.player_id)
}

pub data RoomIndexes { code: store.Index<Text>, player: store.Index<Text> }

pub RoomIndexes is store.Indexes<Text, Room> {
  fn add_keys(edit self, _id: Text, room: Room) {
    claim every code: Text {
      @code.has(code) == ((old @code).has(code) or code == room.code)
    }

    @code.add_unique(room.code)
    for seat in room.seats { @player.add(seat.player_id) }
  }
}

// All of a game that's public. `revision` goes up whenever `play` changes.
pub data Game {
  smugglers: List<Text>,
  patrol: List<Text>,
  started: Moment,
  play: Play,
  revision: Int = 0,
  mode: Mode = :anyone_moves,
} where smugglers.all(id => not patrol.has(id))

pub fn Game.side_of(self, player_id: Str) -> Side? {
  claim (result == :smugglers) == @smugglers.has(player_id)
  claim (result == :patrol) == @patrol.has(player_id)

  if @smugglers.has(player_id) {
    :smugglers
  } else if @patrol.has(player_id) {
    :patrol
  } else {
    none
  }
}

pub fn Game.is_turn_of(self, player_id: Str) -> Bool {
  not @play.is_over() and @side_of(player_id) == @play.board().turn
}

pub fn Game.players_on(self, side: Side) -> [Text] {
  if side is :smugglers { @smugglers } else { @patrol }
}

pub fn Game.votes(self, side: Side) -> Bool { @mode is :sides_vote and @players_on(side).size >= 2 }

pub fn Game.is_turn_voted_on(self) -> Bool { not @play.is_over() and @votes(@play.board().turn) }

// The room's id, and the game's number in that room.
pub type GameKey = (Text, Int)

// A game's key, and the name of one of its sides.
pub type HuddleKey = (Text, Int, Text)

pub fn huddle_key(key: GameKey, side: Side) -> HuddleKey { (key.0, key.1, side.name) }

pub data HuddleIndexes { deadline: store.Due }

pub HuddleIndexes is store.Indexes<HuddleKey, Private<Huddle>> {
  fn add_keys(edit self, _key: HuddleKey, stored: Private<Huddle>) {
    @deadline.add(stored.read_for_index(@deadline).deadline)
  }
}

// To those outside a side, a plan that's played is the action of that side as a whole.
pub type Actor = player(id: Text) | side(Side)

pub data Action { actor: Actor, at: Moment }

// A game's key, and the name of an audience: one of its sides, or its watchers. Some actions are a
// side's secret, so each audience has a last action of its own.
pub type ActionKey = (Text, Int, Text)

pub fn action_key(key: GameKey, audience: Side?) -> ActionKey {
  (key.0, key.1, audience?.name else "watchers")
}

pub data Message { author_id: Text, text: MessageText }

pub type State {
  pub names: store.Table<Text, UserName> = store.Table(),                           // by user id
  pub rooms: store.Table<Text, Room, store.InMemory, RoomIndexes> = store.Table(),  // by id
  pub games: store.Table<GameKey, Game> = store.Table(),
  pub secrets: store.Table<GameKey, Private<Secret>> = store.Table(),
  pub huddles: store.Table<HuddleKey, Private<Huddle>, store.InMemory, HuddleIndexes> =
    store.Table(),
  pub last_actions: store.Table<ActionKey, Private<Action>> = store.Table(),

  // By room, channel and number. Each channel is the owner of its own messages.
  pub messages: store.Table<(Text, Text, Int), Private<Message>> = store.Table(),
}

pub State is store.Tables { secrets as "tracks" }

pub const database = saved_state.Database<State>.new()

// People sign in with the name that they play under. Their session is in a cookie.
pub const store_options: saved_state.Options = saved_state.Options {
  members: members.Options { token_transport: :cookie, names: :words },
}

pub State is saved_state.Stored {
  keeps_members = true

  // This runs after every change. If a rule is broken, nothing is saved.
  fn rules(before: State, after: State, edit tx: saved_state.Tx) {
    // A new table won't compile until it's listed here, so that its rules aren't forgotten.
    State { names, rooms: _, games: _, secrets: _, huddles: _, last_actions: _, messages: _ } =
      after

    // The one rule on names stays here. A function only passes its helpers' `proved require` lines
    // on to the routes, which is where they're proved, if it has such a line of its own.
    only_own_name = names.all_changes(before.names, (id, _, _) => id == tx.user_id)
    kept_only_own_name = tx.keeps_rule("nobody can set someone else's name", only_own_name)
    proved require kept_only_own_name

    rules_on_rooms(before, after, edit tx)
    rules_on_chat(before, after, edit tx)
    rules_on_starting(before, after, edit tx)
    rules_on_keeping_games(before, after, edit tx)
    rules_on_deciding(before, after, edit tx)
    rules_on_voting(before, after, edit tx)
    rules_on_moves(before, after, edit tx)
    rules_on_the_boat(before, after, edit tx)
    rules_on_endings(before, after, edit tx)
    rules_on_last_actions(before, after, edit tx)
  }

  // This also runs on all the saved rows, when a new release starts.
  fn invariants(before: State, after: State, edit checks: saved_state.Checks) {
    invariants_of_play(before, after, edit checks)
    invariants_of_huddles(before, after, edit checks)
    invariants_of_last_actions(before, after, edit checks)
  }
}
