// What the server saves, and the rules that every change has to follow. access.stet says who may
// see and do what.
import server/members
import server/private_rows { Private }
import server/saved_state
import server/store
import ../share/banks { Bank }
import ../share/board { Side }
import ../share/mode { Mode }
import ../share/plans
import ../share/play { Ending, Order, Play }
import ../share/sea { Chart }
import ../share/referee { Truth }
import ./huddle { Huddle, Plan, keeps_others_votes }

// A form shows the message that follows each `where`.
pub type UserName = Text
  where not it.is_blank() and it.char_count() <= 20, "Enter a name of up to 20 characters."

pub type RoomName = Text
  where not it.is_blank() and it.char_count() <= 40, "Name the room, in up to 40 characters."

pub type MessageText = Text
  where not it.is_blank() and it.char_count() <= 300, "Write a message of up to 300 characters."

pub const max_players = 12

// `side` is for the next game, and is none for someone who will only watch.
pub data Seat { player_id: Text, side: Side? = none }

// A group of friends, who play one game after another. The seats are in the order of joining.
pub data Room {
  name: RoomName,
  code: Text,
  host_id: Text,
  seats: List<Seat>,
  chart: Chart = :open_water,
  mode: Mode = :anyone_moves,
}

pub fn Room.has_player(self, id: Str) -> Bool { @seats.any(seat => seat.player_id == id) }

pub fn Room.players_on(self, side: Side) -> List<Text> {
  @seats.filter(seat => seat.side == side).map(seat => seat.player_id)
}

pub data RoomIndexes { code: store.Index<Text>, player: store.Index<Text> }

pub RoomIndexes is store.Indexes<Text, Room> {
  fn add_keys(edit self, _id: Text, room: Room) {
    claim every code: Text {
      @code.has(code) == ((old @code).has(code) or code == room.code)
    }

    @code.add_unique(room.code)
    for seat in room.seats { @player.add(seat.player_id) }
  }
}

// All of a game that's public. `revision` goes up whenever `play` changes.
pub data Game {
  smugglers: List<Text>,
  patrol: List<Text>,
  started: Moment,
  play: Play,
  revision: Int = 0,
  mode: Mode = :anyone_moves,
} where smugglers.all(id => not patrol.has(id))

pub fn Game.side_of(self, player_id: Str) -> Side? {
  claim (result == :smugglers) == @smugglers.has(player_id)
  claim (result == :patrol) == @patrol.has(player_id)

  if @smugglers.has(player_id) {
    :smugglers
  } else if @patrol.has(player_id) {
    :patrol
  } else {
    none
  }
}

pub fn Game.is_turn_of(self, player_id: Str) -> Bool {
  not @play.is_over() and @side_of(player_id) == @play.board().turn
}

pub fn Game.players_on(self, side: Side) -> [Text] {
  if side is :smugglers { @smugglers } else { @patrol }
}

pub fn Game.votes(self, side: Side) -> Bool { @mode is :sides_vote and @players_on(side).size >= 2 }

pub fn Game.is_turn_voted_on(self) -> Bool { not @play.is_over() and @votes(@play.board().turn) }

// The room's id, and the game's number in that room.
pub type GameKey = (Text, Int)

// A game's secret, which share/referee.stet's `Truth` describes.
pub data Track { banks: List<Bank> = [], early_slip_from: Bank? = none }

pub fn track_of(truth: Truth) -> Track {
  Track { banks: truth.track, early_slip_from: truth.early_slip_from }
}

pub fn Track.with_play(self, play: Play) -> Truth {
  Truth { play, track: @banks, early_slip_from: @early_slip_from }
}

// A game's key, and the name of one of its sides.
pub type HuddleKey = (Text, Int, Text)

pub fn huddle_key(key: GameKey, side: Side) -> HuddleKey { (key.0, key.1, side.name) }

pub data HuddleIndexes { deadline: store.Due }

pub HuddleIndexes is store.Indexes<HuddleKey, Private<Huddle>> {
  fn add_keys(edit self, _key: HuddleKey, stored: Private<Huddle>) {
    @deadline.add(stored.read_for_index(@deadline).deadline)
  }
}

// To those outside a side, a plan that's played is the action of that side as a whole.
pub type Actor = player(id: Text) | side(Side)

pub data Action { actor: Actor, at: Moment }

// A game's key, and the name of an audience: one of its sides, or its watchers. Some actions are a
// side's secret, so each audience has a last action of its own.
pub type ActionKey = (Text, Int, Text)

const audiences: List<Side?> = [:smugglers, :patrol, none]  // None is the watchers.

pub fn action_key(key: GameKey, audience: Side?) -> ActionKey {
  (key.0, key.1, audience?.name else "watchers")
}

pub data Message { author_id: Text, text: MessageText }

pub type State {
  pub names: store.Table<Text, UserName> = store.Table(),                           // by user id
  pub rooms: store.Table<Text, Room, store.InMemory, RoomIndexes> = store.Table(),  // by id
  pub games: store.Table<GameKey, Game> = store.Table(),
  pub tracks: store.Table<GameKey, Private<Track>> = store.Table(),
  pub huddles: store.Table<HuddleKey, Private<Huddle>, store.InMemory, HuddleIndexes> =
    store.Table(),
  pub last_actions: store.Table<ActionKey, Private<Action>> = store.Table(),

  // By room, channel and number. Each channel is the owner of its own messages.
  pub messages: store.Table<(Text, Text, Int), Private<Message>> = store.Table(),
}

pub State is store.Tables

// The number of a room's latest game, or 0 if it has had none.
pub fn State.latest_number(self, room_id: Str) -> Int { @games.count_under(room_id) }

pub fn State.game_under_way(self, room_id: Str) -> Game? {
  latest = try @games.get((room_id, @latest_number(room_id)))
  if latest.play.is_over() { none } else { latest }
}

pub fn State.number_under_way(self, room_id: Str) -> Int? {
  @game_under_way(room_id).map(_ => @latest_number(room_id))
}

// Tracks, huddles and actions are owned by their room, so that's whose reader these take.
pub fn State.truth(self, key: GameKey, reader: private_rows.Reader) -> Truth? {
  (game, stored) = (try @games.get(key), try @tracks.get(key))
  (try stored.read(reader)).with_play(game.play)
}

pub fn State.huddle(self, key: GameKey, side: Side, reader: private_rows.Reader) -> Huddle {
  stored = @huddles.get(huddle_key(key, side)) else return Huddle {}
  stored.read(reader) else panic("a huddle is read as its room")
}

pub fn State.put_huddle(edit self, key: GameKey, side: Side, huddle: Huddle) {
  @huddles.put(huddle_key(key, side), Private(key.0, huddle))
}

pub fn State.last_action(
  self,
  key: GameKey,
  audience: Side?,
  reader: private_rows.Reader,
) -> Action? {
  stored = try @last_actions.get(action_key(key, audience))
  stored.read(reader) else panic("an action is read as its room")
}

pub fn State.close_room(edit self, room_id: Str) {
  for key in @games.all().under(room_id).keys() {
    invariant every other: GameKey {
      identical(@games.row(other), (old @games).row(other))
        or (other.0 == room_id and @games.row(other) is none)
    }

    @games.remove(key)
    @tracks.remove(key)
  }

  for key in @messages.all().under(room_id).keys() { @messages.remove(key) }
  @rooms.remove(room_id)
}

pub const database = saved_state.Database<State>.new()

// People sign in with the name that they play under. Their session is in a cookie.
pub const store_options: saved_state.Options = saved_state.Options {
  members: members.Options { token_transport: :cookie, names: :words },
}

pub State is saved_state.Stored {
  keeps_members = true

  // This runs after every change. If a rule is broken, nothing is saved.
  fn rules(before: State, after: State, edit tx: saved_state.Tx) {
    State { names, rooms, games, tracks, huddles, last_actions, messages } = after

    only_own_name = names.all_changes(before.names, (id, _, _) => id == tx.user_id)
    kept_only_own_name = tx.keeps_rule("nobody can set someone else's name", only_own_name)
    proved require kept_only_own_name

    only_host = rooms.all_changes(before.rooms, (_, old_room, new_room) => {
      (old_room else new_room)?.host_id == tx.user_id
        or (old_room is some(was)
          and new_room is some(now)
          and only_comes_or_goes(tx.user_id, was, now))
    })

    kept_only_host =
      tx.keeps_rule("others can come and go, but only its host can change a room", only_host)
    proved require kept_only_host

    is_signed = messages.all_changes(before.messages, (_, _, message) => {
      stored = message else return true
      stored.read(private_rows.read_as(stored.owner))?.author_id == tx.user_id
    })

    kept_is_signed = tx.keeps_rule("nobody can write in someone else's name", is_signed)
    proved require kept_is_signed

    in_own_chat = messages.all_changes(before.messages, (key, _, message) => {
      is_theirs = before.is_in_chat(tx.user_id, key.0, key.1)
      stored = message else return is_theirs or not rooms.has(key.0)
      is_theirs and stored.owner == "{key.0}/{key.1}"
    })

    kept_in_own_chat = tx.keeps_rule("only a chat's own players can write in it", in_own_chat)
    proved require kept_in_own_chat

    sides_stay = games.all_changes(before.games, (_, old_game, new_game) => {
      (some(was), some(now)) = (old_game, new_game) else return true
      now.smugglers == was.smugglers and now.patrol == was.patrol
    })

    kept_sides_stay = tx.keeps_rule("nobody changes sides during a game", sides_stay)
    proved require kept_sides_stay

    endings_stay = games.all_changes(before.games, (_, old_game, new_game) => {
      (some(was), some(now)) = (old_game, new_game) else return true
      not was.play.is_over() or now == was
    })

    kept_endings_stay = tx.keeps_rule("a game that has ended never changes", endings_stay)
    proved require kept_endings_stay

    by_vote = games.all_changes(before.games, (key, _, _) => {
      follows_the_vote(before, after, key, tx.user_id, tx.now, private_rows.read_as(key.0))
    })
      and tracks.all_changes(before.tracks, (key, _, _) => {
        follows_the_vote(before, after, key, tx.user_id, tx.now, private_rows.read_as(key.0))
      })

    kept_by_vote = tx.keeps_rule("a voting side's turn is one whole plan that has won", by_vote)
    proved require kept_by_vote

    // This rule, and those on the boat's course and on endings, go by one order at a time. So they
    // leave a turn that's voted on to the rule above, which has the referee take each order.
    in_turn = games.all_changes(before.games, (_, old_game, new_game) => {
      (some(was), some(now)) = (old_game, new_game) else return true
      now.play.moves == was.play.moves
        or was.is_turn_voted_on()
        or (was.is_turn_of(tx.user_id) and makes_one_move_at_most(was.play, now.play))
    })
      and tracks.all_changes(before.tracks, (key, old_track, new_track) => {
        old_track is none
          or new_track is none
          or before.games.get(key)?.is_turn_voted_on() == true
          or before.games.get(key)?.is_turn_of(tx.user_id) == true
      })

    kept_in_turn = tx.keeps_rule("only the side whose turn it is can move", in_turn)
    proved require kept_in_turn

    past_stays = games.all_changes(before.games, (_, old_game, new_game) => {
      (some(was), some(now)) = (old_game, new_game) else return true
      keeps_the_past(was.play, now.play)
    })

    kept_past_stays = tx.keeps_rule("a game's chart, finished turns and searches stay", past_stays)
    proved require kept_past_stays

    on_course = tracks.all_changes(before.tracks, (key, old_track, new_track) => {
      (some(was), some(now)) = (old_track, new_track) else return true
      reader = private_rows.read_as(was.owner)
      (some(earlier), some(later)) = (was.read(reader), now.read(reader)) else return false
      before.games.get(key) is some(game)
        and (game.is_turn_voted_on()
          or referee.stays_on_course(game.play, earlier.banks, later.banks))
    })

    kept_on_course =
      tx.keeps_rule("a hidden boat only moves by a slip, or by undoing one", on_course)
    proved require kept_on_course

    hiding_place_stays = tracks.all_changes(before.tracks, (key, _, _) => {
      reader = private_rows.read_as(key.0)
      (some(was), some(now)) =
        (before.truth(key, reader), after.truth(key, reader)) else return true
      was.hiding_place() is none or now.hiding_place() == was.hiding_place()
    })

    tx.guard_rule("where the boat was hidden is never rewritten", hiding_place_stays)

    // So nothing but the play can give the boat away, and an out-of-date order is always noticed.
    revised = games.all_changes(before.games, (_, old_game, new_game) => {
      (some(was), some(now)) = (old_game, new_game) else return true
      now.play != was.play and now == Game { ..was, play: now.play, revision: was.revision + 1 }
    })

    kept_revised =
      tx.keeps_rule("a game's row only changes with its play, and its revision", revised)
    proved require kept_revised

    fairly_begun = games.all_changes(before.games, (key, old_game, new_game) => {
      (none, some(game)) = (old_game, new_game) else return true
      before.rooms.get(key.0)?.host_id == tx.user_id
        and before.game_under_way(key.0) is none
        and rooms.get(key.0) is some(room)
        and is_new_game_in(room, game)
    })

    kept_fairly_begun =
      tx.keeps_rule("only the host starts a game, as the room is set up", fairly_begun)
    proved require kept_fairly_begun

    // The rule above goes by the room as it's left, which the same change could have set to suit.
    setup_stays = games.all_changes(before.games, (key, old_game, new_game) => {
      (none, some(game)) = (old_game, new_game) else return true
      before.rooms.get(key.0) is some(room)
        and game.play.chart == room.chart
        and game.mode == room.mode
        and game.smugglers.all(id => room.gives_a_side_to(id))
        and game.patrol.all(id => room.gives_a_side_to(id))
    })

    kept_setup_stays = tx.keeps_rule(
      "starting a game keeps the chart and mode, and deals in no watcher",
      setup_stays,
    )
    proved require kept_setup_stays

    fairly_ended = games.all_changes(before.games, (key, old_game, new_game) => {
      (some(was), some(now)) = (old_game, new_game) else return true
      :over(ending) = now.play.stage else return true
      was.play.is_over() or may_end(tx.user_id, ending, was, now, before.rooms.get(key.0))
    })

    kept_fairly_ended =
      tx.keeps_rule("each ending is brought about by the right player", fairly_ended)
    proved require kept_fairly_ended

    by_offers = games.all_changes(before.games, (key, old_game, new_game) => {
      (some(was), some(now)) = (old_game, new_game) else return true
      :over(:gave_up(side)) = now.play.stage else return true
      if not was.votes(side) { return true }
      offers = before.huddle(key, side, private_rows.read_as(key.0)).offers
      completes_majority(tx.user_id, offers, was.players_on(side))
    })

    kept_by_offers = tx.keeps_rule("a voting side gives up only if most of it offer to", by_offers)
    proved require kept_by_offers

    own_votes = huddles.all_changes(before.huddles, (key, _, _) => {
      (was, now) = change_by_votes(before, after, key, private_rows.read_as(key.0)) else return true
      before.games.get((key.0, key.1))?.side_of(tx.user_id)?.name == key.2
        and keeps_others_votes(tx.user_id, was, now)
        and keeps_others_votes(tx.user_id, now, was)
    })

    kept_own_votes = tx.keeps_rule("a player only changes their own vote or offer", own_votes)
    proved require kept_own_votes

    on_time = huddles.all_changes(before.huddles, (key, _, _) => {
      (was, now) = change_by_votes(before, after, key, private_rows.read_as(key.0)) else return true
      match was.deadline {
        none => now.plans.is_empty() or now.deadline == tx.now + 90s
        some(deadline) if tx.now < deadline => now.plans.is_empty() or now.deadline == deadline
        some(deadline) => now.plans == was.plans and now.deadline == deadline
      }
    })

    kept_on_time = tx.keeps_rule("voting closes 90 seconds after the first plan", on_time)
    proved require kept_on_time

    truly_done = last_actions.all_changes(before.last_actions, (key, _, stored) => {
      secret = stored else return true
      action = secret.read(private_rows.read_as(key.0)) else return false
      action.at == tx.now and has_acted(before, after, (key.0, key.1), action.actor, tx.user_id)
    })

    kept_truly_done =
      tx.keeps_rule("an action is noted as it's done, under whoever did it", truly_done)
    proved require kept_truly_done

    discreet = last_actions.all_changes(before.last_actions, (key, _, stored) => {
      actor = stored?.read(private_rows.read_as(key.0))?.actor
      before.games.get((key.0, key.1))?.side_of(tx.user_id)?.name == key.2
        or is_public(before, after, (key.0, key.1), actor)
    })

    kept_discreet = tx.keeps_rule("outside a side, its slips and its voters aren't noted", discreet)
    proved require kept_discreet

    games_stay = games.all_changes(before.games, (key, _, game) => {
      game is not none or not rooms.has(key.0)
    })

    kept_games_stay = tx.keeps_rule("a game is only deleted with its room", games_stay)
    proved require kept_games_stay
  }

  // This also runs on all the saved rows, when a new release starts.
  fn invariants(before: State, after: State, edit checks: saved_state.Checks) {
    State { games, tracks, huddles, last_actions, .. } = after
    games_are_lawful = games.all_changes(before.games, (key, _, game) => {
      is_lawful(game, tracks.get(key), private_rows.read_as(key.0))
    })

    tracks_are_lawful = tracks.all_changes(before.tracks, (key, _, track) => {
      is_lawful(games.get(key), track, private_rows.read_as(key.0))
    })

    checks.guard_rule(
      "every move, slip and ending is one that the rules allow",
      games_are_lawful and tracks_are_lawful,
    )

    huddles_belong = huddles.all_changes(
      before.huddles,
      (key, _, _) => not after.has_stray_huddle(key),
    )
      and games.all_changes(before.games, (key, _, _) => {
        Side.all.all(side => not after.has_stray_huddle(huddle_key(key, side)))
      })

    checks.guard_rule("only a voting side of a game that's under way has a huddle", huddles_belong)

    actions_belong = last_actions.all_changes(
      before.last_actions,
      (key, _, _) => not after.has_stray_action(key),
    )
      and games.all_changes(before.games, (key, _, _) => {
        audiences.all(audience => not after.has_stray_action(action_key(key, audience)))
      })

    checks.guard_rule("only a game that's under way has a last action", actions_belong)
  }
}

fn only_comes_or_goes(user_id: Str, was: Room, now: Room) -> Bool {
  now == Room { ..was, seats: was.seats + [Seat { player_id: user_id }] }
    or now == Room { ..was, seats: was.seats.filter(seat => seat.player_id != user_id) }
}

// A channel is "room", or a game's number and a side, such as "2/patrol".
fn State.is_in_chat(self, user_id: Str, room_id: Str, channel: Str) -> Bool {
  if @rooms.get(room_id)?.has_player(user_id) != true { return false }
  (digits, some(side)) = channel.cut('/') else return channel == "room"
  number = digits.to_int() else return false
  game = @games.get((room_id, number)) else return false
  (side == "smugglers" and game.smugglers.has(user_id))
    or (side == "patrol" and game.patrol.has(user_id))
}

fn follows_the_vote(
  before: State,
  after: State,
  key: GameKey,
  user_id: Str,
  time: Moment,
  reader: private_rows.Reader,
) -> Bool {
  game = before.games.get(key) else return true
  if not game.is_turn_voted_on() { return true }
  (some(was), some(now)) = (before.truth(key, reader), after.truth(key, reader)) else return true
  if now.play.stage is :over(:gave_up(_) | :called_off) {
    return now.play.moves == was.play.moves and track_of(now) == track_of(was)
  }

  side = game.play.board().turn
  huddle = before.huddle(key, side, reader)
  after.huddle(key, side, reader).plans.is_empty() and huddle.plans.any(plan => {
    has_won(huddle, plan, game.players_on(side), user_id, time)
      and outcome(was, side, plan.orders) == now
  })
}

// This doesn't use the tally that the votes go by, so that it would catch a mistake there.
fn has_won(huddle: Huddle, plan: Plan, players: [Text], user_id: Str, time: Moment) -> Bool {
  if huddle.deadline is some(deadline) and deadline <= time { return huddle.is_led_by(plan) }
  completes_majority(user_id, plan.backers, players)
}

// The vote or the offer that makes a majority is never saved, since that change acts on it.
pub fn completes_majority(user_id: Str, earlier: [Text], players: [Text]) -> Bool {
  players.has(user_id) and players.count(id => id == user_id or earlier.has(id)) * 2 > players.size
}

pub fn outcome(truth: Truth, side: Side, orders: [Order]) -> Truth? {
  plans.decide(truth, side, orders) catch _ { return none }
}

// A huddle before and after a change. This is none if the change left it alone, apart from ending
// the game, or clearing the plans as one was played.
fn change_by_votes(
  before: State,
  after: State,
  key: HuddleKey,
  reader: private_rows.Reader,
) -> (Huddle, Huddle)? {
  game_key: GameKey = (key.0, key.1)
  (earlier, later) = (try before.games.get(game_key), try after.games.get(game_key))
  if later.play.is_over() { return none }

  side = try Side.from_name(key.2)
  var was = before.huddle(game_key, side, reader)
  if later.revision != earlier.revision and earlier.play.board().turn == side {
    was = Huddle { offers: was.offers }
  }

  now = after.huddle(game_key, side, reader)
  if now == was { none } else { (was, now) }
}

// A change is the action of the player who makes it, or who starts the game. It's only a whole
// side's if it plays that side's plan.
fn has_acted(before: State, after: State, key: GameKey, actor: Actor, user_id: Str) -> Bool {
  now = after.games.get(key) else return false
  was = before.games.get(key) else return actor == :player(user_id)
  match actor {
    :player(id) => id == user_id and was.side_of(id) is not none
    :side(side) => was.is_turn_voted_on() and was.play.board().turn == side and now.play != was.play
  }
}

// Whether everyone may see this change, and be told that it's this actor's.
fn is_public(before: State, after: State, key: GameKey, actor: Actor?) -> Bool {
  (some(was), some(now)) = (before.games.get(key), after.games.get(key)) else return true
  now.play != was.play and not (was.is_turn_voted_on() and actor is some(:player(_)))
}

// After a move it may be the other side's turn, so only the last move can be a new one.
fn makes_one_move_at_most(was: Play, now: Play) -> Bool {
  now.moves.size <= was.moves.size or now.moves[..now.moves.size - 1] == was.moves
}

// A turn ends with `end_turn` or a search, so a drift or a sail that comes last is this turn's.
fn keeps_the_past(was: Play, now: Play) -> Bool {
  kept = was.moves.size - if was.moves.last() is some(:drift(_, _) | :sail(_)) { 1 } else { 0 }
  now.chart == was.chart
    and (now.stage is not :hiding or was.stage is :hiding)
    and now.moves.size >= kept
    and now.moves[..kept] == was.moves[..kept]
}

fn is_new_game_in(room: Room, game: Game) -> Bool {
  game.play == Play { chart: room.chart, moves: [], stage: :hiding }
    and game.mode == room.mode
    and game.smugglers == room.players_on(:smugglers)
    and game.patrol == room.players_on(:patrol)
}

fn Room.gives_a_side_to(self, id: Str) -> Bool {
  @seats.any(seat => seat.player_id == id and seat.side is not none)
}

// This says who may bring an ending about. `is_lawful` says whether the game bears it out.
fn may_end(user_id: Str, ending: Ending, was: Game, now: Game, room: Room?) -> Bool {
  (is_smuggler, is_on_patrol) = (was.smugglers.has(user_id), was.patrol.has(user_id))
  match ending {
    :called_off => room?.host_id == user_id
    :gave_up(:smugglers) => is_smuggler
    :gave_up(:patrol) => is_on_patrol
    _ if was.is_turn_voted_on() => true
    :found(_) | :dawn => is_on_patrol and was.is_turn_of(user_id)

    // The patrol's last move brings dawn, at which a boat in a cove lands.
    :landed => was.is_turn_of(user_id) and (is_smuggler or now.play.board().is_dawn())
  }
}

// A game and its track come and go together.
fn is_lawful(game: Game?, stored: Private<Track>?, reader: private_rows.Reader) -> Bool {
  (some(Game { play, .. }), some(secret)) =
    (game, stored) else return game is none and stored is none
  secret.read(reader) is some(track) and track.with_play(play).is_lawful()
}

fn State.has_stray_huddle(self, key: HuddleKey) -> Bool {
  if not @huddles.has(key) { return false }
  game = @games.get((key.0, key.1)) else return true
  game.play.is_over() or not Side.all.any(side => side.name == key.2 and game.votes(side))
}

fn State.has_stray_action(self, key: ActionKey) -> Bool {
  @last_actions.has(key) and @games.get((key.0, key.1))?.play.is_over() != false
}
