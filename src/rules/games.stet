// The rules on how a game is begun, kept and deleted.
part of state

fn rules_on_starting(before: State, after: State, edit tx: saved_state.Tx) {
  State { rooms, games, .. } = after

  fairly_begun = games.all_changes(before.games, (key, old_game, new_game) => {
    (none, some(game)) = (old_game, new_game) else return true
    before.rooms.get(key.0)?.host_id == tx.user_id
      and before.game_under_way(key.0) is none
      and rooms.get(key.0) is some(room)
      and is_new_game_in(room, game)
  })

  kept_fairly_begun =
    tx.keeps_rule("only the host starts a game, as the room is set up", fairly_begun)
  proved require kept_fairly_begun

  // The rule above goes by the room as it's left, which the same change could have set to suit.
  setup_stays = games.all_changes(before.games, (key, old_game, new_game) => {
    (none, some(game)) = (old_game, new_game) else return true
    before.rooms.get(key.0) is some(room)
      and game.play.chart == room.chart
      and game.mode == room.mode
      and game.smugglers.all(id => room.gives_a_side_to(id))
      and game.patrol.all(id => room.gives_a_side_to(id))
  })

  kept_setup_stays =
    tx.keeps_rule("starting a game keeps the chart and mode, and deals in no watcher", setup_stays)
  proved require kept_setup_stays
}

fn is_new_game_in(room: Room, game: Game) -> Bool {
  game.play == Play { chart: room.chart, moves: [], stage: :hiding }
    and game.mode == room.mode
    and game.smugglers == room.players_on(:smugglers)
    and game.patrol == room.players_on(:patrol)
}

fn Room.gives_a_side_to(self, id: Str) -> Bool {
  @seats.any(seat => seat.player_id == id and seat.side is not none)
}

fn rules_on_keeping_games(before: State, after: State, edit tx: saved_state.Tx) {
  State { rooms, games, .. } = after

  sides_stay = games.all_changes(before.games, (_, old_game, new_game) => {
    (some(was), some(now)) = (old_game, new_game) else return true
    now.smugglers == was.smugglers and now.patrol == was.patrol
  })

  kept_sides_stay = tx.keeps_rule("nobody changes sides during a game", sides_stay)
  proved require kept_sides_stay

  endings_stay = games.all_changes(before.games, (_, old_game, new_game) => {
    (some(was), some(now)) = (old_game, new_game) else return true
    not was.play.is_over() or now == was
  })

  kept_endings_stay = tx.keeps_rule("a game that has ended never changes", endings_stay)
  proved require kept_endings_stay

  // So nothing but the play can give the boat away, and an out-of-date order is always noticed.
  revised = games.all_changes(before.games, (_, old_game, new_game) => {
    (some(was), some(now)) = (old_game, new_game) else return true
    now.play != was.play and now == Game { ..was, play: now.play, revision: was.revision + 1 }
  })

  kept_revised = tx.keeps_rule("a game's row only changes with its play, and its revision", revised)
  proved require kept_revised

  games_stay =
    games.all_changes(before.games, (key, _, game) => { game is not none or not rooms.has(key.0) })

  kept_games_stay = tx.keeps_rule("a game is only deleted with its room", games_stay)
  proved require kept_games_stay
}
