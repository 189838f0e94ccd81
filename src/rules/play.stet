// The rules on moves, the boat and endings. Those on whose turn it is, on the boat's course and on
// endings go by one order at a time. So they leave a turn that's voted on to rules/votes.stet,
// which has the referee take each order.
part of state

fn rules_on_moves(before: State, after: State, edit tx: saved_state.Tx) {
  State { games, secrets, .. } = after

  in_turn = games.all_changes(before.games, (_, old_game, new_game) => {
    (some(was), some(now)) = (old_game, new_game) else return true
    now.play.moves == was.play.moves
      or was.is_turn_voted_on()
      or (was.is_turn_of(tx.user_id) and makes_one_move_at_most(was.play, now.play))
  })
    and secrets.all_changes(before.secrets, (key, old_secret, new_secret) => {
      old_secret is none
        or new_secret is none
        or before.games.get(key)?.is_turn_voted_on() == true
        or before.games.get(key)?.is_turn_of(tx.user_id) == true
    })

  kept_in_turn = tx.keeps_rule("only the side whose turn it is can move", in_turn)
  proved require kept_in_turn

  past_stays = games.all_changes(before.games, (_, old_game, new_game) => {
    (some(was), some(now)) = (old_game, new_game) else return true
    keeps_the_past(was.play, now.play)
  })

  kept_past_stays = tx.keeps_rule("a game's chart, finished turns and searches stay", past_stays)
  proved require kept_past_stays
}

// After a move it may be the other side's turn, so only the last move can be a new one.
fn makes_one_move_at_most(was: Play, now: Play) -> Bool {
  now.moves.size <= was.moves.size or now.moves[..now.moves.size - 1] == was.moves
}

// A turn ends with `end_turn` or a search, so a drift or a sail that comes last is this turn's.
fn keeps_the_past(was: Play, now: Play) -> Bool {
  kept = was.moves.size - if was.moves.last() is some(:drift(_, _) | :sail(_)) { 1 } else { 0 }
  now.chart == was.chart
    and (now.stage is not :hiding or was.stage is :hiding)
    and now.moves.size >= kept
    and now.moves[..kept] == was.moves[..kept]
}

fn rules_on_the_boat(before: State, after: State, edit tx: saved_state.Tx) {
  State { secrets, .. } = after

  on_course = secrets.all_changes(before.secrets, (key, old_secret, new_secret) => {
    (some(was), some(now)) = (old_secret, new_secret) else return true
    reader = private_rows.read_as(was.owner)
    (some(earlier), some(later)) = (was.read(reader), now.read(reader)) else return false
    before.games.get(key) is some(game)
      and (game.is_turn_voted_on()
        or referee.stays_on_course(game.play, earlier.track, later.track))
  })

  kept_on_course = tx.keeps_rule("a hidden boat only moves by a slip, or by undoing one", on_course)
  proved require kept_on_course

  // This is guarded and not proved. The referee is only proved to keep the hiding place of a lawful
  // game, and a rule's proof has to hold for any rows at all, including those that
  // `invariants_of_play` keeps out of the store.
  hiding_place_stays = secrets.all_changes(before.secrets, (key, _, _) => {
    reader = private_rows.read_as(key.0)
    (some(was), some(now)) = (before.truth(key, reader), after.truth(key, reader)) else return true
    was.secret.hiding_place() is none or now.secret.hiding_place() == was.secret.hiding_place()
  })

  tx.guard_rule("where the boat was hidden is never rewritten", hiding_place_stays)
}

fn rules_on_endings(before: State, after: State, edit tx: saved_state.Tx) {
  State { games, .. } = after

  fairly_ended = games.all_changes(before.games, (key, old_game, new_game) => {
    (some(was), some(now)) = (old_game, new_game) else return true
    :over(ending) = now.play.stage else return true
    was.play.is_over() or may_end(tx.user_id, ending, was, now, before.rooms.get(key.0))
  })

  kept_fairly_ended =
    tx.keeps_rule("each ending is brought about by the right player", fairly_ended)
  proved require kept_fairly_ended
}

// This says who may bring an ending about. `is_lawful` says whether the game bears it out.
fn may_end(user_id: Str, ending: Ending, was: Game, now: Game, room: Room?) -> Bool {
  (is_smuggler, is_on_patrol) = (was.smugglers.has(user_id), was.patrol.has(user_id))
  match ending {
    :called_off => room?.host_id == user_id
    :gave_up(:smugglers) => is_smuggler
    :gave_up(:patrol) => is_on_patrol
    _ if was.is_turn_voted_on() => true
    :found(_) | :dawn => is_on_patrol and was.is_turn_of(user_id)

    // The patrol's last move brings dawn, at which a boat in a cove lands.
    :landed => was.is_turn_of(user_id) and (is_smuggler or now.play.board().is_dawn())
  }
}

fn invariants_of_play(before: State, after: State, edit checks: saved_state.Checks) {
  State { games, secrets, .. } = after

  games_are_lawful = games.all_changes(before.games, (key, _, game) => {
    is_lawful(game, secrets.get(key), private_rows.read_as(key.0))
  })

  secrets_are_lawful = secrets.all_changes(before.secrets, (key, _, stored) => {
    is_lawful(games.get(key), stored, private_rows.read_as(key.0))
  })

  checks.guard_rule(
    "every move, slip and ending is one that the rules allow",
    games_are_lawful and secrets_are_lawful,
  )
}

// A game and its secret come and go together.
fn is_lawful(game: Game?, stored: Private<Secret>?, reader: private_rows.Reader) -> Bool {
  (some(Game { play, .. }), some(row)) = (game, stored) else return game is none and stored is none
  row.read(reader) is some(secret) and Truth { play, secret }.is_lawful()
}
