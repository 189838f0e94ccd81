// Who last acted in a game, and when, as far as each side and the watchers may know.
import server/backend { User }
import server/private_rows { Private }
import ../share/board { Side }
import ./access
import ./account
import ./state { Action, Actor, GameKey, State, action_key }

pub data ShownAction { who: Text, at: Moment }

pub fn last_shown_to(db: State, user: User, room_id: Str, number: Int) -> ShownAction? {
  // It's what was noted for the user's own side of that game, or for its watchers.
  claim if access.is_seated(db, user, room_id) and db.games.row((room_id, number)) is some(game) {
    noted = db.last_action((room_id, number), game.side_of(user.id), private_rows.read_as(room_id))
    match (noted, result) {
      (some(saved), some(shown)) => shown.at == saved.at and is_name_of(db, saved.actor, shown.who)
      else => noted is none and result is none
    }
  } else {
    result is none
  }

  action = try access.last_action(db, user, room_id, number)
  who = match action.actor {
    :player(id) => account.name_of(db, id)
    :side(side) => "the {side.name}"
  }

  ShownAction { who, at: action.at }
}

pub fn note_public(edit db: State, key: GameKey, player_id: Str, now: Moment) {
  action = Action { actor: :player(player_id), at: now }
  put(edit db, key, :smugglers, action)
  put(edit db, key, :patrol, action)
  put(edit db, key, none, action)
}

// This is for what only the player's own side may know of.
pub fn note_secret(edit db: State, key: GameKey, side: Side, player_id: Str, now: Moment) {
  put(edit db, key, side, Action { actor: :player(player_id), at: now })
}

// Nobody else may learn who voted, or whether the countdown ran out. The side itself keeps its last
// player's action.
pub fn note_played_plan(edit db: State, key: GameKey, side: Side, now: Moment) {
  action = Action { actor: :side(side), at: now }
  put(edit db, key, side.other(), action)
  put(edit db, key, none, action)
}

pub fn forget(edit db: State, key: GameKey) {
  db.last_actions.remove(action_key(key, :smugglers))
  db.last_actions.remove(action_key(key, :patrol))
  db.last_actions.remove(action_key(key, none))
}

fn put(edit db: State, key: GameKey, audience: Side?, action: Action) {
  db.last_actions.put(action_key(key, audience), Private(key.0, action))
}

spec fn is_name_of(db: State, actor: Actor, name: Str) -> Bool {
  match actor {
    :player(id) => db.names.row(id) == name
    :side(:smugglers) => name == "the smugglers"
    :side(:patrol) => name == "the patrol"
  }
}
