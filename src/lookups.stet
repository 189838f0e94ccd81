// How the rest of the server finds and replaces rows. None of this asks who the user is.
part of state

// The number of a room's latest game, or 0 if it has had none.
pub fn State.latest_number(self, room_id: Str) -> Int { @games.count_under(room_id) }

pub fn State.game_under_way(self, room_id: Str) -> Game? {
  latest = try @games.get((room_id, @latest_number(room_id)))
  if latest.play.is_over() { none } else { latest }
}

pub fn State.number_under_way(self, room_id: Str) -> Int? {
  @game_under_way(room_id).map(_ => @latest_number(room_id))
}

// Secrets, huddles and actions are owned by their room, so that's whose reader these take.
pub fn State.truth(self, key: GameKey, reader: private_rows.Reader) -> Truth? {
  (game, stored) = (try @games.get(key), try @secrets.get(key))
  Truth { play: game.play, secret: try stored.read(reader) }
}

pub fn State.put_secret(edit self, key: GameKey, secret: Secret) {
  @secrets.put(key, Private(key.0, secret))
}

pub fn State.huddle(self, key: GameKey, side: Side, reader: private_rows.Reader) -> Huddle {
  stored = @huddles.get(huddle_key(key, side)) else return Huddle {}
  stored.read(reader) else panic("a huddle is read as its room")
}

pub fn State.put_huddle(edit self, key: GameKey, side: Side, huddle: Huddle) {
  @huddles.put(huddle_key(key, side), Private(key.0, huddle))
}

pub fn State.last_action(
  self,
  key: GameKey,
  audience: Side?,
  reader: private_rows.Reader,
) -> Action? {
  stored = try @last_actions.get(action_key(key, audience))
  stored.read(reader) else panic("an action is read as its room")
}

pub fn State.close_room(edit self, room_id: Str) {
  for key in @games.all().under(room_id).keys() {
    invariant every other: GameKey {
      identical(@games.row(other), (old @games).row(other))
        or (other.0 == room_id and @games.row(other) is none)
    }

    @games.remove(key)
    @secrets.remove(key)
  }

  for key in @messages.all().under(room_id).keys() { @messages.remove(key) }
  @rooms.remove(room_id)
}
