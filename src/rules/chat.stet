// The rules on who may write in a chat.
part of state

fn rules_on_chat(before: State, after: State, edit tx: saved_state.Tx) {
  State { rooms, messages, .. } = after

  is_signed = messages.all_changes(before.messages, (_, _, message) => {
    stored = message else return true
    stored.read(private_rows.read_as(stored.owner))?.author_id == tx.user_id
  })

  kept_is_signed = tx.keeps_rule("nobody can write in someone else's name", is_signed)
  proved require kept_is_signed

  in_own_chat = messages.all_changes(before.messages, (key, _, message) => {
    is_theirs = before.is_in_chat(tx.user_id, key.0, key.1)
    stored = message else return is_theirs or not rooms.has(key.0)
    is_theirs and stored.owner == "{key.0}/{key.1}"
  })

  kept_in_own_chat = tx.keeps_rule("only a chat's own players can write in it", in_own_chat)
  proved require kept_in_own_chat
}

// A channel is "room", or a game's number and a side, such as "2/patrol".
fn State.is_in_chat(self, user_id: Str, room_id: Str, channel: Str) -> Bool {
  if @rooms.get(room_id)?.has_player(user_id) != true { return false }
  (digits, some(side)) = channel.cut('/') else return channel == "room"
  number = digits.to_int() else return false
  game = @games.get((room_id, number)) else return false
  (side == "smugglers" and game.smugglers.has(user_id))
    or (side == "patrol" and game.patrol.has(user_id))
}
