// The rule on who may change a room.
part of state

fn rules_on_rooms(before: State, after: State, edit tx: saved_state.Tx) {
  State { rooms, .. } = after

  only_host = rooms.all_changes(before.rooms, (_, old_room, new_room) => {
    (old_room else new_room)?.host_id == tx.user_id
      or (old_room is some(was)
        and new_room is some(now)
        and only_comes_or_goes(tx.user_id, was, now))
  })

  kept_only_host =
    tx.keeps_rule("others can come and go, but only its host can change a room", only_host)
  proved require kept_only_host
}

fn only_comes_or_goes(user_id: Str, was: Room, now: Room) -> Bool {
  now == Room { ..was, seats: was.seats + [Seat { player_id: user_id }] }
    or now == Room { ..was, seats: was.seats.filter(seat => seat.player_id != user_id) }
}
