// The codes that let people into a room, and how players come and go.
import calls
import server/backend { User }
import ./access
import ./account
import ./rooms
import ./state { Room, Seat, State }

// These leave out the letters and digits that are easily confused.
const code_letters = "ABCDEFGHJKMNPQRSTUVWXYZ23456789"
const code_size = 8

pub fn new_code(db: State) -> Text {
  loop {
    var code = ""
    for _ in 0..code_size { code.push(code_letters[Random.below(code_letters.size)]) }
    if db.rooms.find(it => it.code, code) is none { return code }
  }
}

// A code is shown as ABCD-EFGH, and may be typed in either case.
fn as_saved(typed: Str) -> Text { typed.upper_ascii().replace("-", "").replace(" ", "") }

pub data Invitation { room_name: Text, host: Text, player_count: Int }

export query show(_user: User, db: State, code: Text) -> Invitation {
  claim if succeeds {
    any id: Text {
      db.rooms.row(id) is some(saved)
        and saved.code == as_saved(code)
        and saved.name == result.room_name
    }
  }

  (_, room) = access.room_with_code(db, as_saved(code))
  host = account.name_of(db, room.host_id)
  Invitation { room_name: room.name, host, player_count: room.seats.size }
}

// Returns the room's id. A newcomer watches until the host gives them a side.
export mutation accept(user: User, edit db: State, code: Text) -> Text {
  // Only a room's present code lets anyone in, and it opens no other room.
  claim if succeeds {
    (old db).rooms.row(result)?.code == as_saved(code)
      and db.rooms.differs_only_at((old db).rooms, result)
  }

  (id, found) = access.room_with_code(db, as_saved(code))
  if found.has_player(user.id) { return id }
  rooms.check_has_space(db, user)
  if found.seats.size >= state.max_players {
    fail calls.invalid("That room is full. It seats {state.max_players}.")
  }

  var room = copy found
  room.seats.push(Seat { player_id: user.id })
  db.rooms.put(id, room)
  id
}

// If the host leaves, whoever has been there longest takes over. The last to leave closes the room.
export mutation leave(user: User, edit db: State, room_id: Text) {
  var room = access.room(db, user, room_id)
  if is_playing(db, room_id, user.id) {
    fail calls.invalid("You're in a game that's under way. You can leave once it has ended.")
  }

  room.seats.retain(seat => seat.player_id != user.id)
  if access.is_host(user, room) {
    longest = room.seats.first() else return db.close_room(room_id)
    room.host_id = longest.player_id
  }

  db.rooms.put(room_id, room)
}

// The code changes too, or they could walk straight back in.
export mutation remove(user: User, edit db: State, room_id: Text, player_id: Text) {
  var room = access.hosted_room(db, user, room_id)
  if player_id == room.host_id {
    fail calls.invalid("To give up your own seat, leave the room.")
  }

  if not room.has_player(player_id) { fail calls.not_found("They've left the room.") }
  if is_playing(db, room_id, player_id) {
    fail calls.invalid("They're in a game that's under way. Finish it or call it off first.")
  }

  room.seats.retain(seat => seat.player_id != player_id)
  room.code = new_code(db)
  db.rooms.put(room_id, room)
}

// This shuts out anyone who has the old code and no seat.
export mutation change_code(user: User, edit db: State, room_id: Text) {
  // The room gets a different code, and nothing else changes.
  claim if succeeds {
    (old db).rooms.row(room_id) is some(was)
      and db.rooms.row(room_id) is some(now)
      and now.code != was.code
      and now == Room { ..was, code: now.code }
  }

  claim identical(db, State { ..old db, rooms: db.rooms })
  claim db.rooms.differs_only_at((old db).rooms, room_id)

  var room = access.hosted_room(db, user, room_id)
  room.code = new_code(db)
  db.rooms.put(room_id, room)
}

fn is_playing(db: State, room_id: Str, player_id: Str) -> Bool {
  db.game_under_way(room_id)?.side_of(player_id) is not none
}
