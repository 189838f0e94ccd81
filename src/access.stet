// Who may see and do what. Queries and mutations get their rows from these functions, and don't
// test the user themselves.
import calls
import server/backend { User }
import ./state { Room, State }

// The rooms that the user has a seat in, with their ids.
pub fn rooms(db: State, user: User) -> List<(Text, Room)> {
  db.rooms.all_with_key(it => it.player, user.id).to_list()
}

// A stranger can't tell a room that exists from one that doesn't.
pub fn room(db: State, user: User, id: Str) -> Room {
  claim if succeeds { result.has_player(user.id) }

  if db.rooms.get(id) is some(found) and found.has_player(user.id) { return found }
  fail calls.not_found("You aren't in that room.")
}

pub fn is_host(user: User, of_room: Room) -> Bool { of_room.host_id == user.id }

pub fn hosted_room(db: State, user: User, id: Str) -> Room {
  claim if succeeds { result.host_id == user.id }

  found = room(db, user, id)
  if not is_host(user, found) { fail calls.forbidden("Only the host can do that.") }
  found
}

// Knowing the code is what lets someone in.
pub fn room_with_code(db: State, code: Str) -> (Text, Room) {
  db.rooms.find(it => it.code, code)
    else fail calls.not_found("No room has that code. Ask your host for a new one.")
}
