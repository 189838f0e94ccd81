// Who may see and do what. Queries and mutations get their rows from these functions, and don't
// test the user themselves.
import server/backend { User }
import ./state { Room, State }

// The rooms that the user has a seat in, with their ids.
pub fn rooms(db: State, user: User) -> List<(Text, Room)> {
  db.rooms.all_with_key(it => it.player, user.id).to_list()
}
