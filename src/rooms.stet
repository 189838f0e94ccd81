// Opening a room, and listing the ones that someone is in.
import calls
import codec
import server/backend { User }
import ./access
import ./account
import ./state { Room, Seat, State }

pub type RoomName = state.RoomName

const max_rooms = 30

pub data ListedRoom { key id: Text, name: Text, players: List<Text> }

export query mine(user: User, db: State) -> List<ListedRoom> {
  listed = access.rooms(db, user).map(((id, room)) => ListedRoom {
    id,
    name: room.name,
    players: room.seats.map(seat => account.name_of(db, seat.player_id)),
  })

  listed.sorted_by(room => room.name.lower_ascii())
}

// Returns the room's id.
export mutation open(user: User, edit db: State, name: RoomName) -> Text {
  check_has_space(db, user)

  // An id from `tx.new_id()` counts the server's changes, which would give away a secret slip.
  id = codec.hex(Random.bytes(12))
  db.rooms.insert(id, Room { name, host_id: user.id, seats: [Seat { player_id: user.id }] })
  id
}

fn check_has_space(db: State, user: User) {
  if access.rooms(db, user).size >= max_rooms {
    fail calls.invalid("You're in {max_rooms} rooms already. Leave one first.")
  }
}
