// Opening a room, and showing it to its players.
import calls
import codec
import server/backend { User }
import ../share/board { Side }
import ../share/mode { Mode }
import ../share/sea { Chart }
import ./access
import ./account
import ./actions { ShownAction }
import ./invitations
import ./state { Room, Seat, State }

pub type RoomName = state.RoomName

const max_rooms = 30

pub data ListedRoom {
  key id: Text,
  name: Text,
  players: List<Text>,
  chart: Chart,
  game_under_way: Int?,
  is_my_turn: Bool,
  last_action: ShownAction?,
}

// The rooms that are waiting for the user's move come first.
export query mine(user: User, db: State) -> List<ListedRoom> {
  listed = access.rooms(db, user).map(((id, room)) => ListedRoom {
    id,
    name: room.name,
    players: room.seats.map(seat => account.name_of(db, seat.player_id)),
    chart: room.chart,
    game_under_way: db.number_under_way(id),
    is_my_turn: db.game_under_way(id)?.is_turn_of(user.id) == true,
    last_action: if db.number_under_way(id) is some(number) {
      actions.last_shown_to(db, user, id, number)
    } else {
      none
    },
  })

  listed.sorted_by(room => (not room.is_my_turn, room.name.lower_ascii()))
}

pub data Player { key id: Text, name: Text, is_host: Bool, side: Side? }

// `is_mine` says that the user is its host.
pub data RoomView {
  id: Text,
  name: Text,
  code: Text,
  is_mine: Bool,
  players: List<Player>,
  chart: Chart,
  mode: Mode,
  game_under_way: Int?,
}

export query show(user: User, db: State, id: Text) -> RoomView {
  claim succeeds == access.is_seated(db, user, id)

  room = access.room(db, user, id)
  players = room.seats.map(seat => Player {
    id: seat.player_id,
    name: account.name_of(db, seat.player_id),
    is_host: seat.player_id == room.host_id,
    side: seat.side,
  })

  RoomView {
    id,
    name: room.name,
    code: room.code,
    is_mine: access.is_host(user, room),
    players,
    chart: room.chart,
    mode: room.mode,
    game_under_way: db.number_under_way(id),
  }
}

// Returns the room's id.
export mutation open(user: User, edit db: State, name: RoomName) -> Text {
  check_has_space(db, user)

  // An id from `tx.new_id()` counts the server's changes, which would give away a secret slip.
  id = codec.hex(Random.bytes(12))
  code = invitations.new_code(db)
  db.rooms.insert(id, Room { name, code, host_id: user.id, seats: [Seat { player_id: user.id }] })
  id
}

pub fn check_has_space(db: State, user: User) {
  if access.rooms(db, user).size >= max_rooms {
    fail calls.invalid("You're in {max_rooms} rooms already. Leave one first.")
  }
}
