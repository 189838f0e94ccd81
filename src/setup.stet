// What the host decides before a game: who is on which side, the chart, and whether sides vote.
import calls
import random
import server/backend { User }
import ../share/board { Side }
import ../share/mode { Mode }
import ../share/sea { Chart }
import ./access
import ./state { State }

// A player who has no side watches.
export mutation set_side(user: User, edit db: State, room_id: Text, player_id: Text, side: Side?) {
  var room = access.hosted_room(db, user, room_id)
  place = room.seats.find_where(seat => seat.player_id == player_id)
    else fail calls.not_found("They've left the room.")
  room.seats[place].side = side
  db.rooms.put(room_id, room)
}

// Deals everyone out at random. The smugglers get any odd player, since they have more to steer.
export mutation shuffle_sides(user: User, edit db: State, room_id: Text) {
  var room = access.hosted_room(db, user, room_id)
  var sides = List.filled_by(room.seats.size, i => Side.all[i % 2])
  var rng = random.new(Random.bytes(8).load_le64(0))
  rng.shuffle(edit sides)
  for i, side in sides { room.seats[i].side = side }
  db.rooms.put(room_id, room)
}

export mutation set_chart(user: User, edit db: State, room_id: Text, chart: Chart) {
  var room = access.hosted_room(db, user, room_id)
  room.chart = chart
  db.rooms.put(room_id, room)
}

export mutation set_mode(user: User, edit db: State, room_id: Text, mode: Mode) {
  var room = access.hosted_room(db, user, room_id)
  room.mode = mode
  db.rooms.put(room_id, room)
}
