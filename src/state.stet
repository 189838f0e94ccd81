// What the server saves, and the rules that every change has to follow. access.stet says who may
// see and do what.
import server/members
import server/saved_state
import server/store
import ../share/board { Side }
import ../share/sea { Chart }

// A form shows the message that follows each `where`.
pub type UserName = Text
  where not it.is_blank() and it.char_count() <= 20, "Enter a name of up to 20 characters."

pub type RoomName = Text
  where not it.is_blank() and it.char_count() <= 40, "Name the room, in up to 40 characters."

pub const max_players = 12

// `side` is for the next game, and is none for someone who will only watch.
pub data Seat { player_id: Text, side: Side? = none }

// A group of friends, who play one game after another. The seats are in the order of joining.
pub data Room {
  name: RoomName,
  code: Text,
  host_id: Text,
  seats: List<Seat>,
  chart: Chart = :open_water,
}

pub fn Room.has_player(self, id: Str) -> Bool { @seats.any(seat => seat.player_id == id) }

pub data RoomIndexes { code: store.Index<Text>, player: store.Index<Text> }

pub RoomIndexes is store.Indexes<Text, Room> {
  fn add_keys(edit self, _id: Text, room: Room) {
    @code.add_unique(room.code)
    for seat in room.seats { @player.add(seat.player_id) }
  }
}

pub type State {
  pub names: store.Table<Text, UserName> = store.Table(),                           // by user id
  pub rooms: store.Table<Text, Room, store.InMemory, RoomIndexes> = store.Table(),  // by id
}

pub State is store.Tables

pub const database = saved_state.Database<State>.new()

// People sign in with the name that they play under. Their session is in a cookie.
pub const store_options: saved_state.Options = saved_state.Options {
  members: members.Options { token_transport: :cookie, names: :words },
}

pub State is saved_state.Stored {
  keeps_members = true

  // This runs after every change. If a rule is broken, nothing is saved.
  fn rules(before: State, after: State, edit tx: saved_state.Tx) {
    State { names, rooms } = after

    only_own_name = names.all_changes(before.names, (id, _, _) => id == tx.user_id)
    tx.guard_rule("nobody can set someone else's name", only_own_name)

    only_host = rooms.all_changes(before.rooms, (_, old_room, new_room) => {
      (old_room else new_room)?.host_id == tx.user_id
        or (old_room is some(was)
          and new_room is some(now)
          and only_comes_or_goes(tx.user_id, was, now))
    })

    tx.guard_rule("others can come and go, but only its host can change a room", only_host)
  }
}

fn only_comes_or_goes(user_id: Str, was: Room, now: Room) -> Bool {
  now == Room { ..was, seats: was.seats + [Seat { player_id: user_id }] }
    or now == Room { ..was, seats: was.seats.filter(seat => seat.player_id != user_id) }
}
