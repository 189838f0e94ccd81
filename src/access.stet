// Who may see and do what. Queries and mutations get their rows from these functions, and don't
// test the user themselves.
import calls
import server/backend { User }
import server/private_rows
import ../share/board { Side }
import ../share/secret { Secret }
import ./huddle { Huddle }
import ./state { Action, Game, Message, Room, State }

// The rooms that the user has a seat in, with their ids.
pub fn rooms(db: State, user: User) -> List<(Text, Room)> {
  db.rooms.all_with_key(it => it.player, user.id).to_list()
}

pub spec fn is_seated(db: State, user: User, room_id: Str) -> Bool {
  db.rooms.row(room_id) is some(saved) and any seat in saved.seats { seat.player_id == user.id }
}

// A stranger can't tell a room that exists from one that doesn't.
pub fn room(db: State, user: User, id: Str) -> Room {
  claim succeeds == is_seated(db, user, id)
  claim if succeeds { result.has_player(user.id) and db.rooms.row(id) == result }

  if db.rooms.get(id) is some(found) and found.has_player(user.id) { return found }
  fail calls.not_found("You aren't in that room.")
}

pub fn is_host(user: User, of_room: Room) -> Bool { of_room.host_id == user.id }

pub fn hosted_room(db: State, user: User, id: Str) -> Room {
  claim if succeeds { result.host_id == user.id }

  found = room(db, user, id)
  if not is_host(user, found) { fail calls.forbidden("Only the host can do that.") }
  found
}

// Knowing the code is what lets someone in.
pub fn room_with_code(db: State, code: Str) -> (Text, Room) {
  db.rooms.find(it => it.code, code)
    else fail calls.not_found("No room has that code. Ask your host for a new one.")
}

pub fn game(db: State, user: User, room_id: Str, number: Int) -> Game {
  _ = room(db, user, room_id)
  db.games.get((room_id, number)) else fail calls.not_found("There's no such game.")
}

// All of a room's games, from the first.
pub fn games(db: State, user: User, room_id: Str) -> List<Game> {
  _ = room(db, user, room_id)
  db.games.all().under(room_id).values()
}

// The side that the user may give orders for.
pub fn side(user: User, of_game: Game) -> Side {
  of_game.side_of(user.id) else fail calls.forbidden("You're only watching this game.")
}

// Where the boat has been. Until the game ends, this is none for all but its smugglers.
pub fn secret(db: State, user: User, room_id: Str, number: Int) -> Secret? {
  claim if succeeds and result is not none {
    db.games.row((room_id, number)) is some(saved)
      and (saved.play.stage is :over(_)
        or (saved.smugglers.has(user.id) and not saved.patrol.has(user.id)))
  }

  found = game(db, user, room_id, number)
  if not found.play.is_over() and found.side_of(user.id) != :smugglers { return none }
  stored = try db.secrets.get((room_id, number))
  stored.read(private_rows.read_as(room_id))
}

// The huddle of the user's own side, or none unless that side is voting in this game. There's no
// way to ask for the other side's.
pub fn huddle(db: State, user: User, room_id: Str, number: Int) -> Huddle? {
  found = game(db, user, room_id, number)
  own = try found.side_of(user.id)
  if found.play.is_over() or not found.votes(own) { return none }
  db.huddle((room_id, number), own, private_rows.read_as(room_id))
}

// The last action that the user's own side knows of, or the watchers if they have no side. There's
// no way to ask for another audience's, and a stranger gets none.
pub fn last_action(db: State, user: User, room_id: Str, number: Int) -> Action? {
  found = game(db, user, room_id, number) catch _ { return none }
  own = found.side_of(user.id)
  db.last_action((room_id, number), own, private_rows.read_as(room_id))
}

// The name of the room's chat or, given a game's number, that of the user's own side in it. There's
// no way to ask for the other side's.
pub fn channel(db: State, user: User, room_id: Str, number: Int?) -> Text {
  claim if succeeds {
    db.rooms.row(room_id) is some(saved) and saved.has_player(user.id)
  }

  claim if succeeds and number is some(n) {
    db.games.row((room_id, n))?.side_of(user.id) is some(own) and result == "{n}/{own.name}"
  }

  claim if succeeds and number is none { result == "room" }

  _ = room(db, user, room_id)
  game_number = number else return "room"
  "{game_number}/{side(user, game(db, user, room_id, game_number)).name}"
}

// The messages in that channel, with their numbers. A watcher has no side, and so gets none.
pub fn messages(db: State, user: User, room_id: Str, number: Int?) -> List<(Int, Message)> {
  claim before private_rows.read_as(owner) {
    last channel(_, _, _, _) returned own_channel and owner == "{room_id}/{own_channel}"
  }

  if number is some(n) and game(db, user, room_id, n).side_of(user.id) is none { return [] }
  name = channel(db, user, room_id, number)
  reader = private_rows.read_as("{room_id}/{name}")
  db.messages.all()
    .under((room_id, name))
    .to_list()
    .filter_map(((key, stored)) => { some((key.2, copy try stored.read(reader))) })
}
