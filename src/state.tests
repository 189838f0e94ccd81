// These tests break each rule on purpose. The mutations never do, so nothing else would notice if
// one were weakened.

import ../share/board { Move, drift }

fn anns_room() -> Room {
  Room { name: "Friday", code: "CODE", host_id: "ann", seats: [Seat { player_id: "ann" }] }
}

// Ann smuggles and Bo patrols. The boat has just been hidden.
fn new_game(moves: List<Move> = []) -> Game {
  play = Play { chart: :open_water, moves, stage: :under_way }
  Game { smugglers: ["ann"], patrol: ["bo"], started: Moment.epoch(), play }
}

fn put_game(edit db: State, number: Int, game: Game, banks: List<Bank>) {
  db.games.put(("room", number), game)
  db.tracks.put(("room", number), Private("room", Track { banks }))
}

// Returns whether the rules let `user_id` make this edit. Game 1 is over, and game 2 is under way.
fn is_allowed(user_id: Str, make_edit: fn(edit State)) -> Bool {
  var before = State {}
  before.rooms.insert("room", anns_room())
  put_game(
    edit before,
    1,
    Game { ..new_game(), play: Play { chart: :open_water, stage: :over(:called_off) } },
    [],
  )
  put_game(edit before, 2, new_game(), [:haar])
  var after = copy before, tx = saved_state.fake_tx(user_id, Moment.epoch())
  make_edit(edit after)
  saved_state.run_rules(before, after, edit tx)
  tx.broken_rule is none
}

test "nobody can set someone else's name" {
  expect is_allowed("ann", db => db.names.put("ann", "Ann"))
  expect not is_allowed("bo", db => db.names.put("ann", "Ann"))
}

test "others can come and go, but only its host can change a room" {
  renamed = Room { ..anns_room(), name: "Saturday" }
  expect is_allowed("ann", db => db.rooms.put("room", renamed))
  expect not is_allowed("bo", db => db.rooms.put("room", renamed))
  expect not is_allowed("bo", db => db.rooms.put("another", Room { ..renamed, code: "OTHER" }))
  expect not is_allowed("bo", db => db.rooms.remove("room"))

  with_bo = Room { ..anns_room(), seats: anns_room().seats + [Seat { player_id: "bo" }] }
  expect is_allowed("bo", db => db.rooms.put("room", with_bo))
  own_side = Room {
    ..anns_room(),
    seats: anns_room().seats + [Seat { player_id: "bo", side: :patrol }],
  }

  expect not is_allowed("bo", db => db.rooms.put("room", own_side))
  expect not is_allowed("cy", db => db.rooms.put("room", with_bo))
  expect not is_allowed("bo", db => db.rooms.put("room", Room { ..with_bo, host_id: "bo" }))
}

test "nobody changes sides during a game" {
  recruited = Game { ..new_game(), smugglers: ["ann", "cy"] }
  expect not is_allowed("ann", db => db.games.put(("room", 2), recruited))
  expect not is_allowed("ann", db => db.games.put(("room", 2), Game {
    ..new_game(),
    patrol: ["cy"],
  }))
}

test "a game that has ended never changes" {
  expect not is_allowed("ann", db => db.games.put(("room", 1), Game {
    ..new_game(),
    play: Play { chart: :open_water },
  }))
}

test "only the side whose turn it is can move" {
  moved = new_game(moves: [drift(:haar, "C1")])
  expect is_allowed("ann", db => put_game(edit db, 2, moved, [:haar, :haar]))
  expect not is_allowed(each("bo", "cy"), db => put_game(edit db, 2, moved, [:haar, :haar]))
  expect not is_allowed("bo", db => put_game(edit db, 2, new_game(), [:murk]))
}

test "every move and slip is one that the rules allow" {
  (touching, apart) = (new_game(moves: [drift(:haar, "C1")]), new_game(moves: [drift(:haar, "B2")]))
  expect is_allowed("ann", db => put_game(edit db, 2, touching, [:haar, :murk]))
  expect not is_allowed("ann", db => put_game(edit db, 2, apart, [:haar, :murk]))
  expect not is_allowed("ann", db => put_game(edit db, 2, new_game(moves: [drift(:haar, "B3")]), [
    :haar, :haar,
  ]))
  expect not is_allowed("ann", db => db.games.put(("room", 2), apart))
  expect not is_allowed("ann", db => db.tracks.remove(("room", 2)))
}

test "nobody can write in someone else's name" {
  from_ann = Private("room/room", Message { author_id: "ann", text: "Ahoy" })
  expect is_allowed("ann", db => db.messages.put(("room", "room", 1), from_ann))
  expect not is_allowed("bo", db => db.messages.put(("room", "room", 1), from_ann))
}

test "closing a room removes all that belongs to it, and nothing of another's" {
  var db = State {}
  db.rooms.insert("room", anns_room())
  put_game(edit db, 1, new_game(), [:haar])
  for room_id in ["room", "room2"] {
    db.messages.put((room_id, "room", 1), Private("", Message { author_id: "ann", text: "Ahoy" }))
  }

  db.close_room("room")
  expect (db.rooms.size(), db.games.size(), db.tracks.size(), db.messages.size()) == (0, 0, 0, 1)
}
