// These tests break each rule on purpose. The mutations never do, so nothing else would notice if
// one were weakened.

import ../share/board { Move, drift }
import ../share/referee { approach, haars_run, hidden_in, last_hours }

const unlawful = "every move, slip and ending is one that the rules allow"

fn anns_room() -> Room {
  Room { name: "Friday", code: "CODE", host_id: "ann", seats: [Seat { player_id: "ann" }] }
}

// Ann smuggles and Bo patrols. The boat has just been hidden.
fn new_game(moves: List<Move> = []) -> Game {
  play = Play { chart: :open_water, moves, stage: :under_way }
  Game { smugglers: ["ann"], patrol: ["bo"], started: Moment.epoch(), play }
}

fn put_game(edit db: State, number: Int, game: Game, banks: List<Bank>) {
  db.games.put(("room", number), game)
  db.tracks.put(("room", number), Private("room", Track { banks }))
}

// Game 1 is over, and game 2 is under way.
fn saved_with(second: Truth = hidden_in(:haar, [])) -> State {
  var db = State {}
  db.rooms.insert("room", anns_room())
  put_truth(edit db, 1, Truth { play: Play { chart: :open_water, stage: :over(:called_off) } })
  put_truth(edit db, 2, second)
  db
}

// The revision goes up with the play, as it does on the server.
fn put_truth(edit db: State, number: Int, truth: Truth) {
  was = db.games.get(("room", number)) else new_game()
  revision = was.revision + if truth.play == was.play { 0 } else { 1 }
  put_game(edit db, number, Game { ..was, play: truth.play, revision }, truth.track)
}

// The first rule that stops `user_id` from making this edit.
fn broken_rule(before: State, user_id: Str, make_edit: fn(edit State)) -> Text? {
  var after = copy before, tx = saved_state.fake_tx(user_id, Moment.epoch())
  make_edit(edit after)
  saved_state.run_rules(before, after, edit tx)
  tx.broken_rule.map(name => "{name}")
}

fn is_allowed(user_id: Str, make_edit: fn(edit State)) -> Bool {
  broken_rule(saved_with(), user_id, make_edit) is none
}

// The rule that stops `user_id` from changing game 2 in this way.
fn objection(user_id: Str, from: Truth, to: Truth) -> Text? {
  broken_rule(saved_with(from), user_id, db => put_truth(edit db, 2, to))
}

fn ended(truth: Truth, ending: Ending) -> Truth {
  Truth { ..truth, play: Play { ..truth.play, stage: :over(ending) } }
}

test "nobody can set someone else's name" {
  expect is_allowed("ann", db => db.names.put("ann", "Ann"))
  expect not is_allowed("bo", db => db.names.put("ann", "Ann"))
}

test "others can come and go, but only its host can change a room" {
  renamed = Room { ..anns_room(), name: "Saturday" }
  expect is_allowed("ann", db => db.rooms.put("room", renamed))
  expect not is_allowed("bo", db => db.rooms.put("room", renamed))
  expect not is_allowed("bo", db => db.rooms.put("another", Room { ..renamed, code: "OTHER" }))
  expect not is_allowed("bo", db => db.rooms.remove("room"))

  with_bo = Room { ..anns_room(), seats: anns_room().seats + [Seat { player_id: "bo" }] }
  expect is_allowed("bo", db => db.rooms.put("room", with_bo))
  own_side = Room {
    ..anns_room(),
    seats: anns_room().seats + [Seat { player_id: "bo", side: :patrol }],
  }

  expect not is_allowed("bo", db => db.rooms.put("room", own_side))
  expect not is_allowed("cy", db => db.rooms.put("room", with_bo))
  expect not is_allowed("bo", db => db.rooms.put("room", Room { ..with_bo, host_id: "bo" }))
}

test "nobody changes sides during a game" {
  recruited = Game { ..new_game(), smugglers: ["ann", "cy"] }
  expect not is_allowed("ann", db => db.games.put(("room", 2), recruited))
  expect not is_allowed("ann", db => db.games.put(("room", 2), Game {
    ..new_game(),
    patrol: ["cy"],
  }))
}

test "a game that has ended never changes" {
  expect not is_allowed("ann", db => db.games.put(("room", 1), Game {
    ..new_game(),
    play: Play { chart: :open_water },
  }))
}

test "only the side whose turn it is can move" {
  moved = new_game(moves: [drift(:haar, "C1")])
  expect is_allowed("ann", db => put_game(edit db, 2, moved, [:haar, :haar]))
  expect not is_allowed(each("bo", "cy"), db => put_game(edit db, 2, moved, [:haar, :haar]))
  expect not is_allowed("bo", db => put_game(edit db, 2, new_game(), [:murk]))
}

test "every move, slip and ending is one that the rules allow" {
  (touching, apart) = (new_game(moves: [drift(:haar, "C1")]), new_game(moves: [drift(:haar, "B2")]))
  expect is_allowed("ann", db => put_game(edit db, 2, touching, [:haar, :murk]))
  expect not is_allowed("ann", db => put_game(edit db, 2, apart, [:haar, :murk]))
  expect not is_allowed("ann", db => put_game(edit db, 2, new_game(moves: [drift(:haar, "B3")]), [
    :haar, :haar,
  ]))
  expect not is_allowed("ann", db => db.games.put(("room", 2), apart))
  expect not is_allowed("ann", db => db.tracks.remove(("room", 2)))
}

test "only the host starts a game, as the room is set up" {
  rule = "only the host starts a game, as the room is set up"
  seats = [Seat { player_id: "ann", side: :smugglers }, Seat { player_id: "bo", side: :patrol }]
  var idle = saved_with(ended(hidden_in(:haar, []), :called_off)), busy = saved_with()
  idle.rooms.put("room", Room { ..anns_room(), seats })
  busy.rooms.put("room", Room { ..anns_room(), seats })

  fresh = Game { ..new_game(), play: Play { chart: :open_water } }
  expect broken_rule(idle, "ann", db => put_game(edit db, 3, fresh, [])) is none
  expect broken_rule(idle, "bo", db => put_game(edit db, 3, fresh, [])) == rule
  expect broken_rule(busy, "ann", db => put_game(edit db, 3, fresh, [])) == rule

  rigged = each(
    Game { ..fresh, smugglers: ["ann", "cy"] },
    Game { ..fresh, patrol: ["cy"] },
    Game { ..fresh, play: Play { chart: :narrows } },
    Game { ..fresh, play: Play { chart: :open_water, stage: :over(:gave_up(:patrol)) } },
  )

  expect broken_rule(idle, "ann", db => put_game(edit db, 3, rigged, [])) == rule
}

test "each ending is brought about by the right player" {
  (begun, cornered) = (hidden_in(:haar, []), hidden_in(:murk, approach))
  (run, night) = (approach + haars_run + [:end_turn], approach + haars_run + last_hours)
  (rightful, from, to) = each(
    ("ann", begun, ended(begun, :called_off)),
    ("ann", cornered, ended(cornered, :gave_up(:smugglers))),
    ("bo", begun, ended(begun, :gave_up(:patrol))),
    ("bo", cornered, ended(cornered, :found(:murk))),
    ("ann", hidden_in(:haar, run), hidden_in(:haar, run + [:land])),
  )

  expect objection(rightful, from, to) is none
  for other in ["ann", "bo", "cy"].filter(name => name != rightful) {
    expect objection(other, from, to) == "each ending is brought about by the right player"
  }

  // Whichever way dawn goes, it's the patrol's move that brings it.
  for bank in [Bank.haar, :wisp] {
    (late, dawn) = (hidden_in(bank, night), hidden_in(bank, night + [:end_turn]))
    expect objection("bo", late, dawn) is none
    expect objection("ann", late, dawn) == "only the side whose turn it is can move"
  }
}

test "nobody wins a game by just saying so" {
  begun = hidden_in(:haar, [])
  expect objection("ann", begun, ended(begun, :landed)) == unlawful
  expect objection(each("ann", "bo"), begun, ended(begun, each(:dawn, :found(:haar))))
    == "each ending is brought about by the right player"

  cornered = hidden_in(:haar, approach)
  expect objection("bo", cornered, ended(cornered, each(:dawn, :found(:murk), :found(:haar))))
    == unlawful
}

test "a game is only deleted with its room" {
  expect is_allowed("ann", db => db.close_room("room"))
  key: GameKey = ("room", each(1, 2))
  expect broken_rule(saved_with(), "ann", db => {
    db.games.remove(key)
    db.tracks.remove(key)
  }) == "a game is only deleted with its room"
}

test "nobody can write in someone else's name" {
  from_ann = Private("room/room", Message { author_id: "ann", text: "Ahoy" })
  expect is_allowed("ann", db => db.messages.put(("room", "room", 1), from_ann))
  expect not is_allowed("bo", db => db.messages.put(("room", "room", 1), from_ann))
}

test "closing a room removes all that belongs to it, and nothing of another's" {
  var db = State {}
  db.rooms.insert("room", anns_room())
  put_game(edit db, 1, new_game(), [:haar])
  for room_id in ["room", "room2"] {
    db.messages.put((room_id, "room", 1), Private("", Message { author_id: "ann", text: "Ahoy" }))
  }

  db.close_room("room")
  expect (db.rooms.size(), db.games.size(), db.tracks.size(), db.messages.size()) == (0, 0, 0, 1)
}
