import ../../share/referee { drift, hidden_in }

test "only the host starts a game, as the room is set up" {
  rule = "only the host starts a game, as the room is set up"
  seats = [Seat { player_id: "ann", side: :smugglers }, Seat { player_id: "bo", side: :patrol }]
  var idle = saved_with(ended(hidden_in(:haar, []), :called_off)), busy = saved_with()
  idle.rooms.put("room", Room { ..anns_room(), seats })
  busy.rooms.put("room", Room { ..anns_room(), seats })

  fresh = Game { ..new_game(), play: Play { chart: :open_water } }
  expect broken_rule(idle, "ann", db => put_game(edit db, 3, fresh, Secret {})) is none
  expect broken_rule(idle, "bo", db => put_game(edit db, 3, fresh, Secret {})) == rule
  expect broken_rule(busy, "ann", db => put_game(edit db, 3, fresh, Secret {})) == rule

  rigged = each(
    Game { ..fresh, smugglers: ["ann", "cy"] },
    Game { ..fresh, patrol: ["cy"] },
    Game { ..fresh, mode: :sides_vote },
    Game { ..fresh, play: Play { chart: :narrows } },
    Game { ..fresh, play: Play { chart: :open_water, stage: :over(:gave_up(:patrol)) } },
  )

  expect broken_rule(idle, "ann", db => put_game(edit db, 3, rigged, Secret {})) == rule
}

// The host changes the room's setup and starts a game to match, all in one change.
fn objection_to_start(was: Room, now: Room) -> Text? {
  var idle = State {}
  idle.rooms.insert("room", was)
  (smugglers, patrol) = (now.players_on(:smugglers), now.players_on(:patrol))
  game = Game { ..new_game(), smugglers, patrol, play: Play { chart: now.chart }, mode: now.mode }
  broken_rule(idle, "ann", db => {
    db.rooms.put("room", now)
    put_game(edit db, 1, game, Secret {})
  })
}

fn room_with_sides(ann: Side?, bo: Side?, cy: Side?) -> Room {
  sides = [("ann", ann), ("bo", bo), ("cy", cy)]
  Room { ..anns_room(), seats: sides.map(((player_id, side)) => Seat { player_id, side }) }
}

test "starting a game keeps the chart and mode, and deals in no watcher" {
  was = room_with_sides(:smugglers, :patrol, none)
  expect objection_to_start(was, room_with_sides(:patrol, :smugglers, none)) is none

  now = each(
    Room { ..was, chart: :narrows },
    Room { ..was, mode: :sides_vote },
    room_with_sides(:smugglers, :patrol, :smugglers),
    room_with_sides(:smugglers, :patrol, :patrol),
  )

  expect objection_to_start(was, now)
    == "starting a game keeps the chart and mode, and deals in no watcher"
}

test "nobody changes sides during a game" {
  recruited =
    each(Game { ..new_game(), smugglers: ["ann", "cy"] }, Game { ..new_game(), patrol: ["cy"] })
  expect broken_rule(saved_with(), "ann", db => db.games.put(("room", 2), recruited))
    == "nobody changes sides during a game"
}

test "a game that has ended never changes" {
  expect broken_rule(saved_with(), "ann", db => put_truth(edit db, 1, Truth {
    play: Play { chart: :open_water },
  })) == "a game that has ended never changes"

  // Nor does its secret, which the replay shows.
  over = ended(hidden_in(:haar, [drift(:haar, "C1")]), :called_off)
  expect objection("ann", over, with_boat_in(over, :murk)) == out_of_turn
}

test "a game's row only changes with its play, and its revision" {
  rule = "a game's row only changes with its play, and its revision"
  touched = each(
    Game { ..new_game(), revision: 1 },
    Game { ..new_game(), started: Moment.epoch() + 1s },
    Game { ..new_game(), mode: :sides_vote },
  )
  expect broken_rule(saved_with(), "ann", db => db.games.put(("room", 2), touched)) == rule

  moved = hidden_in(:haar, [drift(:haar, "C1")])
  miscounted = Game { ..new_game(), play: moved.play, revision: each(0, 2) }
  expect broken_rule(saved_with(), "ann", db => put_game(edit db, 2, miscounted, moved.secret))
    == rule
}

test "a game is only deleted with its room" {
  expect is_allowed("ann", db => db.close_room("room"))
  key: GameKey = ("room", each(1, 2))
  expect broken_rule(saved_with(), "ann", db => {
    db.games.remove(key)
    db.secrets.remove(key)
  }) == "a game is only deleted with its room"
}
