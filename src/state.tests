// These tests break each rule on purpose. The mutations never do, so nothing else would notice if
// one were weakened.

fn anns_room() -> Room {
  Room { name: "Friday", code: "CODE", host_id: "ann", seats: [Seat { player_id: "ann" }] }
}

// Returns whether the rules let `user_id` make this edit.
fn is_allowed(user_id: Str, make_edit: fn(edit State)) -> Bool {
  var before = State {}
  before.rooms.insert("room", anns_room())
  var after = copy before, tx = saved_state.fake_tx(user_id, Moment.epoch())
  make_edit(edit after)
  saved_state.run_rules(before, after, edit tx)
  tx.broken_rule is none
}

test "nobody can set someone else's name" {
  expect is_allowed("ann", db => db.names.put("ann", "Ann"))
  expect not is_allowed("bo", db => db.names.put("ann", "Ann"))
}

test "others can come and go, but only its host can change a room" {
  renamed = Room { ..anns_room(), name: "Saturday" }
  expect is_allowed("ann", db => db.rooms.put("room", renamed))
  expect not is_allowed("bo", db => db.rooms.put("room", renamed))
  expect not is_allowed("bo", db => db.rooms.put("another", Room { ..renamed, code: "OTHER" }))
  expect not is_allowed("bo", db => db.rooms.remove("room"))

  with_bo = Room { ..anns_room(), seats: anns_room().seats + [Seat { player_id: "bo" }] }
  expect is_allowed("bo", db => db.rooms.put("room", with_bo))
  own_side = Room {
    ..anns_room(),
    seats: anns_room().seats + [Seat { player_id: "bo", side: :patrol }],
  }

  expect not is_allowed("bo", db => db.rooms.put("room", own_side))
  expect not is_allowed("cy", db => db.rooms.put("room", with_bo))
  expect not is_allowed("bo", db => db.rooms.put("room", Room { ..with_bo, host_id: "bo" }))
}
