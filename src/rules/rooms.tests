test "others can come and go, but only its host can change a room" {
  renamed = Room { ..anns_room(), name: "Saturday" }
  expect is_allowed("ann", db => db.rooms.put("room", renamed))
  expect not is_allowed("bo", db => db.rooms.put("room", renamed))
  expect not is_allowed("bo", db => db.rooms.put("another", Room { ..renamed, code: "OTHER" }))
  expect not is_allowed("bo", db => db.rooms.remove("room"))

  with_bo = Room { ..anns_room(), seats: anns_room().seats + [Seat { player_id: "bo" }] }
  expect is_allowed("bo", db => db.rooms.put("room", with_bo))
  own_side = Room {
    ..anns_room(),
    seats: anns_room().seats + [Seat { player_id: "bo", side: :patrol }],
  }

  expect not is_allowed("bo", db => db.rooms.put("room", own_side))
  expect not is_allowed("cy", db => db.rooms.put("room", with_bo))
  expect not is_allowed("bo", db => db.rooms.put("room", Room { ..with_bo, host_id: "bo" }))
}

test "only the host changes a room's code, even as someone comes or goes" {
  var saved = State {}
  with_bo = Room { ..anns_room(), seats: anns_room().seats + [Seat { player_id: "bo" }] }
  (was, now) = each((with_bo, with_bo), (anns_room(), with_bo), (with_bo, anns_room()))
  saved.rooms.insert("room", was)
  recoded = Room { ..now, code: "OTHER" }
  expect broken_rule(saved, "ann", db => db.rooms.put("room", recoded)) is none
  expect broken_rule(saved, "bo", db => db.rooms.put("room", recoded))
    == "others can come and go, but only its host can change a room"
}
