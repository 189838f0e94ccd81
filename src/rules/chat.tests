test "nobody can write in someone else's name" {
  from_ann = Private("room/room", Message { author_id: "ann", text: "Ahoy" })
  expect is_allowed("ann", db => db.messages.put(("room", "room", 1), from_ann))
  expect broken_rule(saved_with(), "bo", db => db.messages.put(("room", "room", 1), from_ann))
    == "nobody can write in someone else's name"
}

fn say(edit db: State, author_id: Str, channel: Str) {
  db.messages.put(("room", channel, 1), Private("room/{channel}", Message {
    author_id,
    text: "Ahoy",
  }))
}

test "only a chat's own players can write in it" {
  rule = "only a chat's own players can write in it"

  // Cy watches, and Mal isn't in the room.
  var saved = saved_with()
  seats = ["ann", "bo", "cy"].map(player_id => Seat { player_id })
  saved.rooms.put("room", Room { ..anns_room(), seats })
  channels = ["room", "1/smugglers", "2/smugglers", "2/patrol", "3/patrol", "lobby"]
  (user_id, open_to_them) = each(
    ("ann", ["room", "1/smugglers", "2/smugglers"].list()),
    ("bo", ["room", "2/patrol"].list()),
    ("cy", ["room"].list()),
    ("mal", List<Str>()),
  )

  for channel in channels {
    expect broken_rule(saved, user_id, db => say(edit db, user_id, channel))
      == if open_to_them.has(channel) { none } else { some(rule) }
  }

  // Nor can they delete from another, or save a message for its readers to open.
  say(edit saved, "ann", "2/smugglers")
  expect broken_rule(saved, "bo", db => db.messages.remove(("room", "2/smugglers", 1))) == rule
  misfiled = Private("room/2/patrol", Message { author_id: "ann", text: "We're in Haar" })
  expect broken_rule(saved, "ann", db => db.messages.put(("room", "2/smugglers", 2), misfiled))
    == rule
}
