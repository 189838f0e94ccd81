// These tests break each rule on purpose. The mutations never do, so nothing else would notice if
// one were weakened.

import random
import ../share/board { Move }
import ../share/referee {
  after_any_order, approach, drift, drifts, haars_run, hidden_in, last_hours,
}

const out_of_turn = "only the side whose turn it is can move"
const unlawful = "every move, slip and ending is one that the rules allow"

fn anns_room() -> Room {
  Room { name: "Friday", code: "CODE", host_id: "ann", seats: [Seat { player_id: "ann" }] }
}

// Ann smuggles and Bo patrols. The boat has just been hidden.
fn new_game() -> Game {
  play = Play { chart: :open_water, stage: :under_way }
  Game { smugglers: ["ann"], patrol: ["bo"], started: Moment.epoch(), play }
}

fn put_game(edit db: State, number: Int, game: Game, track: Track) {
  db.games.put(("room", number), game)
  db.tracks.put(("room", number), Private("room", track))
}

// Game 1 is over, and game 2 is under way.
fn saved_with(second: Truth = hidden_in(:haar, [])) -> State {
  var db = State {}
  db.rooms.insert("room", anns_room())
  put_truth(edit db, 1, Truth { play: Play { chart: :open_water, stage: :over(:called_off) } })
  put_truth(edit db, 2, second)
  db
}

// The revision goes up with the play, as it does on the server.
fn put_truth(edit db: State, number: Int, truth: Truth) {
  was = db.games.get(("room", number)) else new_game()
  revision = was.revision + if truth.play == was.play { 0 } else { 1 }
  put_game(edit db, number, Game { ..was, play: truth.play, revision }, track_of(truth))
}

// The first rule that stops `user_id` from making this edit.
fn broken_rule(before: State, user_id: Str, make_edit: fn(edit State)) -> Text? {
  var after = copy before, tx = saved_state.fake_tx(user_id, Moment.epoch())
  make_edit(edit after)
  saved_state.run_rules(before, after, edit tx)
  tx.broken_rule.map(name => "{name}")
}

fn is_allowed(user_id: Str, make_edit: fn(edit State)) -> Bool {
  broken_rule(saved_with(), user_id, make_edit) is none
}

// The rule that stops `user_id` from changing game 2 in this way.
fn objection(user_id: Str, from: Truth, to: Truth) -> Text? {
  broken_rule(saved_with(from), user_id, db => put_truth(edit db, 2, to))
}

fn ended(truth: Truth, ending: Ending) -> Truth {
  Truth { ..truth, play: Play { ..truth.play, stage: :over(ending) } }
}

fn with_boat_in(truth: Truth, bank: Bank) -> Truth {
  Truth { ..truth, track: truth.track[..truth.track.size - 1].list() + [bank] }
}

// This makes a move behind the referee's back.
fn with_move(truth: Truth, move: Move) -> Truth {
  var next = copy truth
  next.play.moves.push(move)
  next.track.push(truth.track[truth.track.size - 1])
  next
}

fn cut_to(truth: Truth, moves: Int) -> Truth {
  var next = copy truth
  next.play.moves.truncate(moves)
  next.track.truncate(moves + 1)
  next
}

test "nobody can set someone else's name" {
  expect is_allowed("ann", db => db.names.put("ann", "Ann"))
  expect not is_allowed("bo", db => db.names.put("ann", "Ann"))
}

test "others can come and go, but only its host can change a room" {
  renamed = Room { ..anns_room(), name: "Saturday" }
  expect is_allowed("ann", db => db.rooms.put("room", renamed))
  expect not is_allowed("bo", db => db.rooms.put("room", renamed))
  expect not is_allowed("bo", db => db.rooms.put("another", Room { ..renamed, code: "OTHER" }))
  expect not is_allowed("bo", db => db.rooms.remove("room"))

  with_bo = Room { ..anns_room(), seats: anns_room().seats + [Seat { player_id: "bo" }] }
  expect is_allowed("bo", db => db.rooms.put("room", with_bo))
  own_side = Room {
    ..anns_room(),
    seats: anns_room().seats + [Seat { player_id: "bo", side: :patrol }],
  }

  expect not is_allowed("bo", db => db.rooms.put("room", own_side))
  expect not is_allowed("cy", db => db.rooms.put("room", with_bo))
  expect not is_allowed("bo", db => db.rooms.put("room", Room { ..with_bo, host_id: "bo" }))
}

test "only the host changes a room's code, even as someone comes or goes" {
  var saved = State {}
  with_bo = Room { ..anns_room(), seats: anns_room().seats + [Seat { player_id: "bo" }] }
  (was, now) = each((with_bo, with_bo), (anns_room(), with_bo), (with_bo, anns_room()))
  saved.rooms.insert("room", was)
  recoded = Room { ..now, code: "OTHER" }
  expect broken_rule(saved, "ann", db => db.rooms.put("room", recoded)) is none
  expect broken_rule(saved, "bo", db => db.rooms.put("room", recoded))
    == "others can come and go, but only its host can change a room"
}

test "nobody changes sides during a game" {
  recruited =
    each(Game { ..new_game(), smugglers: ["ann", "cy"] }, Game { ..new_game(), patrol: ["cy"] })
  expect broken_rule(saved_with(), "ann", db => db.games.put(("room", 2), recruited))
    == "nobody changes sides during a game"
}

test "a game that has ended never changes" {
  expect broken_rule(saved_with(), "ann", db => put_truth(edit db, 1, Truth {
    play: Play { chart: :open_water },
  })) == "a game that has ended never changes"

  // Nor does its track, which the replay shows.
  over = ended(hidden_in(:haar, [drift(:haar, "C1")]), :called_off)
  expect objection("ann", over, with_boat_in(over, :murk)) == out_of_turn
}

test "only the side whose turn it is can move" {
  (begun, moved) = (hidden_in(:haar, []), hidden_in(:haar, [drift(:haar, "C1")]))
  expect objection("ann", begun, moved) is none
  expect objection(each("bo", "cy"), begun, moved) == out_of_turn
  expect objection("bo", begun, with_boat_in(begun, :murk)) == out_of_turn

  // Ann ends her own turn, and then Bo's.
  turn = drifts("B2", "D2", "F2")
  expect objection("ann", hidden_in(:haar, turn[..3]), hidden_in(:haar, turn + [:end_turn]))
    == out_of_turn
}

test "the patrol can't trade its sail for the end of its turn and a drift" {
  sailed = hidden_in(:haar, approach)
  drifted = hidden_in(:haar, approach + [:take_back, :end_turn, drift(:haar, "B2")])
  expect objection("bo", sailed, drifted) == out_of_turn
}

// From each point of a game, this plays on until the other side has done something.
test "nobody can save a change that holds an order of the other side's" (chart: Chart, seed: u32) {
  var truth = hidden_in(:haar, [], chart: chart), rng = random.new(seed)
  while truth.play.turn() is some(side) {
    var handed_over = copy truth
    while handed_over.play.turn() == side { handed_over = after_any_order(handed_over, edit rng) }
    if not handed_over.play.is_over() {
      answered = after_any_order(handed_over, edit rng)
      for user_id in ["ann", "bo"] { expect objection(user_id, truth, answered) is not none }
    }

    truth = after_any_order(truth, edit rng)
  }
}

test "a game's chart, finished turns and searches stay" {
  rule = "a game's chart, finished turns and searches stay"
  sailed = hidden_in(:haar, approach)
  count = sailed.play.moves.size
  expect objection("bo", sailed, cut_to(sailed, count - 1)) is none
  expect objection("bo", sailed, cut_to(sailed, count - 2)) == rule
  expect objection("bo", cut_to(sailed, count - 1), cut_to(sailed, count - 2)) == rule
  expect objection("ann", hidden_in(:haar, approach + [:search(:murk)]), sailed) == rule

  // The first turn's drifts come in another order, to the same squares.
  reordered = hidden_in(:haar, [approach[1], approach[0]].list() + approach[2..])
  expect objection("bo", sailed, reordered) == rule

  begun = hidden_in(:haar, [])
  expect objection("ann", begun, Truth { ..begun, play: Play { ..begun.play, chart: :narrows } })
    == rule
  expect objection("ann", begun, Truth { play: Play { chart: :open_water } }) == rule
}

test "a hidden boat only moves by a slip, or by undoing one" {
  rule = "a hidden boat only moves by a slip, or by undoing one"
  (begun, touching) = (hidden_in(:haar, []), hidden_in(:haar, [drift(:haar, "C1")]))
  expect objection("ann", touching, with_boat_in(touching, :murk)) is none
  expect objection("ann", with_boat_in(touching, :murk), begun) is none

  apart = hidden_in(:haar, [drift(:haar, "B2")])
  expect objection("ann", apart, with_boat_in(apart, :murk)) == rule

  // Each of these is a lawful game, but one in which the boat was hidden somewhere else.
  expect objection("ann", begun, hidden_in(:wisp, [])) == rule
  expect objection("ann", apart, hidden_in(:wisp, [drift(:haar, "B2")])) == rule

  // The banks touch as the patrol's turn ends, but the slip isn't the patrol's to make.
  waiting = hidden_in(:haar, drifts("C2", "D2", "E2"), chart: :narrows)
  next = with_move(waiting, :end_turn)
  expect objection("bo", waiting, next) is none
  expect objection("bo", waiting, with_boat_in(next, :murk)) == rule
}

test "where the boat was hidden is never rewritten, and it only leaves by fair slips" {
  rule = "where the boat was hidden is never rewritten"
  (begun, slipped) =
    (hidden_in(:murk, [], chart: :narrows), hidden_in(:murk, [:slip(:wisp)], chart: :narrows))
  expect objection("ann", begun, slipped) is none and objection("ann", slipped, begun) is none
  expect objection("ann", begun, with_boat_in(begun, :wisp)) == rule
  expect objection("ann", slipped, Truth { ..slipped, early_slip_from: :haar }) == rule

  // On Open Water, the banks start apart.
  fresh = Truth { play: Play { chart: :open_water } }
  expect objection("ann", fresh, Truth { ..hidden_in(:haar, []), early_slip_from: :murk })
    == unlawful
}

test "a game's row only changes with its play, and its revision" {
  rule = "a game's row only changes with its play, and its revision"
  touched = each(
    Game { ..new_game(), revision: 1 },
    Game { ..new_game(), started: Moment.epoch() + 1s },
    Game { ..new_game(), mode: :sides_vote },
  )
  expect broken_rule(saved_with(), "ann", db => db.games.put(("room", 2), touched)) == rule

  moved = hidden_in(:haar, [drift(:haar, "C1")])
  miscounted = Game { ..new_game(), play: moved.play, revision: each(0, 2) }
  expect broken_rule(saved_with(), "ann", db => put_game(edit db, 2, miscounted, track_of(moved)))
    == rule
}

test "every move, slip and ending is one that the rules allow" {
  begun = hidden_in(:haar, [])
  expect objection("ann", begun, with_move(begun, board.drift(:haar, "B3"))) == unlawful
  expect objection("ann", begun, Truth { ..hidden_in(:haar, [drift(:haar, "B2")]), track: [:haar] })
    == unlawful
  expect broken_rule(saved_with(), "ann", db => db.tracks.remove(("room", 2))) == unlawful

  // A search misses the boat in its own bank.
  cornered = hidden_in(:murk, approach)
  expect objection("bo", cornered, with_move(cornered, :miss(:murk))) == unlawful
}

test "only the host starts a game, as the room is set up" {
  rule = "only the host starts a game, as the room is set up"
  seats = [Seat { player_id: "ann", side: :smugglers }, Seat { player_id: "bo", side: :patrol }]
  var idle = saved_with(ended(hidden_in(:haar, []), :called_off)), busy = saved_with()
  idle.rooms.put("room", Room { ..anns_room(), seats })
  busy.rooms.put("room", Room { ..anns_room(), seats })

  fresh = Game { ..new_game(), play: Play { chart: :open_water } }
  expect broken_rule(idle, "ann", db => put_game(edit db, 3, fresh, Track {})) is none
  expect broken_rule(idle, "bo", db => put_game(edit db, 3, fresh, Track {})) == rule
  expect broken_rule(busy, "ann", db => put_game(edit db, 3, fresh, Track {})) == rule

  rigged = each(
    Game { ..fresh, smugglers: ["ann", "cy"] },
    Game { ..fresh, patrol: ["cy"] },
    Game { ..fresh, mode: :sides_vote },
    Game { ..fresh, play: Play { chart: :narrows } },
    Game { ..fresh, play: Play { chart: :open_water, stage: :over(:gave_up(:patrol)) } },
  )

  expect broken_rule(idle, "ann", db => put_game(edit db, 3, rigged, Track {})) == rule
}

// The host changes the room's setup and starts a game to match, all in one change.
fn objection_to_start(was: Room, now: Room) -> Text? {
  var idle = State {}
  idle.rooms.insert("room", was)
  (smugglers, patrol) = (now.players_on(:smugglers), now.players_on(:patrol))
  game = Game { ..new_game(), smugglers, patrol, play: Play { chart: now.chart }, mode: now.mode }
  broken_rule(idle, "ann", db => {
    db.rooms.put("room", now)
    put_game(edit db, 1, game, Track {})
  })
}

fn room_with_sides(ann: Side?, bo: Side?, cy: Side?) -> Room {
  sides = [("ann", ann), ("bo", bo), ("cy", cy)]
  Room { ..anns_room(), seats: sides.map(((player_id, side)) => Seat { player_id, side }) }
}

test "starting a game keeps the chart and mode, and deals in no watcher" {
  was = room_with_sides(:smugglers, :patrol, none)
  expect objection_to_start(was, room_with_sides(:patrol, :smugglers, none)) is none

  now = each(
    Room { ..was, chart: :narrows },
    Room { ..was, mode: :sides_vote },
    room_with_sides(:smugglers, :patrol, :smugglers),
    room_with_sides(:smugglers, :patrol, :patrol),
  )

  expect objection_to_start(was, now)
    == "starting a game keeps the chart and mode, and deals in no watcher"
}

test "each ending is brought about by the right player" {
  (begun, cornered) = (hidden_in(:haar, []), hidden_in(:murk, approach))
  (run, night) = (approach + haars_run + [:end_turn], approach + haars_run + last_hours)
  (rightful, from, to) = each(
    ("ann", begun, ended(begun, :called_off)),
    ("ann", cornered, ended(cornered, :gave_up(:smugglers))),
    ("bo", begun, ended(begun, :gave_up(:patrol))),
    ("bo", cornered, ended(cornered, :found(:murk))),
    ("ann", hidden_in(:haar, run), hidden_in(:haar, run + [:land])),
  )

  expect objection(rightful, from, to) is none
  for other in ["ann", "bo", "cy"].filter(name => name != rightful) {
    expect objection(other, from, to) == "each ending is brought about by the right player"
  }

  // Whichever way dawn goes, it's the patrol's move that brings it.
  for bank in [Bank.haar, :wisp] {
    (late, dawn) = (hidden_in(bank, night), hidden_in(bank, night + [:end_turn]))
    expect objection("bo", late, dawn) is none
    expect objection("ann", late, dawn) == out_of_turn
  }
}

test "nobody wins a game by just saying so" {
  begun = hidden_in(:haar, [])
  expect objection("ann", begun, ended(begun, :landed)) == unlawful
  expect objection(each("ann", "bo"), begun, ended(begun, each(:dawn, :found(:haar))))
    == "each ending is brought about by the right player"

  cornered = hidden_in(:haar, approach)
  expect objection("bo", cornered, ended(cornered, each(:dawn, :found(:murk), :found(:haar))))
    == unlawful
}

test "a game is only deleted with its room" {
  expect is_allowed("ann", db => db.close_room("room"))
  key: GameKey = ("room", each(1, 2))
  expect broken_rule(saved_with(), "ann", db => {
    db.games.remove(key)
    db.tracks.remove(key)
  }) == "a game is only deleted with its room"
}

test "nobody can write in someone else's name" {
  from_ann = Private("room/room", Message { author_id: "ann", text: "Ahoy" })
  expect is_allowed("ann", db => db.messages.put(("room", "room", 1), from_ann))
  expect broken_rule(saved_with(), "bo", db => db.messages.put(("room", "room", 1), from_ann))
    == "nobody can write in someone else's name"
}

fn say(edit db: State, author_id: Str, channel: Str) {
  db.messages.put(("room", channel, 1), Private("room/{channel}", Message {
    author_id,
    text: "Ahoy",
  }))
}

test "only a chat's own players can write in it" {
  rule = "only a chat's own players can write in it"

  // Cy watches, and Mal isn't in the room.
  var saved = saved_with()
  seats = ["ann", "bo", "cy"].map(player_id => Seat { player_id })
  saved.rooms.put("room", Room { ..anns_room(), seats })
  channels = ["room", "1/smugglers", "2/smugglers", "2/patrol", "3/patrol", "lobby"]
  (user_id, open_to_them) = each(
    ("ann", ["room", "1/smugglers", "2/smugglers"].list()),
    ("bo", ["room", "2/patrol"].list()),
    ("cy", ["room"].list()),
    ("mal", List<Str>()),
  )

  for channel in channels {
    expect broken_rule(saved, user_id, db => say(edit db, user_id, channel))
      == if open_to_them.has(channel) { none } else { some(rule) }
  }

  // Nor can they delete from another, or save a message for its readers to open.
  say(edit saved, "ann", "2/smugglers")
  expect broken_rule(saved, "bo", db => db.messages.remove(("room", "2/smugglers", 1))) == rule
  misfiled = Private("room/2/patrol", Message { author_id: "ann", text: "We're in Haar" })
  expect broken_rule(saved, "ann", db => db.messages.put(("room", "2/smugglers", 2), misfiled))
    == rule
}

test "closing a room removes all that belongs to it, and nothing of another's" {
  var db = State {}
  db.rooms.insert("room", anns_room())
  put_game(edit db, 1, new_game(), Track { banks: [:haar] })
  for room_id in ["room", "room2"] {
    db.messages.put((room_id, "room", 1), Private("", Message { author_id: "ann", text: "Ahoy" }))
  }

  db.close_room("room")
  expect (db.rooms.size(), db.games.size(), db.tracks.size(), db.messages.size()) == (0, 0, 0, 1)
}

// ## Sides that vote
// Each of these changes is made at the epoch.

const not_the_winner = "a voting side's turn is one whole plan that has won"
const south: List<Order> = drifts("B2", "D2", "F2")
const west: List<Order> = drifts("A1", "C1", "E1")

// In game 2, four smugglers vote, and Bo patrols alone.
fn voting_on(huddle: Huddle) -> State {
  var db = saved_with()
  game = Game { ..new_game(), smugglers: ["ann", "cy", "di", "ed"], mode: :sides_vote }
  put_game(edit db, 2, game, Track { banks: [:haar] })
  db.put_huddle(("room", 2), :smugglers, huddle)
  db
}

// The plan to go south is the older one.
fn split(for_south: List<Text>, for_west: List<Text>, left: Duration = 1ms) -> Huddle {
  Huddle {
    plans: [Plan { orders: south, backers: for_south }, Plan { orders: west, backers: for_west }],
    deadline: Moment.epoch() + left,
  }
}

fn objection_to_turn(user_id: Str, huddle: Huddle, to: Truth, kept: Huddle = Huddle {}) -> Text? {
  broken_rule(voting_on(huddle), user_id, db => {
    put_truth(edit db, 2, to)
    db.put_huddle(("room", 2), :smugglers, kept)
    if to.play.is_over() { db.huddles.remove(("room", 2, "smugglers")) }
  })
}

fn objection_to_vote(user_id: Str, was: Huddle, now: Huddle) -> Text? {
  broken_rule(voting_on(was), user_id, db => db.put_huddle(("room", 2), :smugglers, now))
}

test "before the countdown runs out, a plan needs more than half of the side" {
  (huddle, played) = (split(["ann", "cy"], ["di"]), hidden_in(:haar, south))
  for user_id in ["di", "ed"] { expect objection_to_turn(user_id, huddle, played) is none }
  expect objection_to_turn(each("ann", "bo", ""), huddle, played) == not_the_winner
  expect objection_to_turn("ed", huddle, hidden_in(:haar, west)) == not_the_winner
  expect objection_to_turn("ed", Huddle {}, played) == not_the_winner
}

test "once it has run out, only the leader can be played" {
  (huddle, leader, other) = each(
    (split(["ann"], ["cy", "di"], left: 0s), west, south),
    (split(["ann", "ed"], ["cy", "di"], left: 0s), south, west),
  )
  expect objection_to_turn("", huddle, hidden_in(:haar, leader)) is none
  expect objection_to_turn(each("", "ed"), huddle, hidden_in(:haar, other)) == not_the_winner
}

test "a plan that has won is played whole, with nothing more, and doesn't stay listed" {
  (huddle, played) = (split(["ann", "cy"], ["di"]), hidden_in(:haar, south))
  wrong = each(
    cut_to(played, 1),
    with_move(played, :end_turn),
    hidden_in(:wisp, south),
    hidden_in(:wisp, []),
    ended(played, :called_off),
  )
  expect objection_to_turn("ed", huddle, wrong) == not_the_winner
  expect objection_to_turn("ed", huddle, played, kept: huddle) == not_the_winner
}

test "a voting side gives up only if most of it offer to" {
  (huddle, conceded) =
    (Huddle { offers: ["ann", "cy"] }, ended(hidden_in(:haar, []), :gave_up(:smugglers)))
  expect objection_to_turn("di", huddle, conceded) is none
  expect objection_to_turn("cy", huddle, conceded)
    == "a voting side gives up only if most of it offer to"
}

test "a player only changes their own vote or offer" {
  was = Huddle { ..split(["ann", "cy"], ["di"]), offers: ["cy"] }
  now = each(
    Huddle { ..was, plans: split(["ann"], ["di", "cy"]).plans },
    Huddle { ..was, plans: split(["ann"], ["di"]).plans },
    Huddle { ..was, offers: [] },
  )

  rule = "a player only changes their own vote or offer"
  expect objection_to_vote("cy", was, now) is none and objection_to_vote("cy", now, was) is none
  expect objection_to_vote("di", was, now) == rule and objection_to_vote("di", now, was) == rule
  expect objection_to_vote("bo", Huddle {}, Huddle { offers: ["bo"] }) == rule
}

test "voting closes 90 seconds after the first plan" {
  rule = "voting closes 90 seconds after the first plan"
  first = Huddle {}.with_vote("ann", south, Moment.epoch())
  expect objection_to_vote("ann", Huddle {}, first) is none
  hurried = Huddle { ..first, deadline: Moment.epoch() + 89s }
  expect objection_to_vote("ann", Huddle {}, hurried) == rule
  expect objection_to_vote("ann", hurried, first) == rule
  expect objection_to_vote(
    "ed",
    split(["ann"], ["di"], left: 0s),
    split(["ann"], ["di", "ed"], left: 0s),
  ) == rule
}

test "only a voting side of a game that's under way has a huddle" {
  rule = "only a voting side of a game that's under way has a huddle"
  saved = voting_on(split(["ann"], ["di"]))
  expect broken_rule(saved, "bo", db => db.put_huddle(("room", each(1, 2, 3)), :patrol, Huddle {}))
    == rule
  called_off = ended(hidden_in(:haar, []), :called_off)
  expect broken_rule(saved, "ann", db => put_truth(edit db, 2, called_off)) == rule
}

// The store reads an older row with these defaults.
test "a room or a game that was saved without a mode doesn't vote" {
  game = Game { ..new_game(), smugglers: ["ann", "cy"], patrol: ["bo", "di"] }
  expect anns_room().mode is :anyone_moves and not Side.all.any(side => game.votes(side))
}

// ## The last action

const not_done = "an action is noted as it's done, under whoever did it"
const indiscreet = "outside a side, its slips and its voters aren't noted"

fn note(edit db: State, audience: Side?, actor: Actor, at: Moment = Moment.epoch()) {
  db.last_actions.put(action_key(("room", 2), audience), Private("room", Action { actor, at }))
}

// Ann drifts a bank, and that's noted for the watchers.
fn objection_to_note(actor: Actor, at: Moment = Moment.epoch()) -> Text? {
  broken_rule(saved_with(), "ann", db => {
    put_truth(edit db, 2, hidden_in(:haar, [drift(:haar, "C1")]))
    note(edit db, none, actor, at: at)
  })
}

test "an action is noted as it's done, under whoever did it" {
  expect objection_to_note(:player("ann")) is none
  expect objection_to_note(each(:player("bo"), :side(:smugglers), :side(:patrol))) == not_done
  expect objection_to_note(:player("ann"), at: Moment.epoch() + each(1ms, -1ms)) == not_done

  // Zed only watches, and no plan has been played.
  expect broken_rule(saved_with(), "zed", db => note(edit db, none, :player("zed"))) == not_done
  expect broken_rule(
    voting_on(Huddle {}),
    "ann",
    db => note(edit db, :smugglers, :side(:smugglers)),
  ) == not_done
}

test "a slip is only noted for the smugglers" {
  touching = hidden_in(:haar, [drift(:haar, "C1")])
  audience = each(audiences)
  objected = broken_rule(saved_with(touching), "ann", db => {
    put_truth(edit db, 2, with_boat_in(touching, :murk))
    note(edit db, audience, :player("ann"))
  })

  expect objected == if audience == :smugglers { none } else { some(indiscreet) }
}

// Ed's vote carries a plan.
fn objection_to_credit(audience: Side?, actor: Actor) -> Text? {
  broken_rule(voting_on(split(["ann", "cy"], ["di"])), "ed", db => {
    put_truth(edit db, 2, hidden_in(:haar, south))
    db.put_huddle(("room", 2), :smugglers, Huddle {})
    note(edit db, audience, actor)
  })
}

test "a voter is only named to their own side, even if their vote plays a plan" {
  outsiders: Side? = each(some(:patrol), none)
  expect objection_to_credit(:smugglers, :player("ed")) is none
  expect objection_to_credit(outsiders, :side(:smugglers)) is none
  expect objection_to_credit(outsiders, :side(:patrol)) == not_done
  expect objection_to_credit(outsiders, :player("ed")) == indiscreet

  // Nor can a vote show by taking their line away.
  var saved = voting_on(Huddle {})
  note(edit saved, outsiders, :player("bo"))
  expect broken_rule(saved, "ed", db => db.last_actions.remove(action_key(("room", 2), outsiders)))
    == indiscreet
}

test "only a game that's under way has a last action" {
  var saved = saved_with()
  note(edit saved, each(audiences), :player("ann"))
  called_off = ended(hidden_in(:haar, []), :called_off)
  expect broken_rule(saved, "ann", db => put_truth(edit db, 2, called_off))
    == "only a game that's under way has a last action"
}
