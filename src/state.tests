// The tests in rules/ break each rule on purpose, with these helpers. The mutations never do, so
// nothing else would notice if one were weakened. Each change is made at the epoch.

import ../share/banks { Bank }
import ../share/board { Move }
import ../share/referee { drifts, hidden_in }

const out_of_turn = "only the side whose turn it is can move"

fn anns_room() -> Room {
  Room { name: "Friday", code: "CODE", host_id: "ann", seats: [Seat { player_id: "ann" }] }
}

// Ann smuggles and Bo patrols. The boat has just been hidden.
fn new_game() -> Game {
  play = Play { chart: :open_water, stage: :under_way }
  Game { smugglers: ["ann"], patrol: ["bo"], started: Moment.epoch(), play }
}

fn put_game(edit db: State, number: Int, game: Game, secret: Secret) {
  db.games.put(("room", number), game)
  db.secrets.put(("room", number), Private("room", secret))
}

// Game 1 is over, and game 2 is under way.
fn saved_with(second: Truth = hidden_in(:haar, [])) -> State {
  var db = State {}
  db.rooms.insert("room", anns_room())
  put_truth(edit db, 1, Truth { play: Play { chart: :open_water, stage: :over(:called_off) } })
  put_truth(edit db, 2, second)
  db
}

// The revision goes up with the play, as it does on the server.
fn put_truth(edit db: State, number: Int, truth: Truth) {
  was = db.games.get(("room", number)) else new_game()
  revision = was.revision + if truth.play == was.play { 0 } else { 1 }
  put_game(edit db, number, Game { ..was, play: truth.play, revision }, truth.secret)
}

// The first rule that stops `user_id` from making this edit.
fn broken_rule(before: State, user_id: Str, make_edit: fn(edit State)) -> Text? {
  var after = copy before, tx = saved_state.fake_tx(user_id, Moment.epoch())
  make_edit(edit after)
  saved_state.run_rules(before, after, edit tx)
  tx.broken_rule.map(name => "{name}")
}

fn is_allowed(user_id: Str, make_edit: fn(edit State)) -> Bool {
  broken_rule(saved_with(), user_id, make_edit) is none
}

// The rule that stops `user_id` from changing game 2 in this way.
fn objection(user_id: Str, from: Truth, to: Truth) -> Text? {
  broken_rule(saved_with(from), user_id, db => put_truth(edit db, 2, to))
}

fn ended(truth: Truth, ending: Ending) -> Truth {
  Truth { ..truth, play: Play { ..truth.play, stage: :over(ending) } }
}

fn with_boat_in(truth: Truth, bank: Bank) -> Truth {
  var next = copy truth
  next.secret.track[next.secret.track.size - 1] = bank
  next
}

// This makes a move behind the referee's back.
fn with_move(truth: Truth, move: Move) -> Truth {
  var next = copy truth
  next.play.moves.push(move)
  next.secret.track.push(truth.secret.track[truth.secret.track.size - 1])
  next
}

fn cut_to(truth: Truth, moves: Int) -> Truth {
  var next = copy truth
  next.play.moves.truncate(moves)
  next.secret.track.truncate(moves + 1)
  next
}

// ## Sides that vote

const south: List<Order> = drifts("B2", "D2", "F2")
const west: List<Order> = drifts("A1", "C1", "E1")

// In game 2, four smugglers vote, and Bo patrols alone.
fn voting_on(huddle: Huddle) -> State {
  var db = saved_with()
  game = Game { ..new_game(), smugglers: ["ann", "cy", "di", "ed"], mode: :sides_vote }
  put_game(edit db, 2, game, Secret { track: [:haar] })
  db.put_huddle(("room", 2), :smugglers, huddle)
  db
}

// The plan to go south is the older one.
fn split(for_south: List<Text>, for_west: List<Text>, left: Duration = 1ms) -> Huddle {
  Huddle {
    plans: [Plan { orders: south, backers: for_south }, Plan { orders: west, backers: for_west }],
    deadline: Moment.epoch() + left,
  }
}

// ## The tests of what has no file in rules/

test "nobody can set someone else's name" {
  expect is_allowed("ann", db => db.names.put("ann", "Ann"))
  expect not is_allowed("bo", db => db.names.put("ann", "Ann"))
}

test "closing a room removes all that belongs to it, and nothing of another's" {
  var db = State {}
  db.rooms.insert("room", anns_room())
  put_game(edit db, 1, new_game(), Secret { track: [:haar] })
  for room_id in ["room", "room2"] {
    db.messages.put((room_id, "room", 1), Private("", Message { author_id: "ann", text: "Ahoy" }))
  }

  db.close_room("room")
  expect (db.rooms.size(), db.games.size(), db.secrets.size(), db.messages.size()) == (0, 0, 0, 1)
}

// The store reads an older row with these defaults.
test "a room or a game that was saved without a mode doesn't vote" {
  game = Game { ..new_game(), smugglers: ["ann", "cy"], patrol: ["bo", "di"] }
  expect anns_room().mode is :anyone_moves and not Side.all.any(side => game.votes(side))
}
