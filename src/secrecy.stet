// Proofs that what the server sends doesn't depend on the boat. Only the prover calls them.
import calls { Seen }
import server/backend { Now, User }
import server/private_rows { Private }
import ../share/banks { Bank }
import ../share/play { Order }
import ./account
import ./chat
import ./games
import ./invitations
import ./orders { Glimpse }
import ./results
import ./rooms
import ./state { GameKey, State, Track }
import ./votes

type Reply<T, E> = sent(T) | refused(E)

fn reply<T, E>(query: fn() -> T fails E) -> Reply<T, E> {
  :sent(query() catch refusal { return :refused(refusal) })
}

// Take a game that isn't over, and anyone who isn't one of its smugglers. Putting its boat anywhere
// else makes no difference to what they're sent for that game, or for any other.
pub fn the_boat_is_never_shown(
  user: User,
  edit db: State,
  key: GameKey,
  other_track: Private<Track>,
  asked: GameKey,
) -> ProofOnly<Bool> fails nothing {
  claim result

  game = db.games.get(key) else return proof_only(true)
  if game.play.stage is :over(_) or game.smugglers.has(user.id) { return proof_only(true) }
  before = reply(() => games.show(user, db, asked.0, asked.1))
  db.tracks.put(key, other_track)
  after = reply(() => games.show(user, db, asked.0, asked.1))
  proof_only(identical(before, after))
}

// Every other query, with its arguments. Add a case for each new one.
pub type Query =
  | my_name
  | chat_list(room_id: Text, game: Int?)
  | invitation(code: Text)
  | results_of(room_id: Text)
  | my_rooms
  | room(id: Text)
  | time(now: Now)

// None of those depends on any boat, whoever asks.
pub fn other_queries_ignore_the_boat(
  user: User,
  edit db: State,
  key: GameKey,
  other_track: Private<Track>,
  query: Query,
) -> ProofOnly<Bool> fails nothing {
  claim result

  before = copy db
  db.tracks.put(key, other_track)
  match query {
    :my_name => is_same(before, db, saved => account.my_name(user, saved))
    :chat_list(id, game) => is_same(before, db, saved => chat.list(user, saved, id, game))
    :invitation(code) => is_same(before, db, saved => invitations.show(user, saved, code))
    :results_of(id) => is_same(before, db, saved => results.of_room(user, saved, id))
    :my_rooms => is_same(before, db, saved => rooms.mine(user, saved))
    :room(id) => is_same(before, db, saved => rooms.show(user, saved, id))
    :time(now) => is_same(before, db, _ => votes.time(user, now))
  }
}

fn is_same<T, E>(one: State, other: State, query: fn(State) -> T fails E) -> ProofOnly<Bool> {
  (first, second) = (reply(() => query(one)), reply(() => query(other)))
  proof_only(identical(first, second))
}

// Nobody but its smugglers can find the boat by trying orders, or by guessing at what a smuggler's
// screen shows. Wherever it is, an order is taken or refused alike, and in the same words.
pub fn no_refusal_gives_the_boat_away(
  user: User,
  db: State,
  key: GameKey,
  tracks: (List<Bank>, List<Bank>),
  seen: Seen<Glimpse>,
  order: Order,
) -> ProofOnly<Bool> fails nothing {
  claim result

  game = db.games.get(key) else return proof_only(true)
  if game.play.stage is :over(_) or game.smugglers.has(user.id) { return proof_only(true) }
  first = reply(() => try_order(user, db, key, tracks.0, seen, order))
  second = reply(() => try_order(user, db, key, tracks.1, seen, order))
  proof_only(identical(first, second))
}

fn try_order(
  user: User,
  db: State,
  key: GameKey,
  banks: [Bank],
  seen: Seen<Glimpse>,
  order: Order,
) {
  var world = copy db

  // allow(lost-edit): only the reply matters here.
  world.tracks.put(key, Private(key.0, Track { banks }))
  orders.give(user, edit world, key.0, key.1, seen, order)
}
