// Proofs that what the server sends doesn't depend on the boat, or on the other side's votes or
// last action. Only the prover calls them.
import calls { Seen }
import server/backend { Now, User }
import server/private_rows { Private }
import ../share/board { Side }
import ../share/play { Order }
import ../share/secret { Secret }
import ./account
import ./actions
import ./chat
import ./games
import ./huddle { Huddle }
import ./invitations
import ./orders { Glimpse }
import ./results
import ./rooms
import ./state { Action, GameKey, State }
import ./votes { Decision }

type Reply<T, E> = sent(T) | refused(E)

fn reply<T, E>(query: fn() -> T fails E) -> Reply<T, E> {
  :sent(query() catch refusal { return :refused(refusal) })
}

// Take a game that isn't over, and anyone who isn't one of its smugglers. Putting its boat anywhere
// else makes no difference to what they're sent for that game, or for any other.
pub fn the_boat_is_never_shown(
  user: User,
  edit db: State,
  key: GameKey,
  other_secret: Private<Secret>,
  asked: GameKey,
) -> ProofOnly<Bool> fails nothing {
  claim result

  game = db.games.get(key) else return proof_only(true)
  if game.play.stage is :over(_) or game.smugglers.has(user.id) { return proof_only(true) }
  before = reply(() => games.show(user, db, asked.0, asked.1))
  db.secrets.put(key, other_secret)
  after = reply(() => games.show(user, db, asked.0, asked.1))
  proof_only(identical(before, after))
}

// Every other query, with its arguments. Add a case for each new one.
pub type Query =
  | my_name
  | chat_list(room_id: Text, game: Int?)
  | invitation(code: Text)
  | results_of(room_id: Text)
  | my_rooms
  | room(id: Text)
  | time(now: Now)

// None of those depends on any boat, whoever asks.
pub fn other_queries_ignore_the_boat(
  user: User,
  edit db: State,
  key: GameKey,
  other_secret: Private<Secret>,
  query: Query,
) -> ProofOnly<Bool> fails nothing {
  claim result

  before = copy db
  db.secrets.put(key, other_secret)
  is_answered_alike(user, before, db, query)
}

fn is_answered_alike(user: User, before: State, db: State, query: Query) -> ProofOnly<Bool> {
  match query {
    :my_name => is_same(before, db, saved => account.my_name(user, saved))
    :chat_list(id, game) => is_same(before, db, saved => chat.list(user, saved, id, game))
    :invitation(code) => is_same(before, db, saved => invitations.show(user, saved, code))
    :results_of(id) => is_same(before, db, saved => results.of_room(user, saved, id))
    :my_rooms => is_same(before, db, saved => rooms.mine(user, saved))
    :room(id) => is_same(before, db, saved => rooms.show(user, saved, id))
    :time(now) => is_same(before, db, _ => votes.time(user, now))
  }
}

fn is_same<T, E>(one: State, other: State, query: fn(State) -> T fails E) -> ProofOnly<Bool> {
  (first, second) = (reply(() => query(one)), reply(() => query(other)))
  proof_only(identical(first, second))
}

// Nobody but its smugglers can find the boat by trying orders, or by guessing at what a smuggler's
// screen shows. Wherever it is, an order is taken or refused alike, and in the same words.
pub fn no_refusal_gives_the_boat_away(
  user: User,
  db: State,
  key: GameKey,
  secrets: (Secret, Secret),
  now: Now,
  seen: Seen<Glimpse>,
  order: Order,
) -> ProofOnly<Bool> fails nothing {
  claim result

  game = db.games.get(key) else return proof_only(true)
  if game.play.stage is :over(_) or game.smugglers.has(user.id) { return proof_only(true) }
  first = reply(() => try_order(user, db, key, secrets.0, now, seen, order))
  second = reply(() => try_order(user, db, key, secrets.1, now, seen, order))
  proof_only(identical(first, second))
}

fn try_order(
  user: User,
  db: State,
  key: GameKey,
  secret: Secret,
  now: Now,
  seen: Seen<Glimpse>,
  order: Order,
) {
  var world = copy db

  // allow(lost-edit): only the reply matters here.
  world.secrets.put(key, Private(key.0, secret))
  orders.give(user, edit world, now, key.0, key.1, seen, order)
}

// ## Sides that vote

// None stands for a side that has never had a plan or an offer.
fn set_huddle(edit db: State, key: GameKey, side: Side, other: Huddle?) {
  if other is some(huddle) {
    db.put_huddle(key, side, huddle)
  } else {
    db.huddles.remove(state.huddle_key(key, side))
  }
}

// Take anyone who isn't on a side. Giving it other plans, votes and offers, and another countdown,
// makes no difference to what they're sent for that game, or for any other.
pub fn a_huddle_is_never_shown(
  user: User,
  edit db: State,
  key: GameKey,
  side: Side,
  other: Huddle?,
  asked: GameKey,
) -> ProofOnly<Bool> fails nothing {
  claim result

  if db.games.get(key)?.side_of(user.id) == side { return proof_only(true) }
  before = reply(() => games.show(user, db, asked.0, asked.1))
  set_huddle(edit db, key, side, other)
  after = reply(() => games.show(user, db, asked.0, asked.1))
  proof_only(identical(before, after))
}

pub fn other_queries_ignore_huddles(
  user: User,
  edit db: State,
  key: GameKey,
  side: Side,
  other: Huddle?,
  query: Query,
) -> ProofOnly<Bool> fails nothing {
  claim result

  before = copy db
  set_huddle(edit db, key, side, other)
  is_answered_alike(user, before, db, query)
}

pub type Choice = propose(List<Order>) | back(List<Order>) | withdraw
pub data Vote { key: GameKey, now: Now, seen: Seen<Decision>, choice: Choice }

fn try_vote(user: User, db: State, vote: Vote) {
  Vote { key, now, seen, choice } = vote
  var world = copy db
  match choice {
    // allow(lost-edit): only the reply matters here.
    :propose(plan) => votes.propose(user, edit world, now, key.0, key.1, seen, plan)
    :back(plan) => votes.back(user, edit world, now, key.0, key.1, seen, plan)
    :withdraw => votes.withdraw(user, edit world, now, key.0, key.1, seen)
  }
}

// Nor can they find out by voting, which is taken or refused alike, and in the same words.
pub fn no_refusal_gives_a_huddle_away(
  user: User,
  edit db: State,
  key: GameKey,
  side: Side,
  other: Huddle?,
  vote: Vote,
) -> ProofOnly<Bool> fails nothing {
  claim result

  if db.games.get(key)?.side_of(user.id) == side { return proof_only(true) }
  before = reply(() => try_vote(user, db, vote))
  set_huddle(edit db, key, side, other)
  after = reply(() => try_vote(user, db, vote))
  proof_only(identical(before, after))
}

// The same goes for the patrol's proposals and votes, wherever the boat is.
pub fn no_vote_gives_the_boat_away(
  user: User,
  edit db: State,
  other_secret: Private<Secret>,
  vote: Vote,
) -> ProofOnly<Bool> fails nothing {
  claim result

  game = db.games.get(vote.key) else return proof_only(true)
  if game.smugglers.has(user.id) { return proof_only(true) }
  before = reply(() => try_vote(user, db, vote))
  db.secrets.put(vote.key, other_secret)
  after = reply(() => try_vote(user, db, vote))
  proof_only(identical(before, after))
}

// ## The last action
// `State.rules` has a slip or a vote noted for its own side alone. These show that it stays there.

fn set_last_action(edit db: State, key: GameKey, side: Side, other: Action?) {
  if other is some(action) {
    db.last_actions.put(state.action_key(key, side), Private(key.0, action))
  } else {
    db.last_actions.remove(state.action_key(key, side))
  }
}

// Take anyone who isn't on a side. Giving it another last action, or none, makes no difference to
// what they're sent for that game, or for any other.
pub fn a_sides_last_action_is_never_shown(
  user: User,
  edit db: State,
  key: GameKey,
  side: Side,
  other: Action?,
  asked: GameKey,
) -> ProofOnly<Bool> fails nothing {
  claim result

  if db.games.get(key)?.side_of(user.id) == side { return proof_only(true) }
  before = reply(() => games.show(user, db, asked.0, asked.1))
  set_last_action(edit db, key, side, other)
  after = reply(() => games.show(user, db, asked.0, asked.1))
  proof_only(identical(before, after))
}

// Nor to their list of rooms, or any other query.
pub fn other_queries_ignore_a_sides_last_action(
  user: User,
  edit db: State,
  key: GameKey,
  side: Side,
  other: Action?,
  query: Query,
) -> ProofOnly<Bool> fails nothing {
  claim result

  if db.games.get(key)?.side_of(user.id) == side { return proof_only(true) }
  before = copy db
  set_last_action(edit db, key, side, other)

  // The list of rooms has a line for each.
  prove every room_id: Text {
    every number: Int {
      identical(
        actions.last_shown_to(before, user, room_id, number),
        actions.last_shown_to(db, user, room_id, number),
      )
    }
  }

  is_answered_alike(user, before, db, query)
}
