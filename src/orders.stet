// How players change a game that's under way.
import calls { Seen }
import server/backend { Now, User }
import server/private_rows
import ../share/banks { Bank }
import ../share/board { Side }
import ../share/play { Ending, Order, Play }
import ./access
import ./actions
import ../share/referee { Truth }
import ./huddle { is_majority }
import ./state { Action, ActionKey, Game, GameKey, State }

// What a player's screen showed when they gave an order. A slip doesn't change the revision, which
// the patrol sees, so `boat` is how a smuggler's order is stopped by a teammate's slip.
pub data Glimpse { revision: Int, boat: Bank? }

export mutation give(
  user: User,
  edit db: State,
  now: Now,
  room_id: Text,
  number: Int,
  seen: Seen<Glimpse>,
  order: Order,
) {
  // An order that was given on an out-of-date screen is refused.
  claim if succeeds {
    (old db).games.row((room_id, number))?.revision == seen.value.revision
      and access.secret(old db, user, room_id, number)?.track.last() == seen.value.boat
  }

  // Unless their side votes, a player's order from an up-to-date screen is only refused if the
  // referee refuses it.
  claim if is_due(old db, user, (room_id, number), seen.value, order) { succeeds }

  // What's saved is the referee's decision, on that order from the user's own side.
  claim if succeeds {
    saved_truth(old db, (room_id, number)) is some(truth)
      and (old db).games.row((room_id, number))?.side_of(user.id) is some(own)
      and saved_truth(db, (room_id, number)) == referee.decide(truth, own, order)
  }

  // An order changes nothing but its own game, secret and last actions, and a slip nothing but the
  // secret and the smugglers' last action. Only one that ends the game clears any huddle.
  claim identical(db, State {
    ..old db,
    games: db.games,
    secrets: db.secrets,
    huddles: db.huddles,
    last_actions: db.last_actions,
  })

  claim identical(db.huddles, (old db).huddles)
    or (succeeds and db.games.row((room_id, number))?.play.is_over() == true)
  claim db.games.differs_only_at((old db).games, (room_id, number))
  claim db.secrets.differs_only_at((old db).secrets, (room_id, number))
  claim db.secrets.row((room_id, number))?.owner == (old db).secrets.row((room_id, number))?.owner
  claim every row: ActionKey {
    (row.0 == room_id and row.1 == number)
      or identical(db.last_actions.row(row), (old db).last_actions.row(row))
  }

  claim if order is :slip(_) {
    identical(db.games, (old db).games)
      and db.last_actions.differs_only_at((old db).last_actions, (room_id, number, "smugglers"))
  }

  // Unless it ends the game, an order that's taken becomes everyone's last action, or if it's a
  // slip, the smugglers'. One that's refused becomes nobody's.
  claim if succeeds and db.games.row((room_id, number))?.play.is_over() == false {
    every audience: Side? {
      (order is :slip(_) and audience != :smugglers)
        or db.last_action((room_id, number), audience, private_rows.read_as(room_id))
          == Action { actor: :player(user.id), at: now }
    }
  }

  claim if fails { identical(db.last_actions, (old db).last_actions) }

  game = unfinished_game(db, user, room_id, number)
  side = access.side(user, game)
  if game.votes(side) {
    fail calls.invalid("Your side votes on its turns, so propose a plan.")
  }

  // This is only what the user may see, or the patrol could test a guess at the boat.
  boat = access.secret(db, user, room_id, number)?.boat()
  seen.check_unchanged(
    Glimpse { revision: game.revision, boat },
    message: "The game had just changed, so that wasn't done. Have another look.",
  )

  play_order(edit db, (room_id, number), game, side, order, user.id, now)
}

// This opens the secret for either side, so it returns nothing.
pub fn play_order(
  edit db: State,
  key: GameKey,
  game: Game,
  side: Side,
  order: Order,
  player_id: Str,
  now: Moment,
) {
  truth = db.truth(key, private_rows.read_as(key.0)) else panic("every game has a secret")
  next = referee.decide(truth, side, order) catch refusal { fail calls.invalid(refusal.message) }
  db.put_secret(key, next.secret)
  if next.play == game.play {
    // Nobody else can tell that the boat has slipped.
    actions.note_secret(edit db, key, side, player_id, now)
  } else {
    actions.note_public(edit db, key, player_id, now)
    save(edit db, key, game, next.play)
  }
}

// A player can do this whoever's turn it is. If their side votes, it's an offer.
export mutation give_up(user: User, edit db: State, now: Now, room_id: Text, number: Int) {
  game = unfinished_game(db, user, room_id, number)
  side = access.side(user, game)
  if access.huddle(db, user, room_id, number)?.with_offer(user.id, true) is some(huddle)
      and not is_majority(huddle.offers, game.players_on(side)) {
    db.put_huddle((room_id, number), side, huddle)
    actions.note_secret(edit db, (room_id, number), side, user.id, now)
  } else {
    end(edit db, (room_id, number), game, :gave_up(side))
  }
}

export mutation withdraw_offer(user: User, edit db: State, now: Now, room_id: Text, number: Int) {
  side = access.side(user, unfinished_game(db, user, room_id, number))
  huddle = access.huddle(db, user, room_id, number) else return
  db.put_huddle((room_id, number), side, huddle.with_offer(user.id, false))
  actions.note_secret(edit db, (room_id, number), side, user.id, now)
}

export mutation call_off(user: User, edit db: State, room_id: Text, number: Int) {
  _ = access.hosted_room(db, user, room_id)
  end(edit db, (room_id, number), unfinished_game(db, user, room_id, number), :called_off)
}

pub fn unfinished_game(db: State, user: User, room_id: Str, number: Int) -> Game {
  game = access.game(db, user, room_id, number)
  if game.play.is_over() { fail calls.invalid(referee.Refusal.game_is_over.message) }
  game
}

fn end(edit db: State, key: GameKey, game: Game, ending: Ending) {
  save(edit db, key, game, Play { ..game.play, stage: :over(ending) })
}

// A game that ends takes its waiting plans, its offers and its last actions with it.
pub fn save(edit db: State, key: GameKey, game: Game, play: Play) {
  db.games.put(key, Game { ..game, play, revision: game.revision + 1 })
  if play.is_over() {
    db.huddles.remove(state.huddle_key(key, :smugglers))
    db.huddles.remove(state.huddle_key(key, :patrol))
    actions.forget(edit db, key)
  }
}

spec fn saved_truth(db: State, key: GameKey) -> Truth? {
  (game, stored) = (try db.games.row(key), try db.secrets.row(key))
  Truth { play: game.play, secret: try stored.read(private_rows.read_as(stored.owner)) }
}

// A smuggler's screen shows the boat, and the patrol's doesn't.
spec fn is_due(db: State, user: User, key: GameKey, seen: Glimpse, order: Order) -> Bool {
  (some(game), some(truth)) = (db.games.row(key), saved_truth(db, key)) else return false
  side = game.side_of(user.id) else return false
  access.is_seated(db, user, key.0)
    and (game.mode is :anyone_moves or game.players_on(side).size == 1)
    and db.secrets.row(key)?.owner == key.0
    and seen.revision == game.revision
    and seen.boat == (if side is :smugglers { truth.secret.track.last() } else { none })
    and referee.is_fair(truth, side, order)
}
