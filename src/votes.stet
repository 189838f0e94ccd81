// How a side that votes decides on its turn.
import calls { Seen }
import server/backend { Now, Tx, User }
import server/private_rows
import ../share/known { Known }
import ../share/plans
import ../share/play { Order }
import ../share/referee { Refusal }
import ./access
import ./actions
import ./huddle { Huddle, is_majority }
import ./orders { save, unfinished_game }
import ./state { Game, GameKey, HuddleKey, State }

// What a vote was meant for. A game's revision goes up with each plan that's played.
pub data Decision { revision: Int }

// Proposing a plan backs it, whether or not it's already listed.
export mutation propose(
  user: User,
  edit db: State,
  now: Now,
  room_id: Text,
  number: Int,
  seen: Seen<Decision>,
  plan: List<Order>,
) {
  (game, huddle) = open_vote(db, user, (room_id, number), seen, now)

  // This goes by what the user may see, so it can't tell the patrol anything of the boat.
  known = Known { play: game.play, secret: access.secret(db, user, room_id, number) }
  _ = plans.decide(known.for_rehearsal(), game.play.board().turn, plan) catch refusal {
    fail calls.invalid(refusal.message)
  }

  cast(edit db, (room_id, number), game, huddle, user.id, plan, now)
}

export mutation back(
  user: User,
  edit db: State,
  now: Now,
  room_id: Text,
  number: Int,
  seen: Seen<Decision>,
  plan: List<Order>,
) {
  (game, huddle) = open_vote(db, user, (room_id, number), seen, now)
  if huddle.plan_with(plan) is none { fail calls.invalid("That plan has been dropped.") }
  cast(edit db, (room_id, number), game, huddle, user.id, plan, now)
}

export mutation withdraw(
  user: User,
  edit db: State,
  now: Now,
  room_id: Text,
  number: Int,
  seen: Seen<Decision>,
) {
  (game, huddle) = open_vote(db, user, (room_id, number), seen, now)
  side = game.play.board().turn
  db.put_huddle((room_id, number), side, huddle.with_vote(user.id, none, now))
  actions.note_secret(edit db, (room_id, number), side, user.id, now)
}

// A page asks this when it's unsure of the server's clock. It's not part of the game, since a
// followed query with the time in it would tell its reader whenever the other side saves anything.
export query time(_user: User, now: Now) -> Moment { now }

// Fails unless the user's side is voting on that decision now.
fn open_vote(
  db: State,
  user: User,
  key: GameKey,
  seen: Seen<Decision>,
  now: Moment,
) -> (Game, Huddle) {
  game = unfinished_game(db, user, key.0, key.1)
  side = access.side(user, game)
  seen.check_unchanged(
    Decision { revision: game.revision },
    message: "That had already been decided. Have another look.",
  )

  if game.play.board().turn != side { fail calls.invalid(Refusal.not_your_turn.message) }
  huddle = access.huddle(db, user, key.0, key.1)
    else fail calls.invalid("Your side doesn't vote in this game.")
  if huddle.has_run_out(now) {
    fail calls.invalid("That's too late. The countdown has run out.")
  }

  (game, huddle)
}

// Plays the plan if this vote gives it a majority, which a new plan's one backer never is.
fn cast(
  edit db: State,
  key: GameKey,
  game: Game,
  huddle: Huddle,
  player_id: Text,
  plan: List<Order>,
  now: Moment,
) {
  proved require game.is_turn_of(player_id)

  side = game.play.board().turn
  actions.note_secret(edit db, key, side, player_id, now)
  if huddle.plan_with(plan) is some(listed)
      and is_majority((copy listed.backers) + [player_id], game.players_on(side)) {
    prove state.completes_majority(player_id, listed.backers, game.players_on(side))
    play_plan(edit db, key, game, listed.orders, now)
  } else {
    db.put_huddle(key, side, huddle.with_vote(player_id, plan, now))
  }
}

// The server does this when a countdown has run out, or as soon after that as it's running.
pub fn play_leader(edit db: State, edit tx: Tx, due: HuddleKey) {
  key: GameKey = (due.0, due.1)
  game = db.games.get(key) else panic("a huddle goes with its game")
  if not game.is_turn_voted_on() { panic("only a side that votes has a countdown") }
  huddle = db.huddle(key, game.play.board().turn, private_rows.read_as(key.0))
  if not huddle.has_run_out(tx.now) { panic("only a huddle whose countdown has run out is due") }
  leader = huddle.leader() else panic("a countdown only runs while there's a plan")
  play_plan(edit db, key, game, leader.orders, tx.now)
}

// This opens the secret for either side, so it returns nothing.
pub fn play_plan(edit db: State, key: GameKey, game: Game, plan: [Order], now: Moment) {
  (side, reader) = (game.play.board().turn, private_rows.read_as(key.0))
  truth = db.truth(key, reader) else panic("every game has a secret")
  next = plans.decide(truth, side, plan) catch _ { panic("only a fair plan is listed") }
  prove state.outcome(truth, side, plan) == next
  prove next.play.stage == truth.play.stage
    or next.play.stage is not :over(:gave_up(_) | :called_off)
  db.put_huddle(key, side, Huddle { offers: db.huddle(key, side, reader).offers })
  db.put_secret(key, next.secret)
  actions.note_played_plan(edit db, key, side, now)
  save(edit db, key, game, next.play)

  // The proofs of `State.rules` need to be told what that leaves of the game and the huddles.
  prove db.truth(key, reader) == state.outcome(truth, side, plan)
    and db.huddle(key, side, reader).plans.is_empty()
  prove db.games.row(key)?.play.is_over() == true
    or (db.huddle(key, side, reader) == Huddle { offers: (old db).huddle(key, side, reader).offers }
      and db.huddles.differs_only_at((old db).huddles, state.huddle_key(key, side)))
}
