// The rules on a voting side's plans, votes and offers.
part of state

fn rules_on_deciding(before: State, after: State, edit tx: saved_state.Tx) {
  State { games, secrets, .. } = after

  by_vote = games.all_changes(before.games, (key, _, _) => {
    follows_the_vote(before, after, key, tx.user_id, tx.now, private_rows.read_as(key.0))
  })
    and secrets.all_changes(before.secrets, (key, _, _) => {
      follows_the_vote(before, after, key, tx.user_id, tx.now, private_rows.read_as(key.0))
    })

  kept_by_vote = tx.keeps_rule("a voting side's turn is one whole plan that has won", by_vote)
  proved require kept_by_vote

  by_offers = games.all_changes(before.games, (key, old_game, new_game) => {
    (some(was), some(now)) = (old_game, new_game) else return true
    :over(:gave_up(side)) = now.play.stage else return true
    if not was.votes(side) { return true }
    offers = before.huddle(key, side, private_rows.read_as(key.0)).offers
    completes_majority(tx.user_id, offers, was.players_on(side))
  })

  kept_by_offers = tx.keeps_rule("a voting side gives up only if most of it offer to", by_offers)
  proved require kept_by_offers
}

fn follows_the_vote(
  before: State,
  after: State,
  key: GameKey,
  user_id: Str,
  time: Moment,
  reader: private_rows.Reader,
) -> Bool {
  game = before.games.get(key) else return true
  if not game.is_turn_voted_on() { return true }
  (some(was), some(now)) = (before.truth(key, reader), after.truth(key, reader)) else return true
  if now.play.stage is :over(:gave_up(_) | :called_off) {
    return now.play.moves == was.play.moves and now.secret == was.secret
  }

  side = game.play.board().turn
  huddle = before.huddle(key, side, reader)
  after.huddle(key, side, reader).plans.is_empty() and huddle.plans.any(plan => {
    has_won(huddle, plan, game.players_on(side), user_id, time)
      and outcome(was, side, plan.orders) == now
  })
}

// This doesn't use the tally that the votes go by, so that it would catch a mistake there.
fn has_won(huddle: Huddle, plan: Plan, players: [Text], user_id: Str, time: Moment) -> Bool {
  if huddle.deadline is some(deadline) and deadline <= time { return huddle.is_led_by(plan) }
  completes_majority(user_id, plan.backers, players)
}

// The vote or the offer that makes a majority is never saved, since that change acts on it.
pub fn completes_majority(user_id: Str, earlier: [Text], players: [Text]) -> Bool {
  players.has(user_id) and players.count(id => id == user_id or earlier.has(id)) * 2 > players.size
}

pub fn outcome(truth: Truth, side: Side, orders: [Order]) -> Truth? {
  plans.decide(truth, side, orders) catch _ { return none }
}

fn rules_on_voting(before: State, after: State, edit tx: saved_state.Tx) {
  State { huddles, .. } = after

  own_votes = huddles.all_changes(before.huddles, (key, _, _) => {
    (was, now) = change_by_votes(before, after, key, private_rows.read_as(key.0)) else return true
    before.games.get((key.0, key.1))?.side_of(tx.user_id)?.name == key.2
      and keeps_others_votes(tx.user_id, was, now)
      and keeps_others_votes(tx.user_id, now, was)
  })

  kept_own_votes = tx.keeps_rule("a player only changes their own vote or offer", own_votes)
  proved require kept_own_votes

  on_time = huddles.all_changes(before.huddles, (key, _, _) => {
    (was, now) = change_by_votes(before, after, key, private_rows.read_as(key.0)) else return true
    match was.deadline {
      none => now.plans.is_empty() or now.deadline == tx.now + 90s
      some(deadline) if tx.now < deadline => now.plans.is_empty() or now.deadline == deadline
      some(deadline) => now.plans == was.plans and now.deadline == deadline
    }
  })

  kept_on_time = tx.keeps_rule("voting closes 90 seconds after the first plan", on_time)
  proved require kept_on_time
}

// A huddle before and after a change. This is none if the change left it alone, apart from ending
// the game, or clearing the plans as one was played.
fn change_by_votes(
  before: State,
  after: State,
  key: HuddleKey,
  reader: private_rows.Reader,
) -> (Huddle, Huddle)? {
  game_key: GameKey = (key.0, key.1)
  (earlier, later) = (try before.games.get(game_key), try after.games.get(game_key))
  if later.play.is_over() { return none }

  side = try Side.from_name(key.2)
  var was = before.huddle(game_key, side, reader)
  if later.revision != earlier.revision and earlier.play.board().turn == side {
    was = Huddle { offers: was.offers }
  }

  now = after.huddle(game_key, side, reader)
  if now == was { none } else { (was, now) }
}

fn invariants_of_huddles(before: State, after: State, edit checks: saved_state.Checks) {
  State { games, huddles, .. } = after

  huddles_belong = huddles.all_changes(
    before.huddles,
    (key, _, _) => not after.has_stray_huddle(key),
  )
    and games.all_changes(before.games, (key, _, _) => {
      Side.all.all(side => not after.has_stray_huddle(huddle_key(key, side)))
    })

  checks.guard_rule("only a voting side of a game that's under way has a huddle", huddles_belong)
}

fn State.has_stray_huddle(self, key: HuddleKey) -> Bool {
  if not @huddles.has(key) { return false }
  game = @games.get((key.0, key.1)) else return true
  game.play.is_over() or not Side.all.any(side => side.name == key.2 and game.votes(side))
}
