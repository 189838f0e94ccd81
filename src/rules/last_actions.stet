// The rules on what's noted as a game's last action, and for whom.
part of state

const audiences: List<Side?> = [:smugglers, :patrol, none]  // None is the watchers.

fn rules_on_last_actions(before: State, after: State, edit tx: saved_state.Tx) {
  State { last_actions, .. } = after

  truly_done = last_actions.all_changes(before.last_actions, (key, _, stored) => {
    secret = stored else return true
    action = secret.read(private_rows.read_as(key.0)) else return false
    action.at == tx.now and has_acted(before, after, (key.0, key.1), action.actor, tx.user_id)
  })

  kept_truly_done =
    tx.keeps_rule("an action is noted as it's done, under whoever did it", truly_done)
  proved require kept_truly_done

  discreet = last_actions.all_changes(before.last_actions, (key, _, stored) => {
    actor = stored?.read(private_rows.read_as(key.0))?.actor
    before.games.get((key.0, key.1))?.side_of(tx.user_id)?.name == key.2
      or is_public(before, after, (key.0, key.1), actor)
  })

  kept_discreet = tx.keeps_rule("outside a side, its slips and its voters aren't noted", discreet)
  proved require kept_discreet
}

// A change is the action of the player who makes it, or who starts the game. It's only a whole
// side's if it plays that side's plan.
fn has_acted(before: State, after: State, key: GameKey, actor: Actor, user_id: Str) -> Bool {
  now = after.games.get(key) else return false
  was = before.games.get(key) else return actor == :player(user_id)
  match actor {
    :player(id) => id == user_id and was.side_of(id) is not none
    :side(side) => was.is_turn_voted_on() and was.play.board().turn == side and now.play != was.play
  }
}

// Whether everyone may see this change, and be told that it's this actor's.
fn is_public(before: State, after: State, key: GameKey, actor: Actor?) -> Bool {
  (some(was), some(now)) = (before.games.get(key), after.games.get(key)) else return true
  now.play != was.play and not (was.is_turn_voted_on() and actor is some(:player(_)))
}

fn invariants_of_last_actions(before: State, after: State, edit checks: saved_state.Checks) {
  State { games, last_actions, .. } = after

  actions_belong = last_actions.all_changes(
    before.last_actions,
    (key, _, _) => not after.has_stray_action(key),
  )
    and games.all_changes(before.games, (key, _, _) => {
      audiences.all(audience => not after.has_stray_action(action_key(key, audience)))
    })

  checks.guard_rule("only a game that's under way has a last action", actions_belong)
}

fn State.has_stray_action(self, key: ActionKey) -> Bool {
  @last_actions.has(key) and @games.get((key.0, key.1))?.play.is_over() != false
}
