// What a player who votes has in their own page: a draft, and the plan that they're looking at.
import ../../share/known { Known }
import ../../share/play { Order }
import ../../src/games { GameView, ShownPlan }
import ../../src/votes { Decision }
import ./drafting
import ./game_view

// Orders only mean something until the decision that they were meant for has been made.
data MeantOrders { decision: Decision, orders: List<Order> }

fn still_meant(meant: MeantOrders?, decision: Decision) -> List<Order>? {
  if meant?.decision == decision { meant?.orders } else { none }
}

pub helper sketchpad(game: GameView, known: Known) {
  var last_draft: MeantOrders? = none
  var last_look: MeantOrders? = none
  live decision = game_view.decision(game)

  pub live draft: List<Order> = still_meant(@last_draft, @decision) else []

  // This is on the sea in place of the draft, for as long as it's listed.
  pub live viewed_plan: ShownPlan? = if still_meant(@last_look, @decision) is some(orders) {
    game.huddle?.plans.first_where(plan => plan.orders == orders)
  } else {
    none
  }

  // The game as it's drawn. With no draft or plan, that's just as it's known.
  pub live sketch = drafting.sketch(known, @viewed_plan?.orders else @draft)

  pub fn add_to_draft(order: Order) {
    @last_draft = MeantOrders { decision: @decision, orders: drafting.with_order(@draft, order) }
  }

  // None goes back to the draft.
  pub fn look_at(plan: List<Order>?) {
    @last_look = plan.map(orders => MeantOrders { decision: @decision, orders })
    Window.scroll_to("water")
  }

  // Otherwise a dropped plan would take over the sea if it were proposed again.
  task forget_dropped_plan {
    run while @last_look is not none and @viewed_plan is none

    @last_look = none
  }
}
