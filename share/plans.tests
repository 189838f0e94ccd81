import random { Rng }
import ./known { known_to }
import ./referee { allowed_orders, approach, drift, drifts, haars_run, hidden_in }
import ./sea { Chart, at }

test "a plan that breaks a rule, is unfinished or runs on is refused, with the reason" {
  truth = hidden_in(:murk, [], chart: :narrows)
  turn = drifts("C2", "D2", "E2")
  expect decide(truth, :smugglers, turn) == hidden_in(:murk, turn, chart: :narrows)
  expect decide(truth, :smugglers, [turn[0], turn[1], :end_turn]) fails :must_drift
  expect decide(truth, :smugglers, [turn[0], :slip(:haar)].list() + turn[1..]) fails :bad_slip
  expect decide(truth, :smugglers, turn[..each(0, 3)]) fails :unfinished
  expect decide(truth, :smugglers, turn + [:end_turn]) fails :runs_on
  expect decide(truth, :patrol, [:end_turn]) fails :not_your_turn
}

test "hiding the boat is a plan by itself, though the turn goes on" {
  fresh = Truth { play: Play { chart: :open_water } }
  expect decide(fresh, :smugglers, [:hide(:murk)]) == hidden_in(:murk, [])
  expect decide(fresh, :smugglers, [Order.hide(:murk)] + drifts("B2", "D2", "F2")) fails :runs_on
}

test "a search or a landing finishes a plan" {
  waiting = hidden_in(:murk, approach[..approach.size - 1])
  expect decide(waiting, :patrol, [:sail(at("D4")), :search(:murk)]).play.winner() == :patrol
  in_cove = hidden_in(:haar, approach + haars_run + [:end_turn])
  expect decide(in_cove, :smugglers, [:land]).play.winner() == :smugglers
}

// Some fair plan, and the game as the referee leaves it after each of those orders in turn.
pub fn any_plan(truth: Truth, edit rng: Rng) -> (List<Order>, Truth) {
  side = truth.play.board().turn
  var orders = List<Order>(), next = copy truth
  while next.play.turn() == side and next.play.stage == truth.play.stage {
    order = rng.choice(allowed_orders(next)) else panic("someone can always move")
    orders.push(order)
    next = referee.decide(next, side, order)
  }

  (orders, next)
}

fn refusal_of(truth: Truth, side: Side, orders: [Order]) -> Refusal? {
  _ = decide(truth, side, orders) catch refusal { return refusal }
  none
}

test "any whole turn is a plan, and a side can judge one by what it knows" (
  chart: Chart,
  seed: u32,
  stray: Order,
) {
  var truth = Truth { play: Play { chart } }, rng = random.new(seed)
  while truth.play.turn() is some(side) {
    (orders, next) = any_plan(truth, edit rng)
    expect decide(truth, side, orders) == next
    expect decide(truth, side, orders[..rng.below(orders.size)]) fails :unfinished
    expect decide(truth, side, orders + [stray]) fails :runs_on

    rehearsal = known_to(side, truth).for_rehearsal()
    var altered = copy orders
    altered[rng.below(orders.size)] = stray
    for plan in [orders, altered] {
      expect refusal_of(rehearsal, side, plan) == refusal_of(truth, side, plan)
    }

    truth = next
  }
}
