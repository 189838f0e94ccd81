// A plan is the orders of one whole turn, which a side that votes gives all at once.
import ./board { Side }
import ./play { Order, Play }
import ./referee { Refusal, Truth }

// Whether this order is the last of its plan. Hiding the boat is a plan by itself.
pub fn finishes(order: Order) -> Bool { order is :end_turn | :search(_) | :land | :hide(_) }

// Returns the game as the plan leaves it.
pub fn decide(truth: Truth, side: Side, orders: [Order]) -> Truth fails Refusal {
  require not truth.play.can_take_back()  // since a side that votes is never partway through a turn

  // It takes one whole turn, and leaves the game as the referee would, given each order in turn.
  claim if succeeds {
    orders.last() is some(:end_turn | :search(_) | :land | :hide(_))
      and orders[..orders.size - 1].all(
        order => order is :drift(_, _) | :slip(_) | :sail(_) | :take_back
      )
      and result == one_by_one(truth, side, orders)
  }

  // So the game's revision goes up, and no vote for this decision counts again.
  claim if succeeds { result.play != truth.play }

  last = orders.find_where(finishes) else fail Refusal.unfinished
  if last < orders.size - 1 { fail Refusal.runs_on }
  one_by_one(truth, side, orders)
}

pub fn one_by_one(truth: Truth, side: Side, orders: [Order]) -> Truth fails Refusal {
  claim if succeeds and not truth.play.can_take_back() { goes_on_from(truth.play, result.play) }
  claim if succeeds and truth.is_lawful() { result.is_lawful() }
  claim if succeeds
      and not truth.play.can_take_back()
      and orders.last() is some(last)
      and finishes(last) {
    result.play != truth.play
  }

  var current = copy truth
  for done, order in orders {
    invariant if not truth.play.can_take_back() { goes_on_from(truth.play, current.play) }
    invariant if truth.is_lawful() { current.is_lawful() }
    invariant if truth.play.is_over() { current.play.is_over() }
    invariant if not truth.play.can_take_back() and done > 0 and finishes(orders[done - 1]) {
      current.play != truth.play
    }

    current = referee.decide(current, side, order)
  }

  current
}

// Whether `now` has all of the past, and nobody has given up or called off since.
spec fn goes_on_from(was: Play, now: Play) -> Bool {
  now.chart == was.chart
    and now.moves.size >= was.moves.size
    and now.moves[..was.moves.size] == was.moves
    and (now.stage == was.stage or now.stage is :under_way | :over(:landed | :found(_) | :dawn))
}
