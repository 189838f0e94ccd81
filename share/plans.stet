// A plan is the orders of one whole turn, which a side that votes gives all at once.
import ./banks { Bank }
import ./board { Side }
import ./play { Order, Play }
import ./referee { Refusal, Truth }

// Whether this order is the last of its plan. Hiding the boat is a plan by itself.
pub fn finishes(order: Order) -> Bool { order is :end_turn | :search(_) | :land | :hide(_) }

// Returns the game as the plan leaves it.
pub fn decide(truth: Truth, side: Side, orders: [Order]) -> Truth fails Refusal {
  require not truth.play.can_take_back()  // since a side that votes is never partway through a turn

  last = orders.find_where(finishes) else fail Refusal.unfinished
  if last < orders.size - 1 { fail Refusal.runs_on }
  one_by_one(truth, side, orders)
}

pub fn one_by_one(truth: Truth, side: Side, orders: [Order]) -> Truth fails Refusal {
  var current = copy truth
  for order in orders { current = referee.decide(current, side, order) }
  current
}

// The game for a side to try its orders on, where `track` is empty if it can't see the boat. The
// referee refuses the patrol the same orders wherever the boat is, so a made-up one will do.
pub fn as_known(play: Play, track: [Bank]) -> Truth {
  if not track.is_empty() or play.stage is :hiding { return Truth { play, track } }
  Truth { play, track: List.filled(play.moves.size + 1, Bank.haar) }
}
