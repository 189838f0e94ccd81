// Tries out orders in the page alone, for a side that votes.
import ../../share/banks { Bank }
import ../../share/plans
import ../../share/play { Order, Play }
import ../../share/referee { Truth }

// What's taken back is left out, with any slip since, so that it can't make two plans differ.
pub fn with_order(draft: [Order], order: Order) -> List<Order> {
  if order is not :take_back { return draft.list() + [order] }
  last_move = draft.find_last_where(it => it is :drift(_, _) | :sail(_))
    else panic("there's only a take-back once something has moved")
  draft[..last_move]
}

// What to draw for a draft or a plan, where `track` is empty if the boat isn't known. It stops
// short of the order that ends the turn, so it never shows how a search or dawn would come out.
pub fn sketch(play: Play, track: [Bank], orders: [Order]) -> Truth {
  if orders.is_empty() { return Truth { play, track } }
  side = play.board().turn
  drawn = orders.filter(order => order is :hide(_) or not plans.finishes(order))
  next = plans.one_by_one(plans.as_known(play, track), side, drawn) catch _ {
    panic("only fair orders are drafted or listed")
  }

  if side is :smugglers { next } else { Truth { play: next.play } }
}
