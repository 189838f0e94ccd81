// Tries out orders in the page alone, for a side that votes.
import ../../share/known { Known }
import ../../share/plans
import ../../share/play { Order }

// What's taken back is left out, with any slip since, so that it can't make two plans differ.
pub fn with_order(draft: [Order], order: Order) -> List<Order> {
  if order is not :take_back { return draft.list() + [order] }
  last_move = draft.find_last_where(it => it is :drift(_, _) | :sail(_))
    else panic("there's only a take-back once something has moved")
  draft[..last_move]
}

// What to draw for a draft or a plan. It stops short of the order that ends the turn, so it never
// shows how a search or dawn would come out.
pub fn sketch(known: Known, orders: [Order]) -> Known {
  if orders.is_empty() { return known }
  drawn = orders.filter(order => order is :hide(_) or not plans.finishes(order))
  next = plans.one_by_one(known.for_rehearsal(), known.play.board().turn, drawn) catch _ {
    panic("only fair orders are drafted or listed")
  }

  Known { play: next.play, secret: if known.secret is none { none } else { next.secret } }
}
