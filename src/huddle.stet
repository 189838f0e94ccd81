// What a side that votes has in hand: its plans, its countdown and its offers to give up.
import ../share/play { Order }

const countdown = 90s

// Its orders are what tell a plan from the others.
pub data Plan { orders: List<Order>, backers: List<Text> }

// The oldest plan comes first. `offers` has the players who have offered to give up.
pub data Huddle { plans: List<Plan> = [], deadline: Moment? = none, offers: List<Text> = [] }
  where plans.is_empty() == (deadline is none)

pub fn is_majority(ids: [Text], side: [Text]) -> Bool {
  side.count(id => ids.has(id)) > side.size / 2
}

pub fn Huddle.plan_with(self, orders: [Order]) -> Plan? {
  @plans.first_where(plan => plan.orders == orders)
}

pub fn Huddle.has_vote(self, player_id: Str, orders: [Order]) -> Bool {
  @plans.any(plan => plan.orders == orders and plan.backers.has(player_id))
}

pub fn Huddle.has_run_out(self, now: Moment) -> Bool { @deadline is some(end) and now >= end }

// The plan with most backers, or the oldest of those that tie.
pub fn Huddle.leader(self) -> Plan? {
  claim if result is some(plan) { @is_led_by(plan) }

  @plans.first_where(plan => @plans.all(other => other.backers.size <= plan.backers.size))
}

// Has a player back the plan with these orders and no other, or with none, withdraw.
pub fn Huddle.with_vote(self, player_id: Str, choice: List<Order>?, now: Moment) -> Huddle {
  // The player backs just their choice, and everyone else what they did before.
  claim every orders: [Order] {
    result.has_vote(player_id, orders) == (choice is some(chosen) and chosen == orders)
  }

  claim every id: Text {
    every orders: [Order] {
      id == player_id or result.has_vote(id, orders) == @has_vote(id, orders)
    }
  }

  claim keeps_others_votes(player_id, self, result) and keeps_others_votes(player_id, result, self)
  claim every plan in result.plans { not plan.backers.is_empty() }
  claim result.offers == @offers

  var listed = copy @plans
  if choice is some(orders) and @plan_with(orders) is none {
    listed.push(Plan { orders, backers: [] })
  }

  plans = listed
    .map(plan => Plan {
      ..plan,
      backers: with_or_without(plan.backers, player_id, plan.orders == choice),
    })
    .filter(plan => not plan.backers.is_empty())
  deadline = if plans.is_empty() { none } else { some(@deadline else (now + countdown)) }
  Huddle { ..self, plans, deadline }
}

pub fn Huddle.with_offer(self, player_id: Str, is_made: Bool) -> Huddle {
  Huddle { ..self, offers: with_or_without(@offers, player_id, is_made) }
}

fn with_or_without(ids: [Text], id: Str, is_in: Bool) -> List<Text> {
  claim every other: Text {
    result.has(other) == if other == id { is_in } else { ids.has(other) }
  }

  var kept = ids.filter(other => is_in or other != id)
  if is_in and not ids.has(id) { kept.push(id) }
  kept
}

// ## What the tally should come to
// `State.rules` and the claims above go by these.

pub fn Huddle.is_led_by(self, plan: Plan) -> Bool {
  any place in 0..@plans.size {
    @plans[place] == plan and every other in 0..@plans.size {
      lead = plan.backers.size - @plans[other].backers.size
      lead > 0 or (lead == 0 and place <= other)
    }
  }
}

pub fn keeps_others_votes(user_id: Str, from: Huddle, to: Huddle) -> Bool {
  from.offers.all(id => id == user_id or to.offers.has(id)) and from.plans.all(plan => {
    plan.backers.all(id => id == user_id or to.has_vote(id, plan.orders))
  })
}
