// The plans that a side is voting on.
import icons { Icon }
import ../../share/board { Side }
import ../../share/play { Order, Play }
import ../../src/games { ShownPlan }
import ./names { Names }
import ./sea_chart { OnSquare }
import ./turn_card { Card }
import ./words

// `viewed` is the plan that's on the sea, and `side_size` how many may vote.
pub view PlanList(
  plans: List<ShownPlan>,
  viewed: ShownPlan?,
  side_size: Int,
  on.look: List<Order>?,
  on.vote: ShownPlan,
) {
  <div class="card plans">
    <h2>"Plans " <small class="muted">"A majority is {words.majority(side_size)}"</small></h2>
    <ol>
      for place, plan in plans key words.plan(plan.orders) {
        is_viewed = plan == viewed
        <li>
          <p class="steps">{words.plan(plan.orders)}</p>
          <div class="row">
            <small class="backers whole-words muted">
              "Backed by " <Names names={plan.backers}/>
            </small>
            <div class="row end">
              <button
                class="ghost small"
                aria-label="Look at plan {place + 1}"
                aria-pressed={is_viewed}
                on.click={on.look(if is_viewed { none } else { plan.orders })}
              >
                "Look"
              </button>
              <button
                class="small"
                aria-label="{if plan.is_mine { "Withdraw from" } else { "Back" }} plan {place + 1}"
                on.click={await on.vote(plan)}
              >
                if plan.is_mine { "Withdraw" } else { "Back plan" }
              </button>
            </div>
          </div>
        </li>
      }
    </ol>
  </div>
}

// The bank that a plan would search, if it has a search.
pub view PlannedSearch(play: Play, orders: List<Order>) {
  some(:search(bank)) = orders.last() else return

  <OnSquare square={play.board().fog.of(bank)}>
    <span class="planned-search" role="img" aria-label="{bank.title} would be searched"></span>
  </OnSquare>
}

// This takes the turn card's place while a plan is on the sea.
pub view PlanCard(side: Side, plan: ShownPlan, notes: view(), on.vote, on.close) {
  live outcome: Text = match plan.orders.last() {
    some(:search(bank)) => "It would search {bank.title}."
    some(:land) => "It would land the boat."
    else => "This is how it would leave the sea."
  }

  <Card side={side} title="Looking at a plan" text={@outcome} notes={notes}>
    <div class="row">
      <button class="ghost" on.click={on.close()}>
        <Icon name={icons.arrow_left}/>
        "My draft"
      </button>
      <button class="end" class.primary={not plan.is_mine} on.click={await on.vote()}>
        if plan.is_mine { "Withdraw my vote" } else { "Back this plan" }
      </button>
    </div>
  </Card>
}
