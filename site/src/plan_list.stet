// The plans that a side is voting on.
import ../../share/play { Order, Play }
import ../../src/games { ShownPlan }
import ./names { Names }
import ./sea_chart { OnSquare }
import ./words

// `viewed` is the plan that's on the sea, and `side_size` how many may vote.
pub view PlanList(
  plans: List<ShownPlan>,
  viewed: ShownPlan?,
  side_size: Int,
  on.look: List<Order>?,
  on.vote: ShownPlan,
) {
  <div class="card plans">
    <h2>"Plans " <small class="muted">"A majority is {words.majority(side_size)}"</small></h2>
    <ol>
      for place, plan in plans key words.plan(plan.orders) {
        is_viewed = plan == viewed
        <li>
          <p class="steps">{words.plan(plan.orders)}</p>
          <div class="row">
            <small class="backers whole-words muted">
              "Backed by " <Names names={plan.backers}/>
            </small>
            <div class="row end">
              <button
                class="ghost small"
                aria-label="Look at plan {place + 1}"
                aria-pressed={is_viewed}
                on.click={on.look(if is_viewed { none } else { plan.orders })}
              >
                "Look"
              </button>
              <button
                class="small"
                aria-label="{if plan.is_mine { "Withdraw from" } else { "Back" }} plan {place + 1}"
                on.click={await on.vote(plan)}
              >
                if plan.is_mine { "Withdraw" } else { "Back plan" }
              </button>
            </div>
          </div>
        </li>
      }
    </ol>
  </div>
}

// The bank that a plan would search, if it has a search.
pub view PlannedSearch(play: Play, orders: List<Order>) {
  some(:search(bank)) = orders.last() else return

  <OnSquare square={play.board().fog.of(bank)}>
    <span class="planned-search" role="img" aria-label="{bank.title} would be searched"></span>
  </OnSquare>
}
