// Says whose turn it is and what they can do, with the buttons for it.
import icons { Icon }
import ../../share/banks { Bank }
import ../../share/board { Side }
import ../../share/known { Known }
import ../../share/play { Order, Play }
import ../../src/games { ShownPlan }
import ./countdown { Countdown }
import ./words

// In a draft, a button that would finish the turn proposes it instead.
pub view TurnCard(
  known: Known,
  my_side: Side?,
  is_draft: Bool = false,
  deadline: Moment? = none,
  on.order: Order,
) {
  live play = known.play
  live turn = @play.board().turn
  live is_mine = my_side == @turn

  <div class="card turn side-{@turn.name}" class.mine={@is_mine} tabindex="-1">
    <div role="status">
      <div class="title">
        <h2 class="whole-words">{words.turn_title(@play, my_side)}</h2>
        if is_draft { <span class="badge">"Private draft"</span> }
        if deadline is some(end) { <Countdown deadline={end}/> }
      </div>
      <p>{words.advice(@play, my_side)}</p>
    </div>
    if @is_mine {
      <div class="row orders">
        if @play.stage is :hiding {
          for bank in Bank.all {
            <button on.click={await on.order(:hide(bank))}>
              if is_draft { "Propose: hide in {bank.title}" } else { "Hide in {bank.title}" }
            </button>
          }
        } else {
          if @turn is :smugglers {
            <BoatButtons known={known} is_draft={is_draft} on.order={await on.order(value)}/>
          } else {
            <SearchButtons play={@play} is_draft={is_draft} on.order={await on.order(value)}/>
          }
          <TurnButtons play={@play} is_draft={is_draft} on.order={await on.order(value)}/>
        }
      </div>
    }
  </div>
}

// This takes the turn card's place while a plan is on the sea.
pub view PlanCard(side: Side, plan: ShownPlan, deadline: Moment?, on.vote, on.close) {
  <div class="card turn side-{side.name}" tabindex="-1">
    <div role="status">
      <div class="title">
        <h2 class="whole-words">"Looking at a plan"</h2>
        if deadline is some(end) { <Countdown deadline={end}/> }
      </div>
      <p>
        match plan.orders.last() {
          some(:search(bank)) => "It would search {bank.title}."
          some(:land) => "It would land the boat."
          else => "This is how it would leave the sea."
        }
      </p>
    </div>
    <div class="row">
      <button class="ghost" on.click={on.close()}>
        <Icon name={icons.arrow_left}/>
        "My draft"
      </button>
      <button class="end" class.primary={not plan.is_mine} on.click={await on.vote()}>
        if plan.is_mine { "Withdraw my vote" } else { "Back this plan" }
      </button>
    </div>
  </div>
}

view BoatButtons(known: Known, is_draft: Bool, on.order: Order) {
  play = known.play
  secret = known.secret else return
  boat = secret.boat() else return

  if play.can_land(secret.track) {
    <button class="primary" on.click={await on.order(:land)}>
      <Icon name={icons.anchor}/>
      if is_draft { "Propose: land" } else { "Land the boat" }
    </button>
  }
  for bank in Bank.all if play.board().allows_slip(boat, bank) {
    <button on.click={await on.order(:slip(bank))}>
      <Icon name={icons.eye_off}/>
      "Slip into {bank.title}"
    </button>
  }
}

view SearchButtons(play: Play, is_draft: Bool, on.order: Order) {
  for bank in Bank.all if play.board().allows(:miss(bank)) {
    <button on.click={await on.order(:search(bank))}>
      // A phone has no room for both the icon and the longer words.
      if is_draft {
        "Propose: search {bank.title}"
      } else {
        <Icon name={icons.flashlight}/> "Search {bank.title}"
      }
    </button>
  }
}

view TurnButtons(play: Play, is_draft: Bool, on.order: Order) {
  live may_end = play.board().allows(:end_turn)

  <div class="row turn-end">
    <button class="ghost" disabled={not play.can_take_back()} on.click={await on.order(:take_back)}>
      <Icon name={icons.undo_2}/>
      "Take back"
    </button>
    <button
      class="end"
      class.primary={@may_end}
      disabled={not @may_end}
      on.click={await on.order(:end_turn)}
    >
      if is_draft { "Propose: end turn" } else { "End turn" }
    </button>
  </div>
}
