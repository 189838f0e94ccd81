// One of a room's games, as a player or a watcher sees it.
import calls { Seen }
import icons { Icon }
import router
import tab
import widgets/dialog
import ../../share/board { Side }
import ../../share/plans
import ../../share/play { Order }
import ../../src/chat
import ../../src/games { GameView, ShownPlan }
import ../../src/orders { Glimpse }
import ../../src/votes { Decision }
import ./countdown { Countdown }
import ./drafting
import ./game_table { GameTable }
import ./game_tabs { GameTabs }
import ./game_view { side_size }
import ./giving_up { GiveUpButton, Offers }
import ./helm { Helm }
import ./last_action { LastAction }
import ./layout { Shell }
import ./names { Names }
import ./proposing { DraftLabel }
import ./plan_list { PlanCard, PlanList, PlannedSearch }
import ./sides { SideIcon }
import ./turn_card { TurnCard }

view GameScreen(room_id: Text, number: Int) at "/rooms/{room_id}/games/{number}" in Shell {
  live game = await Server.games.show(room_id, number)
  live side_talk = await Server.chat.list(room_id, number)
  live room_talk = await Server.chat.list(room_id, none)
  live known = game_view.known(@game)

  live is_my_turn = @game.play.is_turn_of(@game.my_side)
  live is_drafting = @is_my_turn and @game.huddle is not none
  live decision = Decision { revision: @game.revision }

  // A draft only lasts as long as the decision that it was made for.
  var drafted: (Decision, List<Order>)? = none
  live draft: List<Order> = if @drafted is some((made_for, steps)) and made_for == @decision {
    steps
  } else {
    []
  }

  // The plan that's on the sea in place of the draft, for as long as it's listed.
  var chosen: (Decision, List<Order>)? = none
  live listed: List<ShownPlan> = @game.huddle?.plans else []
  live viewed = @listed.first_where(plan => @chosen == (@decision, plan.orders))
  live shown = drafting.sketch(@known, @viewed?.orders else @draft)

  // Otherwise a dropped plan would take over the sea if it were proposed again.
  task forget_dropped_plan {
    run while @chosen is not none and @viewed is none

    @chosen = none
  }

  fn look_at(plan: List<Order>?) {
    @chosen = plan.map(steps => (@decision, steps))
    Window.scroll_to("water")
  }

  fn vote(plan: ShownPlan) {
    // allow(unchecked-edit): a plan is only shown until its decision changes.
    seen = Seen.of(@decision)
    if plan.is_mine {
      await Server.votes.withdraw(room_id, number, seen)
    } else {
      await Server.votes.back(room_id, number, seen, plan.orders)
    }
  }

  fn press(order: Order) {
    if not @is_drafting {
      await give(order)
    } else if plans.finishes(order) {
      await propose(order)
    } else {
      @drafted = (@decision, drafting.with_order(@draft, order))
    }
  }

  fn propose(last: Order) {
    // allow(unchecked-edit): a draft is discarded as soon as its decision changes.
    (seen, plan) = (Seen.of(@decision), @draft + [last])
    if await proposing.is_confirmed(copy @shown.play, last) {
      await Server.votes.propose(room_id, number, seen, plan)
    }
  }

  // The server refuses the order if the game has changed since it was given.
  fn give(order: Order) {
    // allow(unchecked-edit): a game is meant to keep changing as its players watch.
    seen = Seen.of(Glimpse { revision: @game.revision, boat: @known.secret?.boat() })
    if await helm.is_confirmed(copy @game.play, order) {
      await Server.orders.give(room_id, number, seen, order)
    }
  }

  // A hidden tab doesn't follow changes, but its title should still say whose turn it is.
  task watch_while_hidden {
    run while not tab.visible and not @game.play.is_over()

    loop {
      await sleep(10s)
      Server.refresh()
    }
  }

  <title>"{if @is_my_turn { "Your turn · " } else { "" }}{@game.room_name}"</title>
  <GameTable known={@shown}>
    view heading() { <Heading game={@game}/> }
    view on_sea() {
      if @viewed is some(plan) {
        <PlannedSearch play={@shown.play} orders={plan.orders}/>
      } else if @is_drafting {
        <Helm play={@shown.play} name={proposing.target_name} on.order={await press(value)}/>
      } else if @is_my_turn {
        <Helm play={@shown.play} name={helm.target_name} on.order={await press(value)}/>
      }
    }
    view turn() {
      if @viewed is some(plan) {
        <PlanCard
          side={@game.play.board().turn}
          plan={plan}
          on.vote={await vote(plan)}
          on.close={look_at(none)}
        >
          view notes() {
            if @game.huddle?.deadline is some(end) { <Countdown deadline={end}/> }
          }
        </PlanCard>
      } else if @game.huddle is some(huddle) {
        <TurnCard
          known={@shown}
          my_side={@game.my_side}
          label={DraftLabel}
          on.order={await press(value)}
        >
          view notes() {
            if @is_drafting { <span class="badge">"Private draft"</span> }
            if huddle.deadline is some(end) { <Countdown deadline={end}/> }
          }
        </TurnCard>
      } else {
        <TurnCard known={@shown} my_side={@game.my_side} on.order={await press(value)}/>
      }
      if not @listed.is_empty() {
        <PlanList
          plans={@listed}
          viewed={@viewed}
          side_size={side_size(@game)}
          on.look={look_at(value)}
          on.vote={await vote(value)}
        />
      }
      <Offers game={@game} side_size={side_size(@game)}/>
    }
    view what_next() { <WhatNext game={@game}/> }
    view beside() {
      <div class="crews">
        <Crew side={:smugglers} names={@game.smugglers} is_mine={@game.my_side == :smugglers}/>
        <Crew side={:patrol} names={@game.patrol} is_mine={@game.my_side == :patrol}/>
      </div>
      if @game.last_action is some(action) { <LastAction action={action}/> }
      <GameTabs game={@game} known={@known} side_talk={@side_talk} room_talk={@room_talk}/>
    }
  </GameTable>
}

view Heading(game: GameView) {
  <a class="button ghost icon" href="/rooms/{game.room_id}" aria-label="Back to the room">
    <Icon name={icons.arrow_left}/>
  </a>
  <hgroup>
    <h1>{game.room_name}</h1>
    <p>"Game {game.number} · {game.play.chart.title}"</p>
  </hgroup>
  if not game.play.is_over() {
    if game.my_side is not none { <GiveUpButton game={game}/> }
    if game.is_host { <CallOffButton game={game}/> }
  }
}

view CallOffButton(game: GameView) {
  <button
    class="ghost small"
    on.click={
      detail = "It ends with no winner, and everyone sees where the boat was."
      if await dialog.confirm(
        "Call off this game?",
        detail,
        accept: "End the game",
        is_destructive: true,
      ) {
        await Server.orders.call_off(game.room_id, game.number)
      }
    }
  >
    "Call off"
  </button>
}

view Crew(side: Side, names: List<Text>, is_mine: Bool) {
  <p class="crew side-{side.name}">
    <strong><SideIcon side={side}/>{side.title}</strong>
    <span class="members">
      <span class="whole-words"><Names names={names}/></span>
      if is_mine { <span class="badge">"Your side"</span> }
    </span>
  </p>
}

view WhatNext(game: GameView) {
  if game.game_under_way is some(number) {
    <a class="button primary" href="/rooms/{game.room_id}/games/{number}">
      "Game {number} has begun. Go to it"
    </a>
  } else if game.is_host and game.is_latest {
    <button
      class="primary"
      on.click={
        number = await Server.games.rematch(game.room_id, game.number)
        router.push("/rooms/{game.room_id}/games/{number}")
      }
    >
      "Swap sides and play again"
    </button>
  }
  <a class="button ghost" href="/rooms/{game.room_id}">"See the standings"</a>
}
