// The controls of a side that votes, whose orders go into a draft and are then proposed.
import calls { Seen }
import ../../share/plans
import ../../share/play { Order }
import ../../src/games { GameView, HuddleView, ShownPlan }
import ../../src/votes
import ./countdown { Countdown }
import ./game_view { is_my_turn, side_size }
import ./giving_up { Offers }
import ./helm { Helm }
import ./plan_list { PlanCard, PlanList, PlannedSearch }
import ./proposing { DraftLabel }
import ./sketchpad { sketchpad }
import ./turn_card { TurnCard }

pub view VotingHelm(game: GameView, pad: sketchpad) {
  if pad.viewed_plan is some(plan) {
    <PlannedSearch play={pad.sketch.play} orders={plan.orders}/>
  } else if is_my_turn(game) {
    <Helm
      play={pad.sketch.play}
      name={proposing.target_name}
      on.order={await draft_or_propose(game, pad, value)}
    />
  }
}

pub view VotingCards(game: GameView, huddle: HuddleView, pad: sketchpad) {
  if pad.viewed_plan is some(plan) {
    <PlanCard
      side={game.play.board().turn}
      plan={plan}
      on.vote={await vote(game, plan)}
      on.close={pad.look_at(none)}
    >
      view notes() { <TimeLeft huddle={huddle}/> }
    </PlanCard>
  } else {
    <TurnCard
      known={pad.sketch}
      my_side={game.my_side}
      label={DraftLabel}
      on.order={await draft_or_propose(game, pad, value)}
    >
      view notes() {
        if is_my_turn(game) { <span class="badge">"Private draft"</span> }
        <TimeLeft huddle={huddle}/>
      }
    </TurnCard>
  }
  if not huddle.plans.is_empty() {
    <PlanList
      plans={huddle.plans}
      viewed={pad.viewed_plan}
      side_size={side_size(game)}
      on.look={pad.look_at(value)}
      on.vote={await vote(game, value)}
    />
  }
  <Offers game={game} side_size={side_size(game)}/>
}

view TimeLeft(huddle: HuddleView) {
  if huddle.deadline is some(end) { <Countdown deadline={end}/> }
}

// An order that finishes the turn proposes the draft, and isn't kept in it.
fn draft_or_propose(game: GameView, pad: sketchpad, order: Order) {
  if not plans.finishes(order) { return pad.add_to_draft(order) }

  // allow(unchecked-edit): a draft is discarded as soon as its decision changes.
  (seen, plan) = (Seen.of(game_view.decision(game)), pad.draft + [order])
  if await proposing.is_confirmed(copy pad.sketch.play, order) {
    await Server.votes.propose(game.room_id, game.number, seen, plan)
  }
}

fn vote(game: GameView, plan: ShownPlan) {
  // allow(unchecked-edit): a plan is only shown until its decision changes.
  seen = Seen.of(game_view.decision(game))
  if plan.is_mine {
    await Server.votes.withdraw(game.room_id, game.number, seen)
  } else {
    await Server.votes.back(game.room_id, game.number, seen, plan.orders)
  }
}
