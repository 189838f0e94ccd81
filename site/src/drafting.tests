import random
import ../../share/known { known_to }
import ../../share/plans { any_plan }
import ../../share/play { Play }
import ../../share/referee { Truth }
import ../../share/sea { Chart }

test "a draft makes the turn that its presses would have, and is drawn as that leaves the sea" (
  chart: Chart,
  seed: u32,
) {
  var truth = Truth { play: Play { chart } }, rng = random.new(seed)
  while truth.play.turn() is some(side) {
    (presses, next) = any_plan(truth, edit rng)
    var plan = List<Order>()
    for press in presses { plan = with_order(plan, press) }
    expect not plan.has(:take_back) and plans.decide(truth, side, plan) == next

    drawn = sketch(known_to(side, truth), plan)
    (board, real) = (drawn.play.board(), next.play.board())
    expect board.fog == real.fog and board.cutter == real.cutter
    expect drawn.secret?.track.last()
      == if side is :smugglers { next.secret.track.last() } else { none }
    expect drawn.secret?.hiding_place()
      == if side is :smugglers { next.secret.hiding_place() } else { none }
    expect not drawn.play.is_over() and board.searches_left == truth.play.board().searches_left
    expect drawn.play.marked()
      == if plan.last() is some(:search(_)) { truth.play.marked() } else { next.play.marked() }
    truth = next
  }
}
