// The proof that the referee keeps a game lawful. It has a lemma for each way that a game changes.
part of referee

proof fn order_keeps_it_lawful(truth: Truth, side: Side, order: Order, next: Truth) {
  require truth.is_lawful() and is_fair(truth, side, order)
  require next.play.chart == truth.play.chart
  require next.play.moves == moves_after(truth, order)
  require next.secret.track == track_after(truth, order)
  require next.play.stage == stage_after(truth, order, next.play.board())
  require next.begins_fairly()
  claim next.is_lawful()

  match order {
    :hide(_) => prove next.is_lawful()
    :land => prove next.is_lawful()
    :slip(to) => slip_keeps_it_lawful(truth, to, next)
    :drift(bank, to) => move_keeps_it_lawful(truth, :drift(bank, to), next)
    :sail(to) => move_keeps_it_lawful(truth, :sail(to), next)
    :search(bank) => if truth.boat() != bank { move_keeps_it_lawful(truth, :miss(bank), next) }
    :end_turn => move_keeps_it_lawful(truth, :end_turn, next)
    :take_back => take_back_keeps_it_lawful(truth, next)
  }
}

proof fn move_keeps_it_lawful(truth: Truth, move: Move, next: Truth) {
  require truth.is_lawful() and truth.play.stage is :under_way
  require truth.play.board().allows(move) and move != :miss(truth.boat())
  require next.play.chart == truth.play.chart and next.play.moves == truth.play.moves + [move]
  require next.secret.track == truth.secret.track + [truth.boat()]
  require next.play.stage == stage_after(truth, :end_turn, next.play.board())
  require next.begins_fairly()
  claim next.is_lawful()

  spec chart = truth.play.chart
  spec (steps, longer) =
    (marks.replay(chart, truth.play.moves), marks.replay(chart, next.play.moves))
  marks.replays_agree(chart, truth.play.moves, next.play.moves)
  prove every i in 0..steps.size { longer[i] == steps[i] }
  prove next.play.board() == truth.play.board().after(move)
  prove marks.are_allowed(chart, longer)
  prove marks.fits(longer, next.secret.track)
  prove next.bears_out_its_stage()
}

proof fn slip_keeps_it_lawful(truth: Truth, to: Bank, next: Truth) {
  require truth.is_lawful() and truth.play.stage is :under_way
  require truth.play.board().allows_slip(truth.boat(), to)
  require next.play == truth.play
    and next.secret.track == truth.secret.track[..truth.secret.track.size - 1] + [to]
  require next.begins_fairly()
  claim next.is_lawful()

  spec steps = marks.replay(truth.play.chart, truth.play.moves)
  prove marks.fits(steps, next.secret.track)
}

proof fn take_back_keeps_it_lawful(truth: Truth, next: Truth) {
  require truth.is_lawful() and not truth.play.moves.is_empty()
  require next.play.chart == truth.play.chart and next.play.stage is :under_way
  require next.play.moves == truth.play.moves[..truth.play.moves.size - 1]
  require next.secret.track == truth.secret.track[..truth.secret.track.size - 1]
  require next.begins_fairly()
  claim next.is_lawful()

  spec chart = truth.play.chart
  spec (steps, shorter) =
    (marks.replay(chart, truth.play.moves), marks.replay(chart, next.play.moves))
  marks.replays_agree(chart, next.play.moves, truth.play.moves)
  prove every i in 0..shorter.size { shorter[i] == steps[i] }
  prove marks.are_allowed(chart, shorter)
  prove next.play.board().allows(steps[shorter.size].move)
}
