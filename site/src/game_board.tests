import random
import ../../share/known { revealed }
import ../../share/referee { after_any_order, hidden_in }

// The banks start side by side in the Narrows, so there are many slips.
test "the wake starts where the boat was hidden, and only ever goes to a square beside its last" (
  first: Bank,
  seed: u32,
) {
  var truth = hidden_in(first, [], chart: :narrows), rng = random.new(seed)
  while not truth.play.is_over() {
    truth = after_any_order(truth, edit rng)
    done = truth.play.moves.size
    squares = wake(revealed(truth), done)
    expect squares[0] == Board(:narrows).fog.of(first)
    for i in 1..squares.size { expect squares[i - 1].touches(squares[i]) }
    expect squares.last() == truth.play.board().fog.of(truth.secret.track[done])
  }
}
