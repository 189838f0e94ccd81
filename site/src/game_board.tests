import random
import ../../share/referee { after_any_order, hidden_in }

// The banks that a line of the log names, in the order that it names them.
fn banks_in(text: Str) -> List<Bank> {
  Bank.all
    .filter(bank => text.contains(bank.title))
    .sorted_by(bank => text.find_bytes(bank.title) else never)
}

// The banks start side by side in the Narrows, so there are many slips.
test "the wake and the log only ever show the boat going to a square beside its own" (
  first: Bank,
  seed: u32,
) {
  var truth = hidden_in(first, [], chart: :narrows), rng = random.new(seed)
  while not truth.play.is_over() { truth = after_any_order(truth, edit rng) }
  (play, track) = (truth.play, truth.track)

  squares = wake(play.chart, play.moves, track)
  for i in 1..squares.size { expect squares[i - 1].touches(squares[i]) }
  expect squares.last() == play.board().fog.of(track[play.moves.size])

  for done in 1..=play.moves.size {
    board = marks.board_after(play.chart, play.moves[..done])
    for line in story.lines_at(play, track, done).filter(it => it.kind is :secret) {
      banks = banks_in(line.text)
      expect banks.first() == track[done - 1] and banks.last() == track[done]
      for i in 1..banks.size { expect board.are_touching(banks[i - 1], banks[i]) }
    }
  }
}
