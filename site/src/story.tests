import random
import ../../share/known { revealed }
import ../../share/referee { after_any_order, allowed_orders, drift, hidden_in }

// The banks that a line of the log names, in the order that it names them.
fn banks_in(text: Str) -> List<Bank> {
  Bank.all
    .filter(bank => text.contains(bank.title))
    .sorted_by(bank => text.find_bytes(bank.title) else never)
}

// The banks start side by side in the Narrows, so there are many slips.
test "the log only ever tells of the boat going to a bank beside its own" (first: Bank, seed: u32) {
  var truth = hidden_in(first, [], chart: :narrows), rng = random.new(seed)
  while not truth.play.is_over() { truth = after_any_order(truth, edit rng) }
  (play, track) = (truth.play, truth.secret.track)

  for done in 1..=play.moves.size {
    board = marks.board_after(play.chart, play.moves[..done])
    for line in lines_at(revealed(truth), done).filter(it => it.kind is :secret) {
      banks = banks_in(line.text)
      expect banks.first() == track[done - 1] and banks.last() == track[done]
      for i in 1..banks.size { expect board.are_touching(banks[i - 1], banks[i]) }
    }
  }
}

test "a game that was saved without its early slip is told from where its track starts" {
  var saved = hidden_in(:murk, [:slip(:wisp), drift(:haar, "C2")], chart: :narrows)
  saved.secret.early_slip_from = none
  expect saved.is_lawful()
  expect turns(revealed(saved))[0].lines.map(line => line.text)
    == ["The boat hides in Wisp.", "Haar to C2."]
}

// This follows the boat by the orders that were given, and not by what the referee records.
test "the log starts where the boat was hidden, and tells of each passage" (
  first: Bank,
  seed: u32,
) {
  var truth = hidden_in(first, [], chart: :narrows), rng = random.new(seed)

  // Where the boat was hidden, where it was as each move was made, and where it is now.
  var stops: List<Bank> = [first, first]
  while not truth.play.is_over() and truth.play.moves.size < 12 {
    order = rng.choice(allowed_orders(truth)) else panic("someone can always move")
    truth = referee.decide(truth, truth.play.board().turn, order)
    match order {
      :slip(to) => stops[stops.size - 1] = to
      :take_back => _ = stops.pop()
      else => stops.push(stops[stops.size - 1])
    }

    var passages: List<(Bank?, Bank?)> = [(first, first)]
    for i in 1..stops.size {
      if stops[i] != stops[i - 1] { passages.push((stops[i - 1], stops[i])) }
    }

    told = turns(revealed(truth))
      .reversed()
      .flat_map(report => report.lines.filter(line => line.kind is :secret))
      .map(line => (banks_in(line.text).first(), banks_in(line.text).last()))
    expect told == passages
  }
}
