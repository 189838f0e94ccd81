import random
import ../../share/banks { Bank }
import ../../share/referee {
  after_any_order, approach, drift, drifts, haars_run, hidden_in, last_hours,
}

const unlawful = "every move, slip and ending is one that the rules allow"

test "only the side whose turn it is can move" {
  (begun, moved) = (hidden_in(:haar, []), hidden_in(:haar, [drift(:haar, "C1")]))
  expect objection("ann", begun, moved) is none
  expect objection(each("bo", "cy"), begun, moved) == out_of_turn
  expect objection("bo", begun, with_boat_in(begun, :murk)) == out_of_turn

  // Ann ends her own turn, and then Bo's.
  turn = drifts("B2", "D2", "F2")
  expect objection("ann", hidden_in(:haar, turn[..3]), hidden_in(:haar, turn + [:end_turn]))
    == out_of_turn
}

test "the patrol can't trade its sail for the end of its turn and a drift" {
  sailed = hidden_in(:haar, approach)
  drifted = hidden_in(:haar, approach + [:take_back, :end_turn, drift(:haar, "B2")])
  expect objection("bo", sailed, drifted) == out_of_turn
}

// From each point of a game, this plays on until the other side has done something.
test "nobody can save a change that holds an order of the other side's" (chart: Chart, seed: u32) {
  var truth = hidden_in(:haar, [], chart: chart), rng = random.new(seed)
  while truth.play.turn() is some(side) {
    var handed_over = copy truth
    while handed_over.play.turn() == side { handed_over = after_any_order(handed_over, edit rng) }
    if not handed_over.play.is_over() {
      answered = after_any_order(handed_over, edit rng)
      for user_id in ["ann", "bo"] { expect objection(user_id, truth, answered) is not none }
    }

    truth = after_any_order(truth, edit rng)
  }
}

test "a game's chart, finished turns and searches stay" {
  rule = "a game's chart, finished turns and searches stay"
  sailed = hidden_in(:haar, approach)
  count = sailed.play.moves.size
  expect objection("bo", sailed, cut_to(sailed, count - 1)) is none
  expect objection("bo", sailed, cut_to(sailed, count - 2)) == rule
  expect objection("bo", cut_to(sailed, count - 1), cut_to(sailed, count - 2)) == rule
  expect objection("ann", hidden_in(:haar, approach + [:search(:murk)]), sailed) == rule

  // The first turn's drifts come in another order, to the same squares.
  reordered = hidden_in(:haar, [approach[1], approach[0]].list() + approach[2..])
  expect objection("bo", sailed, reordered) == rule

  begun = hidden_in(:haar, [])
  expect objection("ann", begun, Truth { ..begun, play: Play { ..begun.play, chart: :narrows } })
    == rule
  expect objection("ann", begun, Truth { play: Play { chart: :open_water } }) == rule
}

test "a hidden boat only moves by a slip, or by undoing one" {
  rule = "a hidden boat only moves by a slip, or by undoing one"
  (begun, touching) = (hidden_in(:haar, []), hidden_in(:haar, [drift(:haar, "C1")]))
  expect objection("ann", touching, with_boat_in(touching, :murk)) is none
  expect objection("ann", with_boat_in(touching, :murk), begun) is none

  apart = hidden_in(:haar, [drift(:haar, "B2")])
  expect objection("ann", apart, with_boat_in(apart, :murk)) == rule

  // Each of these is a lawful game, but one in which the boat was hidden somewhere else.
  expect objection("ann", begun, hidden_in(:wisp, [])) == rule
  expect objection("ann", apart, hidden_in(:wisp, [drift(:haar, "B2")])) == rule

  // The banks touch as the patrol's turn ends, but the slip isn't the patrol's to make.
  waiting = hidden_in(:haar, drifts("C2", "D2", "E2"), chart: :narrows)
  next = with_move(waiting, :end_turn)
  expect objection("bo", waiting, next) is none
  expect objection("bo", waiting, with_boat_in(next, :murk)) == rule
}

fn with_early_slip(truth: Truth, from: Bank) -> Truth {
  Truth { ..truth, secret: Secret { ..truth.secret, early_slip_from: from } }
}

test "where the boat was hidden is never rewritten, and it only leaves by fair slips" {
  rule = "where the boat was hidden is never rewritten"
  (begun, slipped) =
    (hidden_in(:murk, [], chart: :narrows), hidden_in(:murk, [:slip(:wisp)], chart: :narrows))
  expect objection("ann", begun, slipped) is none and objection("ann", slipped, begun) is none
  expect objection("ann", begun, with_boat_in(begun, :wisp)) == rule
  expect objection("ann", slipped, with_early_slip(slipped, :haar)) == rule

  // On Open Water, the banks start apart.
  fresh = Truth { play: Play { chart: :open_water } }
  expect objection("ann", fresh, with_early_slip(hidden_in(:haar, []), :murk)) == unlawful
}

test "each ending is brought about by the right player" {
  (begun, cornered) = (hidden_in(:haar, []), hidden_in(:murk, approach))
  (run, night) = (approach + haars_run + [:end_turn], approach + haars_run + last_hours)
  (rightful, from, to) = each(
    ("ann", begun, ended(begun, :called_off)),
    ("ann", cornered, ended(cornered, :gave_up(:smugglers))),
    ("bo", begun, ended(begun, :gave_up(:patrol))),
    ("bo", cornered, ended(cornered, :found(:murk))),
    ("ann", hidden_in(:haar, run), hidden_in(:haar, run + [:land])),
  )

  expect objection(rightful, from, to) is none
  for other in ["ann", "bo", "cy"].filter(name => name != rightful) {
    expect objection(other, from, to) == "each ending is brought about by the right player"
  }

  // Whichever way dawn goes, it's the patrol's move that brings it.
  for bank in [Bank.haar, :wisp] {
    (late, dawn) = (hidden_in(bank, night), hidden_in(bank, night + [:end_turn]))
    expect objection("bo", late, dawn) is none
    expect objection("ann", late, dawn) == out_of_turn
  }
}

test "every move, slip and ending is one that the rules allow" {
  begun = hidden_in(:haar, [])
  expect objection("ann", begun, with_move(begun, board.drift(:haar, "B3"))) == unlawful
  drifted = hidden_in(:haar, [drift(:haar, "B2")])
  expect objection("ann", begun, Truth { ..drifted, secret: Secret { track: [:haar] } }) == unlawful
  expect broken_rule(saved_with(), "ann", db => db.secrets.remove(("room", 2))) == unlawful

  // A search misses the boat in its own bank.
  cornered = hidden_in(:murk, approach)
  expect objection("bo", cornered, with_move(cornered, :miss(:murk))) == unlawful
}

test "nobody wins a game by just saying so" {
  begun = hidden_in(:haar, [])
  expect objection("ann", begun, ended(begun, :landed)) == unlawful
  expect objection(each("ann", "bo"), begun, ended(begun, each(:dawn, :found(:haar))))
    == "each ending is brought about by the right player"

  cornered = hidden_in(:haar, approach)
  expect objection("bo", cornered, ended(cornered, each(:dawn, :found(:murk), :found(:haar))))
    == unlawful
}
