// The computer's side of a practice game. It's meant to be a fair first opponent, not a strong one.
import random { Rng }
import ../../share/banks { Bank }
import ../../share/board { Board }
import ../../share/play { Order, Play }
import ../../share/referee { Truth }
import ../../share/sea { Chart, Square, all_squares }

// Makes the next public move for whichever side's turn it is. A slip is made along with one, so
// that no pause gives it away.
pub fn move(truth: Truth, edit rng: Rng) -> Truth fails referee.Refusal {
  play = truth.play
  if play.board().turn is :patrol {
    return referee.decide(truth, :patrol, patrol_order(play, edit rng))
  }

  if play.stage is :hiding {
    return referee.decide(truth, :smugglers, :hide(Bank.all[rng.below(3)]))
  }

  if play.can_land(truth.secret.track) { return referee.decide(truth, :smugglers, :land) }

  slipped = slip_somewhere(truth, edit rng)
  referee.decide(slipped, :smugglers, fog_order(play.board(), edit rng))
}

// ## The smugglers

// This isn't told where the boat is, so the fog's course can't give it away.
fn fog_order(board: Board, edit rng: Rng) -> Order {
  bank = rng.choice(board.banks_to_drift()) else return :end_turn
  options = board.drifts(bank).map(to => {
    risk = if distance(to, board.cutter) <= 2 { 2 } else { 0 }
    (steps_to_cove(board.chart, to) * 3 + risk + rng.below(3), to)
  })

  :drift(bank, (options.min_by(option => option.0) else panic("this bank can drift")).1)
}

// It likes a bank that's nearer to a cove and out of the cutter's reach, but not predictably.
fn slip_somewhere(truth: Truth, edit rng: Rng) -> Truth fails referee.Refusal {
  board = truth.play.board()
  boat = truth.secret.track.last() else panic("the boat has been hidden")
  options = Bank.all.filter(bank => bank == boat or board.allows_slip(boat, bank)).map(bank => {
    square = board.fog.of(bank)
    risk = if distance(square, board.cutter) <= 2 { 2 } else { 0 }
    (steps_to_cove(board.chart, square) + risk + rng.below(4), bank)
  })

  best = (options.min_by(option => option.0) else panic("it can always stay")).1
  if best == boat { truth } else { referee.decide(truth, :smugglers, :slip(best)) }
}

// ## The patrol

// This is given only what's public, so it can't cheat.
fn patrol_order(play: Play, edit rng: Rng) -> Order {
  board = play.board()
  marked = play.marked()
  suspects = Bank.all.filter(bank => marked.of(bank))
  quarry = suspects.min_by(bank => {
    square = board.fog.of(bank)
    (steps_to_cove(board.chart, square), distance(square, board.cutter))
  }) else return :end_turn

  goal = board.fog.of(quarry)
  courses = all_squares.filter(to => board.allows(:sail(to)))
  if not board.cutter.touches(goal)
      and courses.min_by(to => (distance(to, goal), -to.row)) is some(to) {
    return :sail(to)
  }

  within_reach = suspects.filter(bank => board.allows(:miss(bank)))
  target = within_reach.min_by(bank => bank != quarry) else return :end_turn
  is_urgent = suspects.size == 1 or board.is_in_cove(target)

  // The last search is kept for the shore.
  if is_urgent or (board.searches_left > 1 and rng.chance(0.7)) {
    :search(target)
  } else {
    :end_turn
  }
}

// ## Distances

fn distance(a: Square, b: Square) -> Int { (a.column - b.column).abs() + (a.row - b.row).abs() }

// This goes round rocks.
fn steps_to_cove(chart: Chart, from: Square) -> Int {
  var reached = all_squares.filter(square => chart.is_cove(square))
  for steps in 0..all_squares.size {
    if reached.has(from) { return steps }
    reached = all_squares.filter(square => {
      not chart.is_rock(square) and reached.any(near => distance(near, square) <= 1)
    })
  }

  panic("no chart has water that's cut off from the coves")
}
