// Which banks could hold the boat. The marks are worked out from the public moves alone, so the
// page can do it, and what the smugglers really did can't affect them.
import ./banks { Bank, PerBank, each_bank }
import ./board { Board, Move }
import ./sea { Chart }

// A public move, and the board that it left.
pub data Step { move: Move, board: Board }

pub fn replay(chart: Chart, moves: [Move]) -> List<Step> {
  claim result.size == moves.size
  claim every i in 0..moves.size {
    result[i].move == moves[i]
      and result[i].board
        == (if i == 0 { Board(chart) } else { result[i - 1].board }).after(moves[i])
  }

  var steps = List<Step>()
  for move in moves {
    board = (steps.last()?.board else Board(chart)).after(move)
    steps.push(Step { move, board })
  }

  steps
}

pub fn board_after(chart: Chart, moves: [Move]) -> Board {
  replay(chart, moves).last()?.board else Board(chart)
}

// Whether each move was allowed on the board that it was made on.
pub fn are_allowed(chart: Chart, steps: [Step]) -> Bool {
  every i in 0..steps.size {
    (if i == 0 { Board(chart) } else { steps[i - 1].board }).allows(steps[i].move)
  }
}

// The board counts each search that has missed, so there are never more than three.
pub proof fn three_searches_at_most(chart: Chart, moves: [Move]) {
  require are_allowed(chart, replay(chart, moves))
  claim 0 <= board_after(chart, moves).searches_left == 3 - moves.count(move => move is :miss(_))

  spec steps = replay(chart, moves)
  prove every i in 0..moves.size {
    0 <= steps[i].board.searches_left == 3 - moves[..i + 1].count(move => move is :miss(_))
  }
}

// ## Where the boat may have been
// A *track* has the bank that the boat was in as each move was made, and then the one it's in now.

// Whether the rules and the public steps allow the boat to have followed this track.
pub fn fits(steps: [Step], track: [Bank]) -> Bool {
  track.size == steps.size + 1
    and every i in 0..steps.size { allows_passage(steps[i], track[i], track[i + 1]) }
}

// Whether the boat can have been in `from` as a move was made, and in `to` by the next one.
fn allows_passage(step: Step, from: Bank, to: Bank) -> Bool {
  step.move != :miss(from) and step.board.allows_slips(from, to)
}

// ## The marks

pub type Marks = PerBank<Bool>

pub fn after(steps: [Step]) -> Marks {
  require steps.size < Size.max_items()  // so that a track, which is one longer, fits in a list

  // A bank is marked exactly when some track that fits the public steps ends in it.
  claim every bank: Bank { result.of(bank) == could_hold_boat(steps, bank) }

  var marked = each_bank(_ => true)
  proof any_bank_could_start(steps[..0])
  for done, step in steps {
    invariant every bank: Bank { marked.of(bank) == could_hold_boat(steps[..done], bank) }

    proof one_more_step(steps, done)
    marked = next_marks(marked, step)
  }

  marked
}

pub fn after_moves(chart: Chart, moves: [Move]) -> Marks { after(replay(chart, moves)) }

fn next_marks(before: Marks, step: Step) -> Marks {
  claim every to: Bank {
    result.of(to) == any from: Bank { before.of(from) and allows_passage(step, from, to) }
  }

  var marked = copy before
  if step.move is :miss(bank) { marked.set(bank, false) }
  if not step.board.is_turn_of(:smugglers) { return marked }

  // The second round carries a mark from one end of a line of three to the other.
  spread(spread(marked, step.board), step.board)
}

fn spread(marked: Marks, board: Board) -> Marks {
  each_bank(bank => {
    marked.of(bank) or Bank.all.any(other => marked.of(other) and board.are_touching(other, bank))
  })
}

// Whatever the smugglers really did, the patrol is never told to rule out the bank they're in.
pub proof fn the_boat_is_never_ruled_out(steps: [Step], track: [Bank]) {
  require steps.size < Size.max_items() and fits(steps, track)
  claim after(steps).of(track[steps.size])
}

// ## The proof

// Later moves make no difference to the boards before them.
pub proof fn replays_agree(chart: Chart, fewer: [Move], more: [Move]) {
  require fewer.size <= more.size and fewer == more[..fewer.size]
  claim replay(chart, fewer) == replay(chart, more)[..fewer.size]

  spec (short, long) = (replay(chart, fewer), replay(chart, more))
  prove every i in 0..fewer.size { short[i] == long[i] }
}

pub proof fn last_move_makes_the_board(chart: Chart, fewer: [Move], more: [Move]) {
  claim if more.last() is some(move) and more == fewer + [move] {
    board_after(chart, more) == board_after(chart, fewer).after(move)
  }

  if more.last() is some(move) and more == fewer + [move] { replays_agree(chart, fewer, more) }
}

spec fn could_hold_boat(steps: [Step], bank: Bank) -> Bool {
  any track: [Bank] { fits(steps, track) and track[steps.size] == bank }
}

proof fn any_bank_could_start(steps: [Step]) {
  require steps.is_empty()
  claim every bank: Bank { could_hold_boat(steps, bank) }

  prove fits(steps, [:haar]) and fits(steps, [:murk]) and fits(steps, [:wisp])
}

// The boat could be in a bank just if it could have come there from one that it could have been in.
proof fn one_more_step(steps: [Step], done: Int) {
  require 0 <= done < steps.size < Size.max_items()
  claim every to: Bank {
    could_hold_boat(steps[..done + 1], to) == any from: Bank {
      could_hold_boat(steps[..done], from) and allows_passage(steps[done], from, to)
    }
  }

  prove every track: [Bank] {
    if fits(steps[..done + 1], track) { could_hold_boat(steps[..done], track[done]) }
  } by {
    prove fits(steps[..done], track[..done + 1])
  }

  prove every track: [Bank] {
    every to: Bank {
      if fits(steps[..done], track) and allows_passage(steps[done], track[done], to) {
        could_hold_boat(steps[..done + 1], to)
      }
    }
  } by {
    track_goes_on(steps, done, track, to)
  }
}

proof fn track_goes_on(steps: [Step], done: Int, track: [Bank], to: Bank) {
  require 0 <= done < steps.size < Size.max_items()
  claim if fits(steps[..done], track) and allows_passage(steps[done], track[done], to) {
    could_hold_boat(steps[..done + 1], to)
  }

  if fits(steps[..done], track) and allows_passage(steps[done], track[done], to) {
    spec longer = track + [to]
    prove every i in 0..=done { longer[i] == track[i] }
    prove longer[done + 1] == to
    prove every i in 0..done { allows_passage(steps[..done][i], track[i], track[i + 1]) }
    prove every i in 0..=done { allows_passage(steps[i], longer[i], longer[i + 1]) }
    prove fits(steps[..done + 1], longer)
  }
}
