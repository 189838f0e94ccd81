import ./board { drift }
import ./sea { all_squares, at }

fn marked_after(chart: Chart, moves: [Move]) -> List<Bank> {
  marked = after(replay(chart, moves))
  Bank.all.filter(bank => marked.of(bank))
}

// On Open Water, the banks come straight down, and the cutter meets Murk at D3.
const approach: List<Move> = [
  drift(:haar, "B2"), drift(:murk, "D2"), drift(:wisp, "F2"), :end_turn, :sail(at("D5")), :end_turn,
  drift(:haar, "B3"), drift(:murk, "D3"), drift(:wisp, "F3"), :end_turn, :sail(at("D4")),
]

test "every bank is marked until a search fails" {
  expect marked_after(:open_water, []) == [:haar, :murk, :wisp]
  expect marked_after(:open_water, approach) == [:haar, :murk, :wisp]
  expect marked_after(:open_water, approach + [:miss(:murk)]) == [:haar, :wisp]
}

test "a searched bank is marked again once it has touched a marked one, however briefly" {
  searched = approach + [:miss(:murk)]
  expect marked_after(:open_water, searched + [drift(:haar, "C3"), drift(:murk, "D2")]).has(:murk)

  // These end on the same squares, but the banks only ever meet at a corner.
  expect not marked_after(:open_water, searched + [drift(:murk, "D2"), drift(:haar, "C3")])
    .has(:murk)
}

test "a mark passes along a line of three banks in one step" {
  apart = Board {
    ..Board(:open_water),
    fog: PerBank { haar: at("A3"), murk: at("B2"), wisp: at("C3") },
  }

  steps = [
    Step { move: :miss(:murk), board: apart },
    Step { move: :miss(:wisp), board: apart },
    Step { move: drift(:murk, "B3"), board: apart.after(drift(:murk, "B3")) },
  ]

  expect not after(steps[..2]).wisp and after(steps).wisp
}

// Picks one of the moves that are allowed, and favors a search, since those are rare.
fn pick_move(board: Board, choice: u8) -> Move? {
  var moves: List<Move> = [:end_turn]
  for square in all_squares {
    moves.push(:sail(square))
    for bank in Bank.all { moves.push(:drift(bank, square)) }
  }

  for bank in Bank.all { moves.extend([:miss(bank); 4]) }
  moves.retain(move => board.allows(move))
  if moves.is_empty() { none } else { moves[Int(choice) % moves.size] }
}

// A plain model: follow one boat through every slip that it could make, a slip at a time.
fn reachable(steps: [Step], first: Bank) -> List<Bank> {
  var places: List<Bank> = [first]
  for step in steps {
    places.retain(bank => step.move != :miss(bank))
    if step.board.turn is :patrol or step.board.hour == 8 { continue }
    var next = 0
    while next < places.size {
      here = step.board.fog.of(places[next])
      for bank in Bank.all {
        there = step.board.fog.of(bank)
        distance = (here.column - there.column).pow(2) + (here.row - there.row).pow(2)
        if distance == 1 and not places.has(bank) { places.push(bank) }
      }

      next += 1
    }
  }

  places
}

test "the marks match a plain model, after each move of a crowded game" (choices: [u8; 40]) {
  var board = Board {
    ..Board(:open_water),
    fog: PerBank { haar: at("C4"), murk: at("D3"), wisp: at("E4") },
    cutter: at("D4"),
  }

  var steps = List<Step>()
  for choice in choices {
    move = pick_move(board, choice) else break
    board = board.after(move)
    steps.push(Step { move, board })
    for bank in Bank.all {
      expect after(steps).of(bank) == Bank.all.any(first => reachable(steps, first).has(bank))
    }
  }
}

test "a track can't jump between banks that are apart, or sit through a failed search" {
  steps = replay(:open_water, approach + [:miss(:murk)])
  expect fits(steps, List.filled(13, Bank.haar))
  expect not fits(steps, List.filled(13, Bank.murk))
  expect not fits(steps, List.filled(12, Bank.haar) + [:wisp])
  expect not fits(steps, List.filled(12, Bank.haar))
}
