import ./sea { at }

pub fn drift(bank: Bank, label: Str) -> Move { :drift(bank, at(label)) }

pub fn board_with(haar: Str, murk: Str, wisp: Str, cutter: Str, turn: Side = :smugglers) -> Board {
  fog = PerBank { haar: at(haar), murk: at(murk), wisp: at(wisp) }
  Board { chart: :skerries, fog, cutter: at(cutter), turn }
}

fn labels(squares: [Square]) -> List<Text> { squares.map(square => square.label()) }

test "a bank can't drift onto a rock, another bank or the cutter" {
  board = board_with("C2", "B2", "G1", cutter: "D2")  // C3 is a rock.
  expect labels(board.drifts(:haar)) == ["C1"]
  expect labels(board.drifts(:wisp)) == ["F1", "G2"]
}

test "each bank drifts once before the smugglers' turn can end" {
  var board = Board(:open_water)
  for move in [drift(:murk, "D2"), drift(:haar, "C1"), drift(:wisp, "F2")] {
    expect board.allows(move) and not board.allows(:end_turn)
    board = board.after(move)
    expect board.drifts(:murk).is_empty()
  }

  expect board.allows(:end_turn) and not board.allows(:sail(at("D5")))
  expect board.after(:end_turn).turn is :patrol and board.after(:end_turn).hour == 0
}

test "a bank that's hemmed in stays, unless another makes room for it" {
  board = board_with("A1", "B1", "B2", cutter: "A2").after(drift(:wisp, "C2"))
  expect board.banks_to_drift() == [:murk]
  expect board.after(drift(:murk, "C1")).banks_to_drift() == [:haar]

  hemmed_in = board_with("A1", "C1", "G1", cutter: "A2").after(drift(:murk, "B1"))
  expect hemmed_in.after(drift(:wisp, "G2")).allows(:end_turn)
}

test "the cutter may sail one square or stay, and searches only the fog beside it" {
  board = board_with("D4", "F5", "E4", cutter: "D5", turn: :patrol)
  expect labels(all_squares.filter(to => board.allows(:sail(to)))) == ["C5", "E5", "D6"]
  expect Bank.all.filter(bank => board.allows(:miss(bank))) == [:haar]
  expect board.allows(:end_turn) and board.drifts(:haar).is_empty()

  sailed = board.after(:sail(at("E5")))
  expect not sailed.allows(:sail(at("E6")))
  expect Bank.all.filter(bank => sailed.allows(:miss(bank))) == [:murk, :wisp]
}

test "a search ends the hour, and there's no fourth" {
  var board = board_with("D4", "A1", "G1", cutter: "D5", turn: :patrol)
  for searches in 1..=3 {
    expect board.allows(:miss(:haar))
    board = board.after(:miss(:haar))
    expect board.turn is :smugglers and board.hour == searches
    board = board.after(:end_turn)
  }

  expect not board.allows(:miss(:haar))
}

test "nothing moves at dawn" (move: Move, turn: Side) {
  expect not Board { ..board_with("D4", "A1", "G1", cutter: "D5", turn: turn), hour: 8 }.allows(
    move
  )
}
