// Returns the square that has a name such as "C4".
pub fn at(label: Str) -> Square {
  all_squares.first_where(square => square.label() == label) else panic("there's no such square")
}

test "squares are named by column and row, and touch only along a side" {
  expect at("C4") == Square { column: 2, row: 3 }
  expect all_squares.filter(square => square.touches(at("C4"))).map(square => square.label())
    == ["C3", "B4", "D4", "C5"]
  expect all_squares.count(square => square.touches(at("G1"))) == 2
}

test "each chart has three banks in the north, a cutter, and its coves on the coast" (
  chart: Chart,
) {
  expect chart.fog_starts().map(square => square.row) == [0, 0, 0]
  expect chart.cutter_start().row >= 4
  coves = all_squares.filter(square => chart.is_cove(square))
  expect coves.size >= 3 and coves.all(cove => cove.row == 6)
}
