// The sea's squares, and the charts that a game can be played on. The coast is along the south.

pub const grid_size = 7

pub type Coordinate = Int where 0 <= it < grid_size

// Columns count from the west, and rows from the north.
pub data Square { column: Coordinate, row: Coordinate }

pub const all_squares: List<Square> =
  List.filled_by(grid_size * grid_size, i => Square { column: i % grid_size, row: i / grid_size })

pub const column_letters: [Str] = ["A", "B", "C", "D", "E", "F", "G"]

// A square's name, such as "C4".
pub fn Square.label(self) -> Text { "{column_letters[@column]}{@row + 1}" }

// Squares touch if they share a side. A corner doesn't count, for moves, slips or searches.
pub fn Square.touches(self, other: Square) -> Bool {
  claim result
    == ((@row == other.row and (@column == other.column + 1 or other.column == @column + 1))
      or (@column == other.column and (@row == other.row + 1 or other.row == @row + 1)))

  (@column - other.column).abs() + (@row - other.row).abs() == 1
}

pub table Chart | title: Str     | summary: Str {
  open_water    | "Open Water"   | "Nowhere to hide but the fog. A good first game."
  skerries      | "The Skerries" | "The banks start far apart, and rocks split the sea into lanes."
  gull_rock     | "Gull Rock"    | "Four coves to guard, but the cutter starts further out."
  narrows       | "The Narrows"  | "The banks start together, with one channel to get through."
}

// F is a fog bank, P the patrol's cutter, C a cove and # a rock. Saved games are replayed on these,
// so add a new chart rather than redrawing one.
fn Chart.drawing(self) -> Str {
  match self {
    :open_water => """
      .F.F.F.
      .......
      .......
      .......
      .......
      ...P...
      .C.C.C.
      """
    :skerries => """
      F..F..F
      .......
      ..#.#..
      .......
      ...P...
      .#...#.
      C..C..C
      """
    :gull_rock => """
      .F.F.F.
      .......
      ...#...
      .#...#.
      ...P...
      .......
      C.C.C.C
      """
    :narrows => """
      ..FFF..
      .......
      #.....#
      ##...##
      .......
      ...P...
      .C.C.C.
      """
  }
}

// Each row of a drawing ends in a line break.
fn Chart.symbol_at(self, square: Square) -> u8 {
  @drawing()[square.row * (grid_size + 1) + square.column]
}

pub fn Chart.is_rock(self, square: Square) -> Bool { @symbol_at(square) == '#' }
pub fn Chart.is_cove(self, square: Square) -> Bool { @symbol_at(square) == 'C' }

// Where the three banks start, from west to east.
pub fn Chart.fog_starts(self) -> List<Square> {
  all_squares.filter(square => @symbol_at(square) == 'F')
}

pub fn Chart.cutter_start(self) -> Square {
  all_squares.first_where(square => @symbol_at(square) == 'P') else panic("each chart has a cutter")
}
