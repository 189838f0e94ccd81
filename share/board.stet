// What everyone can see of a game, and how it may move. Nothing here knows where the boat is.
import ./banks { Bank, PerBank, each_bank }
import ./sea { Chart, Square, all_squares }

pub const hours_until_dawn = 8
pub const search_limit = 3

pub table Side | title: Str {
  smugglers    | "Smugglers"
  patrol       | "Patrol"
}

pub table Side.other(self) -> Side {
  :smugglers => :patrol
  :patrol    => :smugglers
}

// A public move. A `miss` is a search that found nothing, and it ends the patrol's turn. A search
// that finds the boat ends the game instead.
pub type Move = drift(Bank, Square) | sail(Square) | miss(Bank) | end_turn

// Each hour, the smugglers take a turn and then the patrol does.
pub data Board {
  chart: Chart,
  fog: PerBank<Square>,
  cutter: Square,
  hour: Int = 0,
  turn: Side = :smugglers,
  has_drifted: PerBank<Bool> = each_bank(_ => false),
  has_sailed: Bool = false,
  searches_left: Int = search_limit,
}

pub fn Board.new(chart: Chart) -> Board {
  starts = chart.fog_starts()
  Board { chart, fog: each_bank(bank => starts[Int(bank)]), cutter: chart.cutter_start() }
}

pub fn Board.is_dawn(self) -> Bool { @hour >= hours_until_dawn }

pub fn Board.is_turn_of(self, side: Side) -> Bool { @turn == side and not @is_dawn() }

pub fn Board.is_in_cove(self, bank: Bank) -> Bool { @chart.is_cove(@fog.of(bank)) }

pub fn Board.are_touching(self, a: Bank, b: Bank) -> Bool { @fog.of(a).touches(@fog.of(b)) }

// Whether the boat, if it were in `from`, could slip into `to` now.
pub fn Board.allows_slip(self, from: Bank, to: Bank) -> Bool {
  @is_turn_of(:smugglers) and @are_touching(from, to)
}

// Whether any number of slips, or none, could take it there. With three banks, that's two at most.
pub fn Board.allows_slips(self, from: Bank, to: Bank) -> Bool {
  from == to
    or @allows_slip(from, to)
    or Bank.all.any(via => @allows_slip(from, via) and @allows_slip(via, to))
}

fn Board.is_free(self, square: Square) -> Bool {
  not @chart.is_rock(square) and square != @cutter and Bank.all.all(bank => @fog.of(bank) != square)
}

// Where a bank may drift now.
pub fn Board.drifts(self, bank: Bank) -> List<Square> {
  all_squares.filter(square => @may_drift(bank, square))
}

fn Board.may_drift(self, bank: Bank, to: Square) -> Bool {
  @is_turn_of(:smugglers)
    and not @has_drifted.of(bank)
    and @fog.of(bank).touches(to)
    and @is_free(to)
}

// The banks that have to drift before the smugglers' turn can end. One that's hemmed in is excused.
pub fn Board.banks_to_drift(self) -> List<Bank> {
  Bank.all.filter(bank => not @drifts(bank).is_empty())
}

pub fn Board.allows(self, move: Move) -> Bool {
  match move {
    :drift(bank, to) => @may_drift(bank, to)
    :sail(to) => @is_turn_of(:patrol) and not @has_sailed and @cutter.touches(to) and @is_free(to)
    :miss(bank) => @is_turn_of(:patrol) and @searches_left > 0 and @cutter.touches(@fog.of(bank))
    :end_turn => not @is_dawn() and @banks_to_drift().is_empty()
  }
}

pub fn Board.after(self, move: Move) -> Board {
  var next = copy self
  match move {
    :drift(bank, to) => {
      next.fog.set(bank, to)
      next.has_drifted.set(bank, true)
    }
    :sail(to) => {
      next.cutter = to
      next.has_sailed = true
    }
    :miss(_) => {
      next.searches_left -= 1
      next.pass_turn()
    }
    :end_turn => next.pass_turn()
  }

  next
}

fn Board.pass_turn(edit self) {
  if @turn is :patrol { @hour += 1 }
  @turn = @turn.other()
  @has_drifted = each_bank(_ => false)
  @has_sailed = false
}

// ## What a move can and can't do

fn is_sound(board: Board) -> Bool {
  0 <= board.searches_left <= 3
    and 0 <= board.hour <= 8
    and not board.chart.is_rock(board.cutter)
    and Bank.all.all(bank => {
      not board.chart.is_rock(board.fog.of(bank))
        and board.fog.of(bank) != board.cutter
        and Bank.all.all(other => other == bank or board.fog.of(other) != board.fog.of(bank))
    })
}

// The build works this out, since a proof can't read the charts' drawings.
const charts_start_sound: Bool = Chart.all.all(chart => is_sound(Board(chart)))

pub proof fn every_chart_starts_sound() { claim charts_start_sound }

// No move puts two pieces on one square or a piece on a rock, makes a fourth search or passes dawn.
pub proof fn moves_keep_the_board_sound(board: Board, move: Move) {
  require is_sound(board) and board.allows(move)
  claim is_sound(board.after(move))
}

// A piece goes one square, once in a turn, and only in its own side's turn.
pub proof fn pieces_go_one_square(board: Board, move: Move, bank: Bank) {
  require board.allows(move)

  spec next = board.after(move)
  claim if next.fog.of(bank) != board.fog.of(bank) {
    board.turn == :smugglers
      and board.fog.of(bank).touches(next.fog.of(bank))
      and not board.has_drifted.of(bank)
      and next.has_drifted.of(bank)
  }

  claim if next.cutter != board.cutter {
    board.turn == :patrol
      and board.cutter.touches(next.cutter)
      and not board.has_sailed
      and next.has_sailed
  }
}

// A piece counts as having moved from its own move until the turn passes, and at no other time.
pub proof fn each_turn_starts_afresh(board: Board, move: Move, bank: Bank) {
  require board.allows(move)

  spec next = board.after(move)
  spec passes = move is :end_turn | :miss(_)
  claim (next.turn != board.turn) == passes
  claim next.hour == board.hour + if passes and board.turn == :patrol { 1 } else { 0 }
  claim next.has_drifted.of(bank)
    == (not passes and (board.has_drifted.of(bank) or next.fog.of(bank) != board.fog.of(bank)))
  claim next.has_sailed == (not passes and (board.has_sailed or next.cutter != board.cutter))
}

// The smugglers can't end their turn while a bank that hasn't moved has a free square beside it.
pub proof fn every_bank_has_to_move(board: Board, bank: Bank, beside: Square) {
  require board.turn == :smugglers and board.allows(:end_turn)
  require not board.has_drifted.of(bank) and board.fog.of(bank).touches(beside)
  claim board.chart.is_rock(beside)
    or board.cutter == beside
    or any other: Bank { board.fog.of(other) == beside }

  prove all_squares.has(beside) by {
    cases beside.row
    cases beside.column
  }
}

// A search is the patrol's, is of a bank beside the cutter, and is spent for good.
pub proof fn searches_are_spent(board: Board, move: Move) {
  require board.allows(move)
  claim if move is :miss(bank) {
    board.turn == :patrol and board.cutter.touches(board.fog.of(bank))
  }

  claim board.after(move).searches_left
    == board.searches_left - if move is :miss(_) { 1 } else { 0 }
}
