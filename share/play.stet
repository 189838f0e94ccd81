// The course of one game, as everyone may see it, and the orders that players can give.
import ./banks { Bank }
import ./board { Board, Move, Side }
import ./marks { Marks }
import ./sea { Chart, Square }

pub type Ending = landed | found(Bank) | dawn | gave_up(Side) | called_off

pub table Ending.winner(self) -> Side? {
  :landed            => Side.smugglers
  :found(_) or :dawn => Side.patrol
  :gave_up(side)     => side.other()
  :called_off        => none
}

pub type Stage = hiding | under_way | over(Ending)

pub data Play { chart: Chart, moves: List<Move> = [], stage: Stage = :hiding }

pub type Order =
  | hide(Bank)
  | slip(Bank)
  | drift(Bank, Square)
  | land
  | sail(Square)
  | search(Bank)
  | end_turn
  | take_back

pub fn Play.board(self) -> Board { marks.board_after(@chart, @moves) }

pub fn Play.marked(self) -> Marks { marks.after_moves(@chart, @moves) }

pub fn Play.is_over(self) -> Bool { @stage is :over(_) }

pub fn Play.winner(self) -> Side? {
  if @stage is :over(ending) { ending.winner() } else { none }
}

// Whose turn it is, or none once the game is over.
pub fn Play.turn(self) -> Side? {
  if @is_over() { none } else { @board().turn }
}

pub fn Play.is_turn_of(self, side: Side?) -> Bool { side is not none and @turn() == side }

// Only this turn's drifts or sailing can be taken back. They've told nobody anything.
pub fn Play.can_take_back(self) -> Bool { @moves.last() is some(:drift(_, _) | :sail(_)) }

// The boat can land at the start of the smugglers' turn, if it lay in a cove through the patrol's.
pub fn Play.can_land(self, track: [Bank]) -> Bool {
  [.., lay_in, is_in] = track else return false
  board = @board()
  board.turn is :smugglers and not @can_take_back() and lay_in == is_in and board.is_in_cove(is_in)
}
