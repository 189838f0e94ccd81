// Draws a game as it stood after some moves: the fog and its marks, the cutter, and the boat if
// it's known.
import ../../share/banks { Bank }
import ../../share/board { Board }
import ../../share/marks
import ../../share/known { Known }
import ../../share/sea { Square }
import ./sea_chart { Cutter, Fog, OnSquare, SeaChart }
import ./story

// `done` is how many moves have been made. The children are laid over the pieces.
pub view GameBoard(known: Known, done: Int, children: view() = view() {}) {
  live chart = known.play.chart
  live moves = known.play.moves[..done]
  live board = marks.board_after(@chart, @moves)
  live marked = marks.after_moves(@chart, @moves)
  live boat = known.boat_after(done)

  <SeaChart chart={@chart} class="game-board" role="group" aria-label="The sea">
    if @boat is not none { <Wake squares={wake(known, done)}/> }
    for bank in Bank.all {
      <BankPiece board={@board} bank={bank} is_marked={@marked.of(bank)}/>
    }
    <OnSquare square={@board.cutter} role="img" aria-label="The cutter, at {@board.cutter.label()}">
      <Cutter/>
    </OnSquare>
    if @boat is some(bank) {
      <OnSquare
        square={@board.fog.of(bank)}
        class="boat"
        role="img"
        aria-label="The boat, in {bank.title}"
      >
        <Boat/>
      </OnSquare>
    }
    children()
  </SeaChart>
}

view BankPiece(board: Board, bank: Bank, is_marked: Bool) {
  live square = board.fog.of(bank)
  live verdict = if is_marked { "could hold the boat" } else { "can't hold the boat" }

  <OnSquare
    square={@square}
    class="bank bank-{bank.name}"
    class.cleared={not is_marked}
    role="img"
    aria-label="{bank.title}, at {@square.label()}, {@verdict}"
  >
    <Fog bank={bank} is_thin={not is_marked}/>
    <span class="bank-name">{bank.title}</span>
    if is_marked { <span class="mark">"?"</span> }
  </OnSquare>
}

// The squares that the boat has been on, in order.
fn wake(known: Known, done: Int) -> List<Square> {
  chart = known.play.chart
  var squares = List<Square>()
  add_passage(edit squares, Board(chart), known.passage(0))
  for i, step in marks.replay(chart, known.play.moves[..done]) {
    add_passage(edit squares, step.board, known.passage(i + 1))
  }

  squares
}

fn add_passage(edit squares: List<Square>, board: Board, passage: (Bank, Bank)?) {
  (from, to) = passage else return
  for bank in [from, story.bank_between(board, from, to) else from, to] {
    if squares.last() != board.fog.of(bank) { squares.push(board.fog.of(bank)) }
  }
}

view Wake(squares: List<Square>) {
  <svg class="wake" viewBox="-0.5 -0.5 7 7" aria-hidden="true">
    <polyline points={squares.map(square => "{square.column},{square.row}").join(" ")}/>
  </svg>
}

view Boat() {
  <svg viewBox="0 0 100 100" aria-hidden="true">
    <path class="boat-sail" d="M36 12l36 8 6 40H30z"/>
    <path class="boat-mast" d="M48 6v60"/>
    <path class="boat-hull" d="M12 64h76L74 84H26z"/>
  </svg>
}
