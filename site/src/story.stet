// Tells a game move by move, for the log and the replay.
import ../../share/banks { Bank }
import ../../share/board { Board, Move, Side }
import ../../share/marks
import ../../share/play { Play }
import ../../share/known { Known }
import ./words

// A `clue` bears on the marks, and a `secret` tells of the boat.
pub type Kind = move | clue | secret

// `turn` counts both sides' turns from 0.
pub data Line { turn: Int, kind: Kind, text: Text }

// What happened between the move before and the moment when `done` moves had been made.
pub fn lines_at(known: Known, done: Int) -> List<Line> {
  play = known.play
  if done == 0 {
    (from, to) = known.passage(0) else return []
    hiding = Line { turn: 0, kind: :secret, text: "The boat hides in {from.title}." }
    return [hiding].list() + slip_lines(Board(play.chart), from, to)
  }

  before = marks.board_after(play.chart, play.moves[..done - 1])
  move = play.moves[done - 1]
  var lines = List<Line>()
  if describe(move, before) is some(text) {
    lines.push(Line {
      turn: turn_number(before),
      kind: if move is :miss(_) { :clue } else { :move },
      text,
    })
  }

  if new_marks(play, done) is some(text) {
    lines.push(Line { turn: turn_number(before), kind: :clue, text })
  }

  if known.passage(done) is some((from, to)) { lines += slip_lines(before.after(move), from, to) }

  lines
}

fn slip_lines(board: Board, from: Bank, to: Bank) -> List<Line> {
  if from == to { return [] }
  through = bank_between(board, from, to).map(via => " through {via.title}") else ""
  text = "The boat slips from {from.title}{through} into {to.title}."
  [Line { turn: turn_number(board), kind: :secret, text }]
}

// A track only has where the boat's slips ended. If that's not beside where they began, the boat
// has gone through the third bank.
pub fn bank_between(board: Board, from: Bank, to: Bank) -> Bank? {
  if from == to or board.are_touching(from, to) { return none }
  Bank.all.first_where(bank => bank != from and bank != to)
}

fn turn_number(board: Board) -> Int { board.hour * 2 + Int(board.turn) }

fn describe(move: Move, before: Board) -> Text? {
  match move {
    :drift(bank, to) => "{bank.title} to {to.label()}."
    :sail(to) => "Cutter to {to.label()}."
    :miss(bank) => "A search of {bank.title} finds nothing."
    :end_turn if before.turn is :patrol and not before.has_sailed => "The cutter waits."
    :end_turn => none
  }
}

// Explains a mark that has come back, or that a search failed to clear.
fn new_marks(play: Play, done: Int) -> Text? {
  steps = marks.replay(play.chart, play.moves[..done])
  (before, after) = (marks.after(steps[..done - 1]), marks.after(steps))
  if steps[done - 1].move is :miss(bank) and after.of(bank) {
    return "But it touches suspect fog, so the boat could slip straight in."
  }

  again = Bank.all.filter(bank => after.of(bank) and not before.of(bank))
  if again.is_empty() { none } else { "{words.bank_names(again)} could hold the boat again." }
}

pub data TurnReport { key turn: Int, hour: Int, side: Side, lines: List<Line> }

// The newest turn comes first.
pub fn turns(known: Known) -> List<TurnReport> {
  var by_turn = Map<Int, List<Line>>()
  for done in 0..=known.play.moves.size {
    for line in lines_at(known, done) { by_turn.get_or_insert(line.turn, []).push(line) }
  }

  by_turn
    .map((turn, lines) => TurnReport { turn, hour: turn / 2, side: Side.all[turn % 2], lines })
    .reversed()
}
