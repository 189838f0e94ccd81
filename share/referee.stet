// Carries out players' orders. This is the only code that decides anything by where the boat is.
part proofs/referee

import ./banks { Bank }
import ./board { Board, Move, Side }
import ./marks
import ./play { Order, Play, Stage }
import ./sea { Chart }
import ./secret { Secret }

pub table Refusal | message: Str {
  game_is_over    | "This game is over."
  not_your_turn   | "It isn't your side's turn."
  not_your_job    | "That order is the other side's to give."
  not_hidden      | "Hide the boat first."
  is_hidden       | "The boat is already hidden. It can only slip between banks that touch."
  bad_slip        | "The boat can only slip into a bank that touches its own."
  bad_drift       | "Each bank drifts once a turn, to a free square beside it."
  bad_landing     | "To land, the boat has to lie in a cove through the patrol's turn, and go ashore before any bank drifts."
  bad_sail        | "The cutter sails once a turn, to a free square beside it."
  bad_search      | "The cutter can only search a bank beside it, and only three times."
  must_drift      | "Every bank that can move has to drift before your turn ends."
  nothing_moved   | "There's no move in this turn to take back."
  unfinished      | "A plan has to finish the turn, by ending it, searching or landing."
  runs_on         | "A plan has to stop once the boat is hidden or the turn has ended."
}

// A game with its secret.
pub data Truth { play: Play, secret: Secret = Secret {} }

// Returns the game as the order leaves it.
pub fn decide(truth: Truth, side: Side, order: Order) -> Truth fails Refusal {
  // Only the side whose turn it is gets anywhere, and only until the end.
  claim if succeeds { not truth.play.is_over() and truth.play.board().turn == side }

  // It takes every fair order, and no other.
  claim succeeds == is_fair(truth, side, order)

  // A slip leaves no public trace, and only goes between banks that touch.
  claim if succeeds and order is :slip(to) {
    result.play == truth.play and truth.play.board().are_touching(truth.boat(), to)
  }

  // The boat goes to the bank that the smugglers name, and only a take-back moves it otherwise.
  claim if succeeds {
    match order {
      :hide(bank) | :slip(bank) => side == :smugglers and result.boat() == bank
      :take_back => true
      else => result.boat() == truth.boat()
    }
  }

  // The record gains the move that was ordered, and the bank that the boat was in as it was made.
  // A take-back removes the last of each, which returns the boat to that bank. The rest stays.
  claim if succeeds {
    result.play.chart == truth.play.chart
      and result.play.moves == moves_after(truth, order)
      and result.secret.track == track_after(truth, order)
  }

  // So a boat that's been hidden never jumps, and where it has been isn't rewritten.
  claim if succeeds {
    stays_on_course(truth.play, truth.secret.track, result.secret.track)
  }

  // The hiding place is the bank that the smugglers named, whatever the boat does afterward.
  claim if succeeds and truth.is_lawful() {
    result.secret.hiding_place()
      == if order is :hide(bank) { some(bank) } else { truth.secret.hiding_place() }
  }

  // A search tells the truth.
  claim if succeeds and order is :search(bank) {
    (result.play.stage == :over(:found(bank))) == (truth.boat() == bank)
  }

  // Only a landing, a search that finds the boat, or dawn ends the game.
  claim if succeeds {
    result.play.stage == stage_after(truth, order, result.play.board())
  }

  // Dawn only comes as the patrol's turn ends, so no drift or sail ends the game.
  claim if succeeds and result.play.is_over() {
    order is :land or (side is :patrol and order is :search(_) | :end_turn)
  } by {
    marks.last_move_makes_the_board(truth.play.chart, truth.play.moves, result.play.moves)
  }

  // No order makes the smugglers win unless the boat is in a cove.
  claim if succeeds and result.play.winner() == :smugglers {
    result.play.board().is_in_cove(result.boat())
  }

  // A lawful game stays lawful.
  claim if succeeds and truth.is_lawful() { result.is_lawful() } by {
    order_keeps_it_lawful(truth, side, order, result)
  }

  play = truth.play
  if play.is_over() { fail Refusal.game_is_over }
  if play.turn() != side { fail Refusal.not_your_turn }
  if not may_give(side, order) { fail Refusal.not_your_job }
  if play.stage is :hiding and order is not :hide(_) { fail Refusal.not_hidden }

  match order {
    :hide(bank) => hide(truth, bank)
    :slip(bank) => slip(truth, bank)
    :drift(bank, to) => make_move(truth, :drift(bank, to), :bad_drift)
    :land => land(truth)
    :sail(to) => make_move(truth, :sail(to), :bad_sail)
    :search(bank) => search(truth, bank)
    :end_turn => make_move(truth, :end_turn, :must_drift)
    :take_back => take_back(truth)
  }
}

table may_give(side: Side, order: Order) -> Bool {
  _          | :end_turn or :take_back => true
  :smugglers | :hide(_) or :slip(_) or :drift(_, _) or :land => true
  :patrol    | :sail(_) or :search(_)  => true
  _          | _                       => false
}

fn Truth.boat(self) -> Bank {
  @secret.boat() else panic("a game that's under way has a boat")
}

fn hide(truth: Truth, bank: Bank) -> Truth fails Refusal {
  if truth.play.stage is not :hiding { fail Refusal.is_hidden }
  Truth { play: Play { ..copy truth.play, stage: :under_way }, secret: Secret { track: [bank] } }
}

fn slip(truth: Truth, to: Bank) -> Truth fails Refusal {
  if not truth.play.board().allows_slip(truth.boat(), to) { fail Refusal.bad_slip }
  var next = copy truth
  edit secret = next.secret
  secret.track[secret.track.size - 1] = to
  origin = truth.secret.hiding_place()
  secret.early_slip_from = if secret.track[0] == origin { none } else { origin }
  next
}

fn land(truth: Truth) -> Truth fails Refusal {
  if not truth.play.can_land(truth.secret.track) { fail Refusal.bad_landing }
  Truth { ..copy truth, play: Play { ..copy truth.play, stage: :over(:landed) } }
}

fn search(truth: Truth, bank: Bank) -> Truth fails Refusal {
  // This comes before any look at the boat, so that a search that's refused tells them nothing.
  if not truth.play.board().allows(:miss(bank)) { fail Refusal.bad_search }
  if truth.boat() != bank { return make_move(truth, :miss(bank), :bad_search) }
  Truth { ..copy truth, play: Play { ..copy truth.play, stage: :over(:found(bank)) } }
}

fn make_move(truth: Truth, move: Move, refusal: Refusal) -> Truth fails Refusal {
  if not truth.play.board().allows(move) { fail refusal }
  var next = copy truth
  next.play.moves.push(move)
  next.secret.track.push(truth.boat())

  // A boat that's in a cove at dawn has lain there through the patrol's turn, so it lands.
  board = next.play.board()
  if board.is_dawn() {
    next.play.stage = :over(if board.is_in_cove(truth.boat()) { :landed } else { :dawn })
  }

  next
}

// This also undoes any slip since that move, which may have depended on it.
fn take_back(truth: Truth) -> Truth fails Refusal {
  if not truth.play.can_take_back() { fail Refusal.nothing_moved }
  var next = copy truth
  _ = next.play.moves.pop()
  _ = next.secret.track.pop()
  next
}

// Whether the game so far is one that the rules allow, both in public and in secret.
pub fn Truth.is_lawful(self) -> Bool {
  Play { chart, moves, stage } = @play
  if not @begins_fairly() { return false }
  if @secret.track.is_empty() {
    return moves.is_empty() and stage is :hiding | :over(:gave_up(_) | :called_off)
  }

  steps = marks.replay(chart, moves)
  marks.are_allowed(chart, steps) and marks.fits(steps, @secret.track) and @bears_out_its_stage()
}

// Whether any slips before the first move were between banks that start side by side.
fn Truth.begins_fairly(self) -> Bool {
  from = @secret.early_slip_from else return true
  @secret.track.first() is some(to) and Board(@play.chart).allows_slips(from, to)
}

// Whether the board and the boat agree with how the game has ended, or with its going on.
fn Truth.bears_out_its_stage(self) -> Bool {
  (board, boat) = (@play.board(), @boat())
  match @play.stage {
    :hiding => false
    :under_way | :over(:gave_up(_) | :called_off) => not board.is_dawn()
    :over(:found(bank)) => bank == boat and board.allows(:miss(bank))
    :over(:dawn) => board.is_dawn() and not board.is_in_cove(boat)
    :over(:landed) => @has_waited_in_cove()
  }
}

// Whether the patrol's turn has just ended, and the boat is still in the cove where it spent it.
// This doesn't ask `can_land`, so that it would catch a mistake there.
fn Truth.has_waited_in_cove(self) -> Bool {
  board = @play.board()
  board.turn is :smugglers
    and @play.moves.last() is some(:end_turn | :miss(_))
    and @secret.track.size >= 2
    and @secret.track[@secret.track.size - 2] == @boat()
    and board.is_in_cove(@boat())
}

// Whether one order could leave a track like this. It gains the boat's own bank with a move,
// loses its last with a take-back, has a slip, or stays as it was.
pub fn stays_on_course(play: Play, was: [Bank], now: [Bank]) -> Bool {
  if play.stage is :hiding { return true }
  boat = was.last() else return true
  past = was[..was.size - 1]
  now == was
    or now == was + [boat]
    or now == past
    or (now.last() is some(to) and now == past + [to] and play.board().allows_slip(boat, to))
}

// With `decide`'s last claim, this shows that every game that the referee runs is lawful.
pub proof fn a_new_game_is_lawful(chart: Chart) { claim Truth { play: Play { chart } }.is_lawful() }

// So the patrol is never told to rule out the bank that the boat is really in.
pub proof fn the_boat_is_always_marked(truth: Truth) {
  require truth.is_lawful() and not truth.secret.track.is_empty()
  claim truth.play.marked().of(truth.boat())
}

// ## What each order should do

pub spec fn is_fair(truth: Truth, side: Side, order: Order) -> Bool {
  (play, board) = (truth.play, truth.play.board())
  if board.turn != side { return false }
  if play.stage is not :under_way {
    return play.stage is :hiding and side is :smugglers and order is :hide(_)
  }

  match order {
    :hide(_) => false
    :slip(to) => side is :smugglers and not board.is_dawn() and board.are_touching(truth.boat(), to)
    :drift(bank, to) => board.allows(:drift(bank, to))
    :land => side is :smugglers
      and play.moves.last() is not some(:drift(_, _) | :sail(_))
      and truth.secret.track.size >= 2
      and truth.secret.track[truth.secret.track.size - 2] == truth.boat()
      and board.is_in_cove(truth.boat())
    :sail(to) => board.allows(:sail(to))
    :search(bank) => board.allows(:miss(bank))
    :end_turn => board.allows(:end_turn)
    :take_back => play.moves.last() is some(:drift(_, _) | :sail(_))
  }
}

spec fn moves_after(truth: Truth, order: Order) -> [Move] {
  moves = truth.play.moves
  match order {
    :hide(_) | :slip(_) | :land => moves
    :drift(bank, to) => moves + [:drift(bank, to)]
    :sail(to) => moves + [:sail(to)]
    :search(bank) => if truth.boat() == bank { moves } else { moves + [:miss(bank)] }
    :end_turn => moves + [:end_turn]
    :take_back => moves[..moves.size - 1]
  }
}

spec fn track_after(truth: Truth, order: Order) -> [Bank] {
  earlier = truth.secret.track[..max(truth.secret.track.size - 1, 0)]
  match order {
    :hide(bank) => [bank]
    :slip(to) => earlier + [to]
    :land => truth.secret.track
    :search(bank) if truth.boat() == bank => truth.secret.track
    :drift(_, _) | :sail(_) | :search(_) | :end_turn => truth.secret.track + [truth.boat()]
    :take_back => earlier
  }
}

// `board` is the one that the order leaves.
spec fn stage_after(truth: Truth, order: Order, board: Board) -> Stage {
  match order {
    :hide(_) | :slip(_) | :take_back => :under_way
    :land => :over(:landed)
    :search(bank) if truth.boat() == bank => :over(:found(bank))
    _ if not board.is_dawn() => :under_way
    else => :over(if board.is_in_cove(truth.boat()) { :landed } else { :dawn })
  }
}

// ## The secret is kept
// Each of these takes two games that look the same, with the boat in different places, and gives
// the same order in both. Only the prover calls them.

type Answer = accepted(Play) | refused(Refusal)

fn answer(play: Play, track: [Bank], side: Side, order: Order) -> Answer {
  truth = Truth { play, secret: Secret { track } }
  next = decide(truth, side, order) catch refusal { return :refused(refusal) }
  :accepted(next.play)
}

// The patrol gets the same answer in both, with two exceptions. A search that's allowed in both may
// find the boat, and the move that brings dawn in both may end them differently.
pub fn the_patrol_learns_nothing(play: Play, one: [Bank], other: [Bank], order: Order) -> Bool {
  claim result

  if one.is_empty() or other.is_empty() { return true }
  answers = (answer(play, one, :patrol, order), answer(play, other, :patrol, order))
  (:accepted(first), :accepted(second)) = answers else return answers.0 == answers.1
  first == second
    or finds_boat(order, one, first)
    or finds_boat(order, other, second)
    or (first.moves == second.moves and ends_at_dawn(first) and ends_at_dawn(second))
}

fn finds_boat(order: Order, track: [Bank], next: Play) -> Bool {
  order is :search(bank) and track.last() == bank and next.stage == :over(:found(bank))
}

fn ends_at_dawn(next: Play) -> Bool {
  next.board().hour >= 8 and next.stage is :over(:landed | :dawn)
}

// An order that the smugglers could give in both looks the same to everyone else.
pub fn the_smugglers_give_nothing_away(
  play: Play,
  one: [Bank],
  other: [Bank],
  order: Order,
) -> Bool {
  claim result

  answers = (answer(play, one, :smugglers, order), answer(play, other, :smugglers, order))
  (:accepted(first), :accepted(second)) = answers else return true
  first == second
}
