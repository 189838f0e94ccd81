// What the game's screen says about the state of play.
import ../../share/banks { Bank }
import ../../share/board { Board, Side }
import ../../share/play { Ending, Order, Play }

// The night begins at ten.
pub fn clock_time(hour: Int) -> Text {
  match hour {
    0 | 1 => "{10 + hour} pm"
    2 => "12 am"
    else => "{hour - 2} am"
  }
}

// Such as "Haar, Murk and Wisp".
pub fn bank_names(banks: [Bank]) -> Text {
  last = banks.last() else return ""
  rest = banks[..banks.size - 1].map(bank => Text(bank.title))
  if rest.is_empty() { last.title } else { "{rest.join(", ")} and {last.title}" }
}

pub fn turn_title(play: Play, my_side: Side?) -> Str {
  match (play.board().turn, play.turn() == my_side, play.stage is :hiding) {
    (_, true, true) => "Hide your boat"
    (_, true, false) => "Your turn"
    (_, false, true) => "The smugglers are hiding the boat"
    (:smugglers, false, false) => "The smugglers' turn"
    (:patrol, false, false) => "The patrol's turn"
  }
}

pub fn advice(play: Play, my_side: Side?) -> Text {
  board = play.board()
  if play.stage is :hiding {
    if my_side == :smugglers {
      return "Choose a bank of fog. Only your side will see which."
    }

    return "It could be in any of the three banks."
  }

  match (board.turn, board.turn == my_side) {
    (:smugglers, true) => drifting_advice(board)
    (:smugglers, false) => "Watch which banks touch. The boat may slip between them."
    (:patrol, true) => sailing_advice(board) + cove_warning(play)
    (:patrol, false) => "The cutter may sail one square, and then search a bank beside it."
  }
}

fn drifting_advice(board: Board) -> Text {
  waiting = board.banks_to_drift()
  if waiting.is_empty() {
    return "The fog has moved. End your turn when the boat is where you want it."
  }

  each = if waiting.size > 1 { " each" } else { "" }
  "Drift {bank_names(waiting)} one square{each}. The boat can slip whenever its bank touches another."
}

fn sailing_advice(board: Board) -> Text {
  match (board.has_sailed, board.searches_left > 0) {
    (false, true) => "You may sail one square, and then search a bank beside you."
    (false, false) => "You have no searches left, but you may sail one square to block the fog."
    (true, _) if Bank.all.any(bank => board.allows(:miss(bank))) =>
      "Search a bank, or end your turn."
    (true, _) => "There's nothing that you can search, so end your turn."
  }
}

fn cove_warning(play: Play) -> Text {
  marked = play.marked()
  threats = Bank.all.filter(bank => marked.of(bank) and play.board().is_in_cove(bank))
  if threats.is_empty() { "" } else { " The boat could land next from {bank_names(threats)}!" }
}

pub fn search_warning(play: Play, bank: Bank, subject: Str = "This") -> Text {
  left = play.board().searches_left
  cost: Text = if left == 1 { "your last search" } else { "one of your {left} searches" }
  doubt = if play.marked().of(bank) { "" } else { "The boat can't be in there. " }
  "{doubt}{subject} ends your turn, and uses {cost}."
}

pub fn plan(orders: [Order]) -> Text { orders.map(order => "{order_name(order)}.").join(" ") }

pub fn order_name(order: Order) -> Text {
  match order {
    :hide(bank) => "Hide in {bank.title}"
    :slip(bank) => "Slip into {bank.title}"
    :drift(bank, to) => "{bank.title} to {to.label()}"
    :land => "Land the boat"
    :sail(to) => "Sail to {to.label()}"
    :search(bank) => "Search {bank.title}"
    :end_turn => "End turn"
    :take_back => "Take back"
  }
}

pub fn majority(side_size: Int) -> Text { "{side_size / 2 + 1} of {side_size}" }

pub fn result_title(how: Ending) -> Str {
  match how.winner() {
    some(:smugglers) => "The smugglers win"
    some(:patrol) => "The patrol wins"
    none => "Nobody wins"
  }
}

pub fn ending(how: Ending) -> Text {
  match how {
    :landed => "The boat came ashore."
    :found(bank) => "The cutter found the boat in {bank.title}."
    :dawn => "Dawn lifted the fog with the boat still at sea."
    :gave_up(side) => "The {side.name} gave up."
    :called_off => "The host called the game off."
  }
}
