// The controls on the sea itself, for the side whose turn it is.
import widgets/dialog
import ../../share/banks { Bank }
import ../../share/board { Board }
import ../../share/play { Order, Play }
import ../../share/sea { Square, all_squares }
import ./sea_chart { OnSquare }
import ./words

// A search can't be taken back, so it's only sent once it has been confirmed.
pub fn is_confirmed(play: Play, order: Order) -> Bool {
  :search(bank) = order else return true
  await dialog.confirm("Search {bank.title}?", words.search_warning(play, bank), accept: "Search")
}

// `name` is what a screen reader calls the control that gives an order.
pub view Helm(play: Play, name: fn(Board, Order) -> Text, on.order: Order) {
  live board = play.board()

  if play.stage is :hiding {
    for bank in Bank.all {
      <Target
        square={@board.fog.of(bank)}
        class="ring bank-{bank.name}"
        aria-label={name(@board, :hide(bank))}
        on.click={await on.order(:hide(bank))}
      />
    }
  } else if @board.turn is :smugglers {
    <FogHelm play={play} on.order={await on.order(value)}/>
  } else {
    for to in all_squares if @board.allows(:sail(to)) key to.label() {
      <Target
        square={to}
        class="step {heading(@board.cutter, to)}"
        aria-label={name(@board, :sail(to))}
        on.click={await on.order(:sail(to))}
      />
    }
    for bank in Bank.all if @board.allows(:miss(bank)) {
      <Target
        square={@board.fog.of(bank)}
        class="ring"
        aria-label={name(@board, :search(bank))}
        on.click={await on.order(:search(bank))}
      />
    }
  }
}

pub fn target_name(board: Board, order: Order) -> Text {
  match order {
    :hide(bank) => "Hide the boat in {bank.title}"
    :search(bank) => "Search the fog at {board.fog.of(bank).label()}"
    else => words.order_name(order)
  }
}

// One bank is steered at a time, since two may be beside the same square.
view FogHelm(play: Play, on.order: Order) {
  var chosen: Bank? = none
  live board = play.board()
  live waiting = @board.banks_to_drift()
  live steered = @waiting.first_where(bank => bank == @chosen) else @waiting.first()

  for bank in @waiting {
    <Target
      square={@board.fog.of(bank)}
      class="ring bank-{bank.name}"
      aria-label="Steer {bank.title}"
      aria-pressed={bank == @steered}
      on.click={@chosen = bank}
    />
  }
  if @steered is some(bank) {
    for to in @board.drifts(bank) key (bank, to.label()) {
      <Target
        square={to}
        class="step bank-{bank.name} {heading(@board.fog.of(bank), to)}"
        aria-label="Drift {bank.title} to {to.label()}"
        on.click={
          await on.order(:drift(bank, to))
          @chosen = none
        }
      />
    }
  }
}

view Target(square: Square, ...button) {
  <OnSquare square={square}><button class="plain target" .../></OnSquare>
}

fn heading(from: Square, to: Square) -> Literal {
  if to.row != from.row {
    if to.row < from.row { "north" } else { "south" }
  } else {
    if to.column < from.column { "west" } else { "east" }
  }
}
