// The controls on the sea itself, for the side whose turn it is.
import widgets/dialog
import ../../share/banks { Bank }
import ../../share/play { Order, Play }
import ../../share/sea { Square, all_squares }
import ./sea_chart { OnSquare }
import ./words

// A search can't be taken back, so it's only sent once it has been confirmed.
pub fn is_confirmed(play: Play, order: Order, is_draft: Bool = false) -> Bool {
  :search(bank) = order else return true
  warning = words.search_warning(play, bank, is_draft)
  if is_draft {
    await dialog.confirm("Propose searching {bank.title}?", warning, accept: "Propose")
  } else {
    await dialog.confirm("Search {bank.title}?", warning, accept: "Search")
  }
}

pub view Helm(play: Play, is_draft: Bool = false, on.order: Order) {
  live board = play.board()

  if play.stage is :hiding {
    for bank in Bank.all {
      <Target
        square={@board.fog.of(bank)}
        class="ring bank-{bank.name}"
        aria-label="{if is_draft { "Propose hiding" } else { "Hide" }} the boat in {bank.title}"
        on.click={await on.order(:hide(bank))}
      />
    }
  } else if @board.turn is :smugglers {
    <FogHelm play={play} on.order={await on.order(value)}/>
  } else {
    <CutterHelm play={play} is_draft={is_draft} on.order={await on.order(value)}/>
  }
}

// One bank is steered at a time, since two may be beside the same square.
view FogHelm(play: Play, on.order: Order) {
  var chosen: Bank? = none
  live board = play.board()
  live waiting = @board.banks_to_drift()
  live steered = @waiting.first_where(bank => bank == @chosen) else @waiting.first()

  for bank in @waiting {
    <Target
      square={@board.fog.of(bank)}
      class="ring bank-{bank.name}"
      aria-label="Steer {bank.title}"
      aria-pressed={bank == @steered}
      on.click={@chosen = bank}
    />
  }
  if @steered is some(bank) {
    for to in @board.drifts(bank) key (bank, to.label()) {
      <Target
        square={to}
        class="step bank-{bank.name} {heading(@board.fog.of(bank), to)}"
        aria-label="Drift {bank.title} to {to.label()}"
        on.click={
          await on.order(:drift(bank, to))
          @chosen = none
        }
      />
    }
  }
}

view CutterHelm(play: Play, is_draft: Bool, on.order: Order) {
  live board = play.board()
  live search = if is_draft { "Propose searching" } else { "Search" }

  for to in all_squares if @board.allows(:sail(to)) key to.label() {
    <Target
      square={to}
      class="step {heading(@board.cutter, to)}"
      aria-label="Sail to {to.label()}"
      on.click={await on.order(:sail(to))}
    />
  }
  for bank in Bank.all if @board.allows(:miss(bank)) {
    <Target
      square={@board.fog.of(bank)}
      class="ring"
      aria-label="{@search} the fog at {@board.fog.of(bank).label()}"
      on.click={await on.order(:search(bank))}
    />
  }
}

view Target(square: Square, ...button) {
  <OnSquare square={square}><button class="plain target" .../></OnSquare>
}

fn heading(from: Square, to: Square) -> Literal {
  if to.row != from.row {
    if to.row < from.row { "north" } else { "south" }
  } else {
    if to.column < from.column { "west" } else { "east" }
  }
}
