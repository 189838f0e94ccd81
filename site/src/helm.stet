// The controls on the sea itself, for the side whose turn it is.
import calls { Seen }
import widgets/dialog
import ../../share/banks { Bank }
import ../../share/play { Order }
import ../../share/sea { Square, all_squares }
import ../../src/games { GameView }
import ../../src/orders { Glimpse }
import ./sea_chart { OnSquare }

// The server refuses the order if the game has changed since `game` was drawn.
pub fn give(game: GameView, order: Order) {
  // allow(unchecked-edit): a game is meant to keep changing as its players watch.
  seen = Seen.of(Glimpse { revision: game.revision, boat: game.track?.last() })
  await Server.orders.give(game.room_id, game.number, seen, order)
}

pub fn ask_to_search(game: GameView, bank: Bank) {
  shown = copy game
  left = shown.play.board().searches_left
  detail = "This ends your turn, and uses {if left == 1 { "your last search" } else { "one of your {left} searches" }}."
  if await dialog.confirm("Search {bank.title}?", detail, accept: "Search") {
    await give(shown, :search(bank))
  }
}

pub view Helm(game: GameView) {
  live board = game.play.board()

  if game.play.stage is :hiding {
    for bank in Bank.all {
      <Target
        square={@board.fog.of(bank)}
        class="ring bank-{bank.name}"
        aria-label="Hide the boat in {bank.title}"
        on.click={await give(game, :hide(bank))}
      />
    }
  } else if @board.turn is :smugglers {
    <FogHelm game={game}/>
  } else {
    <CutterHelm game={game}/>
  }
}

// One bank is steered at a time, since two may be beside the same square.
view FogHelm(game: GameView) {
  var chosen: Bank? = none
  live board = game.play.board()
  live waiting = @board.banks_to_drift()
  live steered = @waiting.first_where(bank => bank == @chosen) else @waiting.first()

  for bank in @waiting {
    <Target
      square={@board.fog.of(bank)}
      class="ring bank-{bank.name}"
      aria-label="Steer {bank.title}"
      aria-pressed={bank == @steered}
      on.click={@chosen = bank}
    />
  }
  if @steered is some(bank) {
    for to in @board.drifts(bank) key (bank, to.label()) {
      <Target
        square={to}
        class="step bank-{bank.name} {heading(@board.fog.of(bank), to)}"
        aria-label="Drift {bank.title} to {to.label()}"
        on.click={
          await give(game, :drift(bank, to))
          @chosen = none
        }
      />
    }
  }
}

view CutterHelm(game: GameView) {
  live board = game.play.board()

  for to in all_squares if @board.allows(:sail(to)) key to.label() {
    <Target
      square={to}
      class="step {heading(@board.cutter, to)}"
      aria-label="Sail to {to.label()}"
      on.click={await give(game, :sail(to))}
    />
  }
  for bank in Bank.all if @board.allows(:miss(bank)) {
    <Target
      square={@board.fog.of(bank)}
      class="ring"
      aria-label="Search the fog at {@board.fog.of(bank).label()}"
      on.click={await ask_to_search(game, bank)}
    />
  }
}

view Target(square: Square, ...button) {
  <OnSquare square={square}><button class="plain target" .../></OnSquare>
}

fn heading(from: Square, to: Square) -> Literal {
  if to.row != from.row {
    if to.row < from.row { "north" } else { "south" }
  } else {
    if to.column < from.column { "west" } else { "east" }
  }
}
