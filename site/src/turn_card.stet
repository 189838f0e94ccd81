// Says whose turn it is and what they can do, with the buttons for it.
import icons { Icon }
import ../../share/banks { Bank }
import ../../share/board { Side }
import ../../src/games { GameView }
import ./helm { ask_to_search, give }
import ./words

pub view TurnCard(game: GameView, turn: Side) {
  live is_mine = game.my_side == turn

  <div class="card turn side-{turn.name}" class.mine={@is_mine} tabindex="-1">
    <div role="status">
      <h2>{words.turn_title(game.play, game.my_side)}</h2>
      <p>{words.advice(game.play, game.my_side)}</p>
    </div>
    if @is_mine {
      <div class="row orders">
        if game.play.stage is :hiding {
          for bank in Bank.all {
            <button on.click={await give(game, :hide(bank))}>"Hide in {bank.title}"</button>
          }
        } else {
          if turn is :smugglers { <BoatButtons game={game}/> } else { <SearchButtons game={game}/> }
          <TurnButtons game={game}/>
        }
      </div>
    }
  </div>
}

view BoatButtons(game: GameView) {
  track = game.track else return
  boat = track.last() else return

  if game.play.can_land(track) {
    <button class="primary" on.click={await give(game, :land)}>
      <Icon name={icons.anchor}/>
      "Land the boat"
    </button>
  }
  for bank in Bank.all if game.play.board().allows_slip(boat, bank) {
    <button on.click={await give(game, :slip(bank))}>
      <Icon name={icons.eye_off}/>
      "Slip into {bank.title}"
    </button>
  }
}

view SearchButtons(game: GameView) {
  for bank in Bank.all if game.play.board().allows(:miss(bank)) {
    <button on.click={await ask_to_search(game, bank)}>
      <Icon name={icons.flashlight}/>
      "Search {bank.title}"
    </button>
  }
}

view TurnButtons(game: GameView) {
  live may_end = game.play.board().allows(:end_turn)

  <div class="row turn-end">
    <button
      class="ghost"
      disabled={not game.play.can_take_back()}
      on.click={await give(game, :take_back)}
    >
      <Icon name={icons.undo_2}/>
      "Take back"
    </button>
    <button
      class="end"
      class.primary={@may_end}
      disabled={not @may_end}
      on.click={await give(game, :end_turn)}
    >
      "End turn"
    </button>
  </div>
}
