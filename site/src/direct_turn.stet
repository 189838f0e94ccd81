// The controls of a side that doesn't vote, whose orders go straight to the server.
import calls { Seen }
import ../../share/known { Known }
import ../../share/play { Order }
import ../../src/games { GameView }
import ../../src/orders { Glimpse }
import ./game_view { is_my_turn }
import ./helm { Helm }
import ./turn_card { TurnCard }

pub view DirectHelm(game: GameView) {
  if is_my_turn(game) {
    <Helm play={game.play} name={helm.target_name} on.order={await give(game, value)}/>
  }
}

// A watcher gets this too, with no buttons.
pub view DirectCard(game: GameView, known: Known) {
  <TurnCard known={known} my_side={game.my_side} on.order={await give(game, value)}/>
}

// The server refuses the order if the game has changed since it was given.
fn give(game: GameView, order: Order) {
  // allow(unchecked-edit): a game is meant to keep changing as its players watch.
  seen = Seen.of(Glimpse { revision: game.revision, boat: game_view.known(game).secret?.boat() })
  if await helm.is_confirmed(copy game.play, order) {
    await Server.orders.give(game.room_id, game.number, seen, order)
  }
}
