// What the page works out from a game as the server sends it.
import ../../share/known { Known }
import ../../share/secret { Secret }
import ../../src/games { GameView }
import ../../src/votes { Decision }

// The reply has a secret's two fields among its own, and this is all that reads them.
pub fn known(game: GameView) -> Known {
  secret = game.track.map(track => Secret { track, early_slip_from: game.early_slip_from })
  Known { play: game.play, secret }
}

pub fn is_my_turn(game: GameView) -> Bool { game.play.is_turn_of(game.my_side) }

// What a proposal or a vote that's made now is meant for.
pub fn decision(game: GameView) -> Decision { Decision { revision: game.revision } }

// How many are on a player's own side.
pub fn side_size(game: GameView) -> Int {
  if game.my_side == :smugglers { game.smugglers.size } else { game.patrol.size }
}
