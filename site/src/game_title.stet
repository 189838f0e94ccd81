// The title of a game's tab, which says when it's the player's turn.
import tab
import ../../src/games { GameView }
import ./game_view { is_my_turn }

pub view GameTitle(game: GameView) {
  // A hidden tab doesn't follow changes, so it has to ask.
  task refresh_while_hidden {
    run while not tab.visible and not game.play.is_over()

    loop {
      await sleep(10s)
      Server.refresh()
    }
  }

  <title>"{if is_my_turn(game) { "Your turn · " } else { "" }}{game.room_name}"</title>
}
