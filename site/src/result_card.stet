// How a game ended, and the way to the next one.
import router
import ../../share/play { Ending }
import ../../src/games { GameView }
import ./words

pub view ResultCard(game: GameView, ending: Ending, children: view()) {
  <div class="card result side-{ending.winner()?.name else "watching"}">
    <div role="status">
      <h2>{words.result_title(ending)}</h2>
      <p>{words.ending(ending)}</p>
    </div>
    children()
    <WhatNext game={game}/>
  </div>
}

view WhatNext(game: GameView) {
  <div class="row">
    if game.game_under_way is some(number) {
      <a class="button primary" href="/rooms/{game.room_id}/games/{number}">
        "Game {number} has begun. Go to it"
      </a>
    } else if game.is_host and game.is_latest {
      <button
        class="primary"
        on.click={
          number = await Server.games.rematch(game.room_id, game.number)
          router.push("/rooms/{game.room_id}/games/{number}")
        }
      >
        "Swap sides and play again"
      </button>
    }
    <a class="button ghost" href="/rooms/{game.room_id}">"See the standings"</a>
  </div>
}
