// How a game ended.
import ../../share/play { Ending }
import ../../src/games { GameView }
import ./words

pub view ResultCard(game: GameView, ending: Ending, children: view()) {
  <div class="card result side-{game.play.winner()?.name else "watching"}">
    <div role="status">
      <h2>{words.result_title(game.play)}</h2>
      <p>{words.ending(ending)}</p>
    </div>
    children()
  </div>
}
