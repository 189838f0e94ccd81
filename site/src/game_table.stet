// Lays out a game, whether it's with friends or against the computer.
import ../../share/banks { Bank }
import ../../share/play { Play }
import ./game_board { GameBoard }
import ./gauges { Gauges }
import ./replay { ReplayControls }
import ./result_card { ResultCard }

// The track is empty if the boat isn't known. `on_sea` is laid over the pieces. `turn` is drawn
// until there's a result, `what_next` under that, and `beside` at the foot of the panel.
pub view GameTable(
  play: Play,
  track: List<Bank>,
  heading: view(),
  on_sea: view(),
  turn: view(),
  what_next: view(),
  beside: view(),
) {
  // A replay shows only the first few moves.
  var replayed: Int? = none
  live done = @replayed else play.moves.size

  <div class="game">
    <header class="heading">heading()</header>
    <div id="water" class="water">
      <GameBoard chart={play.chart} moves={play.moves[..@done]} track={track}>on_sea()</GameBoard>
    </div>
    <div class="panel">
      <Gauges play={play} done={@done}/>
      if play.stage is :over(ending) {
        <ResultCard ending={ending}>
          if not play.moves.is_empty() {
            <ReplayControls play={play} track={track} shown={edit @replayed}/>
          }
          <div class="row">what_next()</div>
        </ResultCard>
      } else {
        turn()
      }
      beside()
    </div>
  </div>
}
