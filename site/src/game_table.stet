// Lays out a game, whether it's with friends or against the computer.
import ../../share/known { Known }
import ./game_board { GameBoard }
import ./gauges { Gauges }
import ./replay { ReplayControls }
import ./result_card { ResultCard }

// `on_sea` is laid over the pieces. `turn` is drawn until there's a result, `what_next` under that,
// and `beside` at the foot of the panel.
pub view GameTable(
  known: Known,
  heading: view(),
  on_sea: view(),
  turn: view(),
  what_next: view(),
  beside: view(),
) {
  live play = known.play

  // A replay shows only the first few moves.
  var replayed: Int? = none
  live done = @replayed else @play.moves.size

  <div class="game">
    <header class="heading">heading()</header>
    <div id="water" class="water">
      <GameBoard known={known} done={@done}>on_sea()</GameBoard>
    </div>
    <div class="panel">
      <Gauges play={@play} done={@done}/>
      if @play.stage is :over(ending) {
        <ResultCard ending={ending}>
          if not @play.moves.is_empty() {
            <ReplayControls known={known} shown={edit @replayed}/>
          }
          <div class="row">what_next()</div>
        </ResultCard>
      } else {
        turn()
      }
      beside()
    </div>
  </div>
}
