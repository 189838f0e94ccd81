// Lays out a game, whether it's with friends or against the computer.
import ../../share/banks { Bank }
import ../../share/board { Side }
import ../../share/play { Order, Play }
import ./game_board { GameBoard }
import ./gauges { Gauges }
import ./helm { Helm }
import ./replay { ReplayControls }
import ./result_card { ResultCard }
import ./turn_card { TurnCard }

// The track is empty if the boat isn't known. `what_next` is drawn under the result, and `beside`
// at the foot of the panel.
pub view GameTable(
  play: Play,
  my_side: Side?,
  track: List<Bank>,
  on.order: Order,
  heading: view(),
  what_next: view(),
  beside: view(),
) {
  // A replay shows only the first few moves.
  var replayed: Int? = none
  live done = @replayed else play.moves.size

  <div class="game">
    <header class="heading">heading()</header>
    <div class="water">
      <GameBoard chart={play.chart} moves={play.moves[..@done]} track={track}>
        if play.is_turn_of(my_side) { <Helm play={play} on.order={await on.order(value)}/> }
      </GameBoard>
    </div>
    <div class="panel">
      <Gauges play={play} done={@done}/>
      if play.stage is :over(ending) {
        <ResultCard ending={ending}>
          if not play.moves.is_empty() {
            <ReplayControls play={play} track={track} shown={edit @replayed}/>
          }
          <div class="row">what_next()</div>
        </ResultCard>
      } else {
        <TurnCard play={play} my_side={my_side} track={track} on.order={await on.order(value)}/>
      }
      beside()
    </div>
  </div>
}
