// A game against the computer. It's played in this tab alone, and isn't saved.
import random
import ../../share/board { Side }
import ../../share/known { known_to }
import ../../share/play { Order, Play }
import ../../share/referee { Truth }
import ../../share/sea { Chart }
import ./computer
import ./game_table { GameTable }
import ./helm { Helm }
import ./layout { Shell }
import ./ships_log { ShipsLog }
import ./turn_card { TurnCard }

view PracticeScreen(side: Side, edit chart: Chart = :open_water) at "/practice/{side}" in Shell {
  var round = 0

  <title>"Practice"</title>
  <Practice key={(@chart, @round)} side={side} chart={edit @chart} on.restart={@round += 1}/>
}

view Practice(side: Side, edit chart: Chart, on.restart) {
  var truth = Truth { play: Play { chart: @chart } }
  live play = @truth.play
  live known = known_to(side, @truth)

  fn give(order: Order) {
    if await helm.is_confirmed(copy @play, order) { @truth = referee.decide(@truth, side, order) }
  }

  task computers_turn {
    run while @play.is_turn_of(side.other())

    var rng = random.new(Random.bytes(8).load_le64(0))
    loop {
      await sleep(700ms)
      @truth = computer.move(@truth, edit rng) catch _ { panic("the computer plays by the rules") }
    }
  }

  <GameTable known={@known}>
    view heading() {
      <hgroup>
        <h1>"Practice"</h1>
        <p>"You're the {side.name}"</p>
      </hgroup>
      <select aria-label="Chart" value={edit @chart}>
        for choice in Chart.all { <option value={choice.name}>{choice.title}</option> }
      </select>
    }
    view on_sea() {
      if @play.is_turn_of(side) {
        <Helm play={@play} name={helm.target_name} on.order={await give(value)}/>
      }
    }
    view turn() {
      <TurnCard known={@known} my_side={side} on.order={await give(value)}/>
    }
    view what_next() {
      <button class="primary" on.click={on.restart()}>"Play again"</button>
      <a class="button ghost" href="/practice/{side.other().name}">"Try the other side"</a>
    }
    view beside() {
      <div class="practice-log" tabindex="0"><ShipsLog known={@known}/></div>
    }
  </GameTable>
}

pub view PracticeLinks() {
  <div class="row">
    <a class="button" href="/practice/smugglers">"Practice smuggling"</a>
    <a class="button" href="/practice/patrol">"Practice on patrol"</a>
  </div>
}
