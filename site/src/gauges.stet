// How much of the night is left, how many searches, and which banks are marked.
import icons { Icon }
import ../../share/banks { Bank }
import ../../share/board { Board, hours_until_dawn, search_limit }
import ../../share/marks
import ../../share/play { Play }
import ./words

// These show the game as it stood after `done` moves.
pub view Gauges(play: Play, done: Int) {
  live board = marks.board_after(play.chart, play.moves[..done])
  live marked = marks.after_moves(play.chart, play.moves[..done])

  // A search that finds the boat isn't among the moves.
  live has_found = done == play.moves.size and play.stage is :over(:found(_))

  <div class="gauges">
    <Night board={@board}/>
    <Searches left={@board.searches_left - if @has_found { 1 } else { 0 }}/>
  </div>
  if done < play.moves.size or not play.is_over() {
    <p class="suspects">
      <span class="key" aria-hidden="true">"?"</span>
      <span>
        "{words.bank_names(Bank.all.filter(bank => @marked.of(bank)))} could hold the boat"
      </span>
    </p>
  }
}

view Night(board: Board) {
  live hours_left = hours_until_dawn - board.hour

  <div class="night">
    <p>
      if board.is_dawn() {
        <strong>"Dawn"</strong>
      } else {
        <strong>{words.clock_time(board.hour)}</strong>
        <span class="muted">" · {@hours_left.with_noun("turn", "turns")} until dawn"</span>
      }
    </p>
    <div class="pips" aria-hidden="true">
      for hour in 0..hours_until_dawn {
        <span class="hour" class.past={hour < board.hour} class.now={hour == board.hour}></span>
      }
      <Icon name={icons.sunrise}/>
    </div>
  </div>
}

view Searches(left: Int) {
  <div class="searches">
    <p>
      <strong>"{left}"</strong>
      <span class="muted">
        if left == 1 { " search left" } else { " searches left" }
      </span>
    </p>
    <div class="pips" aria-hidden="true">
      for search in 0..search_limit {
        <span class="search" class.ready={search < left}>
          <Icon name={icons.flashlight}/>
        </span>
      }
    </div>
  </div>
}
