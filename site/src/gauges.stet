// How much of the night is left, and how many searches.
import icons { Icon }
import ../../share/board { Board, hours_until_dawn, search_limit }
import ./words

pub view Gauges(board: Board) {
  live hours_left = hours_until_dawn - board.hour

  <div class="gauges">
    <div class="night">
      <p>
        if board.is_dawn() {
          <strong>"Dawn"</strong>
        } else {
          <strong>{words.clock_time(board.hour)}</strong>
          <span class="muted">" · {@hours_left.with_noun("turn", "turns")} until dawn"</span>
        }
      </p>
      <div class="pips" aria-hidden="true">
        for hour in 0..hours_until_dawn {
          <span class="hour" class.past={hour < board.hour} class.now={hour == board.hour}></span>
        }
        <Icon name={icons.sunrise}/>
      </div>
    </div>
    <div class="searches">
      <p>
        <strong>"{board.searches_left}"</strong>
        <span class="muted">
          if board.searches_left == 1 { " search left" } else { " searches left" }
        </span>
      </p>
      <div class="pips" aria-hidden="true">
        for search in 0..search_limit {
          <span class="search" class.ready={search < board.searches_left}>
            <Icon name={icons.flashlight}/>
          </span>
        }
      </div>
    </div>
  </div>
}
