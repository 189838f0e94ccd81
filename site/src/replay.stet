// Steps through a game that has ended, with the boat in view.
import icons { Icon }
import ../../share/known { Known }
import ./ships_log { Lines }
import ./story
import ./words

// `shown` is how many moves are on the board, or none for all of them.
pub view ReplayControls(known: Known, edit shown: Int?) {
  var is_playing = false
  live last = known.play.moves.size
  live done = @shown else @last

  fn show(moves: Int) {
    @is_playing = false
    @shown = moves
  }

  fn play_or_pause() {
    if not @is_playing and @done == @last { @shown = 0 }
    @is_playing = not @is_playing
  }

  task advance {
    run while @is_playing

    while @done < @last {
      await sleep(pause_for(story.lines_at(known, @done)))
      @shown = @done + 1
    }

    @is_playing = false
  }

  <div class="replay">
    <div class="controls">
      <button on.click={play_or_pause()}>
        if @is_playing {
          <Icon name={icons.pause}/> "Pause"
        } else {
          <Icon name={icons.play}/> "Replay"
        }
      </button>
      <button
        class="ghost icon"
        aria-label="Previous move"
        disabled={@done == 0}
        on.click={show(@done - 1)}
      >
        <Icon name={icons.chevron_left}/>
      </button>
      <input
        type="range"
        aria-label="Moves shown"
        min="0"
        max={@last}
        value={@done}
        on.input={show(value)}
      />
      <button
        class="ghost icon"
        aria-label="Next move"
        disabled={@done == @last}
        on.click={show(@done + 1)}
      >
        <Icon name={icons.chevron_right}/>
      </button>
    </div>
    <div class="caption" aria-live="polite">
      lines = story.lines_at(known, @done)
      if @shown is none {
        <p class="muted">"Step back through the night to see where the boat was."</p>
      } else if @done == @last and known.play.stage is :over(ending) {
        <p>{words.ending(ending)}</p>
      } else if lines.is_empty() {
        <p class="muted">"The turn ends."</p>
      } else {
        <Lines lines={lines}/>
      }
    </div>
  </div>
}

// A plain move needs little reading.
fn pause_for(lines: [story.Line]) -> Duration {
  if lines.all(line => line.kind is :move) { 650ms } else { 2s }
}
