// The time that a side has left to vote.
import icons { Icon }
import ./server_clock

pub view Countdown(deadline: Moment) {
  var now = Clock.now()

  // It stays at 0 until the page hears which plan was played.
  live seconds = max((deadline - (@now + server_clock.lead)).ms().ceil_div(1000), 0)

  task tick {
    loop {
      await sleep(250ms)
      @now = Clock.now()
    }
  }

  task compare_clocks {
    await server_clock.compare()
    @now = Clock.now()
  }

  <span class="countdown" role="timer" aria-live="off" aria-label="Time left to vote">
    <Icon name={icons.timer}/>
    "{@seconds} s"
  </span>
}
