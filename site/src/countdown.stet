// The time that a side has left to vote.
import icons { Icon }
import ../../src/votes

// How far the server's clock is ahead of this device's, which may be minutes out.
var server_lead = 0s

pub view Countdown(deadline: Moment) {
  var now = Clock.now()

  // It stays at 0 until the page hears which plan was played.
  live seconds = max((deadline - (@now + @server_lead)).ms().ceil_div(1000), 0)

  task tick {
    loop {
      await sleep(250ms)
      @now = Clock.now()
    }
  }

  task compare_clocks {
    // The page already says when it can't reach the server, and the last comparison will do.
    server_time = await Server.votes.time() catch _ { return }
    @now = Clock.now()
    @server_lead = server_time - @now
  }

  <span class="countdown" role="timer" aria-live="off" aria-label="Time left to vote">
    <Icon name={icons.timer}/>
    "{@seconds} s"
  </span>
}
