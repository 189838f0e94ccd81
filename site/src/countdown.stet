// The time that a side has left to vote.
import icons { Icon }
import ./server_clock

pub view Countdown(deadline: Moment) {
  live clock = server_clock.since(deadline, 1s)

  // It stays at 0 until the page hears which plan was played.
  live seconds = max((-@clock.elapsed.ms()).ceil_div(1000), 0)

  <span class="countdown" role="timer" aria-live="off" aria-label="Time left to vote">
    <Icon name={icons.timer}/>
    "{@seconds} s"
  </span>
}
