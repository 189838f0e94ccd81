// A server for scenes in which only the devices' clocks change.
import server/scenarios
import ../main { serve }

// A scene's pages and its server share one clock, which `move_clock` changes for them all. This
// server's keeps its own time instead, so that `move_clock` only changes the devices'.
pub fn with_steady_server(scene: fn()) {
  scenarios.run(() => {
    with Clock = SteadyClock { date: Clock.now(), since: Clock.monotonic() } { serve() }
  }, scene)
}

type SteadyClock { date: Moment, since: MonotonicTime }

SteadyClock is Clock {
  forward monotonic, monotonic_micros

  fn now(self) -> Moment { @date + (Clock.monotonic() - @since) }
}
