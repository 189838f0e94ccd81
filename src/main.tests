// Scenes run the real main on a simulated network, disk and clock.
import server/scenarios

import ./account { joined }  // so that stet eval has it

// Starts the server, with no settings and no data, and runs a scene.
pub fn with_server(scene: fn()) { scenarios.run(main, scene) }

// A scene's pages and its server share one clock, which `move_clock` changes for them all. This
// server's keeps its own time instead, so that `move_clock` only changes the devices'.
pub fn with_steady_server(scene: fn()) {
  scenarios.run(() => {
    with Clock = SteadyClock { date: Clock.now(), since: Clock.monotonic() } { main() }
  }, scene)
}

type SteadyClock { date: Moment, since: MonotonicTime }

SteadyClock is Clock {
  forward monotonic, monotonic_micros

  fn now(self) -> Moment { @date + (Clock.monotonic() - @since) }
}
