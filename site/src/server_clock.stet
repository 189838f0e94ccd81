// The server's clock, from which this device's may be minutes out.
import ../../src/votes

// How far the server's clock is ahead.
pub var lead = 0s

pub fn compare() {
  // The page already says when it can't reach the server, and the last comparison will do.
  server_time = await Server.votes.time() catch _ { return }
  @lead = server_time - Clock.now()
}
