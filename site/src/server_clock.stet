// The server's clock, from which this device's may be minutes out.
import locale
import runs { race }
import ../../src/votes

// What a clock said, and when that was by the monotonic clock, which nobody can set.
data Reading { time: Moment, taken: MonotonicTime }

fn Reading.now(self) -> Moment { @time + (Clock.monotonic() - @taken) }

pub fn read_device() -> Reading { Reading { time: Clock.now(), taken: Clock.monotonic() } }

// The device's clock is the best guess until the server has answered.
var server = read_device()

// The device's clock, at the start of the last comparison that was answered promptly.
var compared: Reading? = none

// The monotonic clock may stop while the device sleeps, which looks like a jump of its date. It
// also drifts a little.
fn is_in_doubt() -> Bool {
  (some(was), device) = (@compared, read_device()) else return true
  (device.time - was.now()).ms().abs() > 250 or device.taken - was.taken > 1m
}

// One comparison does for all the times on a screen. A call that gets no answer is tried less and
// less often, so this gives up on it in time for a new one.
action compare() {
  skip if running

  await race(
    () => {
      await ask()
      await sleep(2s)
    },
    () => await sleep(8s),
  )
}

fn ask() {
  device = read_device()

  // The page already says when it can't reach the server.
  time = await Server.votes.time() catch _ { return }
  taken = Clock.monotonic()
  round_trip = taken - device.taken

  // The server read its clock at some point of the round trip, so a guess within that stands.
  @server = Reading { time: max(time, min(@server.now(), time + round_trip)), taken }
  if round_trip <= 1s { @compared = device }
}

// The time since `at` by the server's clock, which is negative until then. It's brought up to date
// at each whole step.
pub helper since(at: Moment, step: Duration) {
  var now = @server.now()
  pub live elapsed = @now - at

  task tick {
    run while not Server.session_ended
    restart on at, @server, compare.running

    loop {
      @now = @server.now()
      if is_in_doubt() { compare() }
      await sleep(step - Duration.from_ms(@elapsed.ms().floor_mod(step.ms())))
    }
  }
}

// Such as "4 minutes ago", for something that happened at this time by the server's clock.
pub view TimeAgo(at: Moment) {
  // The words change by the minute, but a sleep has to be noticed well within ten seconds.
  live clock = since(at, 4s)

  <time datetime="{at}" title={locale.date_time(at)}>
    {locale.relative_time(at, at + max(@clock.elapsed, 0s))}
  </time>
}
