// The server's clock, from which this device's may be minutes out.
import locale
import runs { race }
import ../../src/votes

// README.md says that the times may be out for ten seconds, and are then right to within two. That
// rests on these limits.

// A time that's shown is looked at again within this, which is when a sleep or a jump is noticed.
const longest_step = 4s

// A comparison that gets no answer is given up after this, and one that does is followed by a rest.
const patience = 8s
const rest = 2s

// A comparison only settles the doubt if its reply comes within this, and then not for ever.
const prompt_reply = 1s
const settled_for = 1m

// The device's date and its monotonic clock may drift this far apart unnoticed.
const tolerated_drift = 250ms

expect max(longest_step, patience) + prompt_reply <= 10s and prompt_reply + tolerated_drift <= 2s

// What a clock said, and when that was by the monotonic clock, which nobody can set.
data Reading { time: Moment, taken: MonotonicTime }

fn Reading.now(self) -> Moment { @time + (Clock.monotonic() - @taken) }

pub fn read_device() -> Reading { Reading { time: Clock.now(), taken: Clock.monotonic() } }

// The device's clock is the best guess until the server has answered.
var server = read_device()

// The device's clock, at the start of the last comparison that was answered promptly.
var compared: Reading? = none

// The monotonic clock may stop while the device sleeps, which looks like a jump of its date. It
// also drifts a little.
fn is_in_doubt() -> Bool {
  (some(was), device) = (@compared, read_device()) else return true
  (device.time - was.now()).ms().abs() > tolerated_drift.ms()
    or device.taken - was.taken > settled_for
}

// One comparison does for all the times on a screen. A call that gets no answer is tried less and
// less often, so this gives up on it in time for a new one.
action compare() {
  skip if running

  await race(
    () => {
      await ask()
      await sleep(rest)
    },
    () => await sleep(patience),
  )
}

fn ask() {
  device = read_device()

  // The page already says when it can't reach the server.
  time = await Server.votes.time() catch _ { return }
  taken = Clock.monotonic()
  round_trip = taken - device.taken

  // The server read its clock at some point of the round trip, so a guess within that stands.
  @server = Reading { time: max(time, min(@server.now(), time + round_trip)), taken }
  if round_trip <= prompt_reply { @compared = device }
}

// The time since `at` by the server's clock, which is negative until then. It's brought up to date
// at each whole step, which should be no longer than `longest_step`.
pub helper since(at: Moment, step: Duration) {
  var now = @server.now()
  pub live elapsed = @now - at

  task tick {
    run while not Server.session_ended
    restart on at, @server, compare.running

    loop {
      @now = @server.now()
      if is_in_doubt() { compare() }
      await sleep(step - Duration.from_ms(@elapsed.ms().floor_mod(step.ms())))
    }
  }
}

// Such as "4 minutes ago", for something that happened at this time by the server's clock.
pub view TimeAgo(at: Moment) {
  live clock = since(at, longest_step)  // The words only change by the minute.

  <time datetime="{at}" title={locale.date_time(at)}>
    {locale.relative_time(at, at + max(@clock.elapsed, 0s))}
  </time>
}
