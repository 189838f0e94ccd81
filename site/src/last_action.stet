// The line that says who last acted in a game, and when.
import widgets/relative_time { RelativeTime }
import ../../src/actions { ShownAction }
import ./server_clock

// The list of rooms has a line for each game, and one comparison does for them all.
action compare_clocks() {
  skip if running

  await server_clock.compare()
}

pub view LastAction(action: ShownAction) {
  task on_appearing { compare_clocks() }

  <p class="last-action muted">
    "Last action: {action.who}, "
    <RelativeTime at={action.at - server_clock.lead} is_past={true}/>
  </p>
}
