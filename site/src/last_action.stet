// The line that says who last acted in a game, and when.
import ../../src/actions { ShownAction }
import ./server_clock { TimeAgo }

pub view LastAction(action: ShownAction) {
  <p class="last-action muted">
    "Last action: " <bdi>{action.who}</bdi> ", " <TimeAgo at={action.at}/>
  </p>
}
