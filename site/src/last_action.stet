// The line that says who last acted in a game, and when.
import widgets/relative_time { RelativeTime }
import ../../src/actions { ShownAction }

pub view LastAction(action: ShownAction) {
  <p class="last-action muted">
    "Last action: {action.who}, "
    <RelativeTime at={action.at} is_past={true}/>
  </p>
}
