// A turn can be played on a phone without scrolling.
import test_tabs { BrowserTab, css }
import server/scenarios
import ../share/play { Order }
import ../share/referee { drifts }
import ./friends { started }
import ./main { with_server }
import ./playing { game_tab }

with scenarios, test_tabs

fn is_on_screen(tab: BrowserTab, target: Str) -> Bool {
  box = tab.bounding_box(target)
  box.x >= 0.0 and box.y >= 0.0 and box.x + box.width <= 390.0 and box.y + box.height <= 800.0
}

test "the sea and the turn's buttons are on the screen when two slips are on offer" {
  with_server(() => {
    group = started(chart: :narrows)
    group.play_out([Order.hide(:murk)] + drifts("C2", "D2", "E2")[..3])
    tab = game_tab(group, group.bo)
    tab.resize(390, 800)
    for target in [css(".sea"), "Slip into Haar", "Slip into Wisp", "Take back", "End turn"] {
      expect is_on_screen(tab, target)
    }
  })
}
