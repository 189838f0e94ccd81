// The list of who's playing keeps its words whole, and its names in line.
import test_tabs { BrowserTab, css }
import server/scenarios { becomes_true }
import ../helpers/devices { Device, game_on }
import ../helpers/friends { Friends, friends, started }
import ../main { with_server }
import ../orders

with scenarios, test_tabs

// Ann patrols against these smugglers.
fn started_against(smugglers: List<Text>) -> Friends {
  group = friends(names: [Text("Ann")] + smugglers)
  group.start(smugglers: smugglers, patrol: ["Ann"])
  group
}

// "Patrol" is short enough to be the measure of one line.
fn line_height(tab: BrowserTab) -> F64 {
  tab.bounding_box(css(".crew strong", text: "Patrol")).height
}

fn expect_tidy_crews(tab: BrowserTab) {
  expect tab.bounding_box(css(".crew strong", text: "Smugglers")).height == line_height(tab)
  expect tab.bounding_box(css(".crew.side-smugglers bdi:first-child")).x
    == tab.bounding_box(css(".crew bdi", text: "Ann")).x
  expect not tab.overflows_horizontally(css("html, .crew strong, .crew .badge"))
}

// A badge is padded, so its measure of one line is its own height where there's room to spare.
fn expect_whole_badge(tab: BrowserTab) {
  badge = css(".crew .badge", text: "Your side")
  height = tab.bounding_box(badge).height
  tab.resize(1280, 800)
  expect tab.bounding_box(badge).height == height
}

test "each side's name is on one line for everyone, during a game and after it" {
  set_time_limit(2m)
  device = each(Device.small_phone, :phone, :tablet, :narrow_window, :wide_window)
  with_server(() => {
    group = started()
    tabs = ["Ann", "Bo", "Cy"].map(name => game_on(device, group, name))
    for tab in tabs { expect_tidy_crews(tab) }

    group.ann().send(Server.orders.call_off(group.room_id, 1))
    for tab in tabs {
      expect becomes_true(2s, () => tab.is_visible("See the standings"))
      expect_tidy_crews(tab)
    }
  })
}

test "eleven smugglers' names take several lines on a small phone, and none is split" {
  set_time_limit(2m)
  names: List<Text> = [
    "Bo", "Cy", "Di", "Ed", "Flo", "Gus", "Hal", "Alexander", "Konstantina", "Bartholomew",
    "Christopher",
  ]
  with_server(() => {
    tab = game_on(:small_phone, started_against(names), "Bo")
    expect_tidy_crews(tab)
    expect tab.texts(css(".crew.side-smugglers bdi")) == names
    boxes = tab.bounding_boxes(css(".crew.side-smugglers bdi"))
    expect boxes.all(box => box.height <= line_height(tab))
    expect boxes[10].y >= boxes[0].y + 2.0 * line_height(tab)
    expect_whole_badge(tab)
  })
}

test "the widest name shows in full on a small phone, on as many lines as it needs" {
  set_time_limit(2m)
  name = "W".repeat(20)
  with_server(() => {
    tab = game_on(:small_phone, started_against([name]), name)
    expect_tidy_crews(tab)
    box = tab.bounding_box(css(".crew bdi", text: name))
    expect box.height > line_height(tab) and box.x + box.width <= 360.0
    expect not tab.overflows_horizontally(css(".crew span"))
    expect_whole_badge(tab)
  })
}
