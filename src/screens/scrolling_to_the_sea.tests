// A look at a plan shows the whole sea, wherever the page had been scrolled to.
import test_tabs { BrowserTab, css }
import server/scenarios { wait }
import ../helpers/devices { game_on, is_playable }
import ../helpers/party { voting }
import ../main { with_server }

with scenarios, test_tabs

// Cy's phone, when three others have each proposed a hiding place. The third is Wisp.
fn with_three_plans() -> BrowserTab {
  var party = voting(chart: :open_water)
  party.start_again_with("Ed", :smugglers)
  party.bo().send(party.proposing([:hide(:murk)]))
  party.di().send(party.proposing([:hide(:haar)]))
  party.ed().send(party.proposing([:hide(:wisp)]))
  game_on(:phone, party, "Cy")
}

fn scroll_down(tab: BrowserTab, pixels: F64) {
  tab.scroll_by(css(".shell > header"), 0.0, pixels)
  wait(500ms)
}

fn expect_clear_sea(tab: BrowserTab) {
  (header, sea) = (tab.bounding_box(css(".shell > header")), tab.bounding_box(css(".sea")))
  expect sea.y >= max(header.y + header.height, 0.0)
}

test "a look at a plan leaves the sea's top row clear of the header" {
  set_time_limit(2m)
  with_server(() => {
    tab = with_three_plans()
    scroll_down(tab, 300.0)
    tab.tap("Look at plan 3")
    wait(1s)
    expect_clear_sea(tab)
    expect tab.name_of(css(".boat")) == "The boat, in Wisp"
    expect tab.is_visible("My draft") and tab.is_visible("Back this plan")
    expect tab.count(css(".countdown")) == 1 and is_playable(tab)

    tab.tap("My draft")
    wait(1s)
    expect_clear_sea(tab)
    expect is_playable(tab)

    tab.resize(1280, 800)
    scroll_down(tab, 300.0)
    tab.click("Look at plan 3")
    wait(1s)
    expect_clear_sea(tab)
  })
}

test "however a window was scrolled, a look at a plan or back at the draft shows the whole sea" {
  set_time_limit(2m)
  (width, height) = each((390, 800), (360, 560), (768, 1024), (1280, 800), (1280, 600))
  with_server(() => {
    tab = with_three_plans()
    tab.resize(width, height)
    for pixels in [0.0, 30.0, 90.0, 300.0, 2000.0] {
      // A second press on the same plan goes back to the draft.
      for target in [
        "Look at plan 1", "Look at plan 3", "My draft", "Look at plan 2", "Look at plan 2",
      ] {
        tab.focus(target)
        scroll_down(tab, -2000.0)
        scroll_down(tab, pixels)
        tab.press("enter")
        expect_clear_sea(tab)
        sea = tab.bounding_box(css(".sea"))
        expect sea.y + sea.height <= F64(height)
      }
    }
  })
}

test "a sea that's taller than the window is shown from its top row" {
  with_server(() => {
    tab = with_three_plans()
    tab.resize(844, 390)
    scroll_down(tab, 300.0)
    tab.tap("Look at plan 3")
    expect_clear_sea(tab)
    expect tab.bounding_box(css(".boat")).y < 150.0
  })
}
