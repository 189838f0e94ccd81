// Games against the computer, which a visitor can play.
import test_tabs { css, open_tab }
import server/scenarios { becomes_true, wait }
import ../helpers/pages { pieces }
import ../main { with_server }

with scenarios, test_tabs

test "a patrol that never moves isn't shown the boat until the game ends" {
  with_server(() => {
    tab = open_tab("/rules")
    tab.click("Practice on patrol")
    loop {
      expect becomes_true(10s, () => tab.count(css(".orders, .result")) == 1)
      if tab.count(css(".result")) == 1 { break }
      expect tab.count(css(".boat, .wake, .line-secret")) == 0
      tab.click("End turn")
    }

    expect tab.count(css(".boat")) == 1
    tab.click("Play again")
    expect tab.is_visible("The smugglers are hiding the boat") and tab.count(css(".boat")) == 0
  })
}

test "the computer answers a smuggler's turn, and a new chart starts a new game" {
  with_server(() => {
    tab = open_tab("/practice/smugglers")
    for target in [
      "Hide in Wisp", "Drift Haar to B2", "Drift Murk to D2", "Drift Wisp to F2", "End turn",
    ] {
      tab.click(target)
    }

    wait(3s)
    expect tab.is_visible("Your turn") and pieces(tab)[3] == "The cutter, at D5"
    tab.type("Chart", "skerries")
    expect tab.is_visible("Hide your boat") and pieces(tab)[0] == "Haar, at A1, could hold the boat"
  })
}
