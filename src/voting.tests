// Sides that vote, through the page.
import test_tabs { BrowserTab, css }
import server/scenarios { wait }
import ../share/referee { drifts }
import ./main { with_server }
import ./party { at_patrols_turn, hidden_in_murk, sail_to, slip_into_wisp, voting }
import ./playing { game_tab, pieces }

with scenarios, test_tabs

// The page ignores a click on what a teammate's vote has only just moved.
pub fn press(tab: BrowserTab, targets: [Str]) {
  wait(2s)
  for target in targets { tab.click(target) }
  wait(1s)
}

test "a draft stays in its own page, and what's taken back is left out of the plan" {
  with_server(() => {
    party = hidden_in_murk()
    (tab, before) = (game_tab(party.group, party.bo), party.game_for(party.cy))
    press(tab, ["Drift Haar to B1", "Slip into Wisp"])
    expect tab.is_visible("Private draft") and tab.is_disabled("Propose this turn")
    expect pieces(tab)[0] == "Haar, at B1, could hold the boat"
    expect tab.name_of(css(".boat")) == "The boat, in Wisp"
    expect tab.texts(css(".log li")) == ["10 pm The boat hides in Murk."]

    press(tab, ["Take back", "Drift Haar to C2", "Drift Murk to D2", "Drift Wisp to E2"])
    expect tab.name_of(css(".boat")) == "The boat, in Murk" and party.game_for(party.cy) == before
    press(tab, ["Slip into Wisp", "Propose this turn"])
    expect party.huddle_for(party.cy).plans.map(plan => plan.orders) == [slip_into_wisp]
  })
}

test "a smuggler proposes where to hide, by a button or on the sea" {
  with_server(() => {
    party = voting()
    (bo, cy) = (game_tab(party.group, party.bo), game_tab(party.group, party.cy))
    press(bo, ["Propose hiding in Murk"])
    expect bo.count(css(".boat")) == 0
    press(cy, ["Propose hiding the boat in Murk"])
    expect bo.name_of(css(".boat")) == "The boat, in Murk" and bo.is_visible("Your turn")
  })
}

test "a search isn't proposed if the turn is decided while it's being confirmed" {
  with_server(() => {
    party = at_patrols_turn()
    for plan in [sail_to("D5"), drifts("C3", "D3", "E3")] { party.agree_on(plan) }
    tab = game_tab(party.group, party.ann)
    press(tab, ["Sail to D4", "Propose searching the fog at D3"])
    expect tab.is_visible("If it's played, this ends your turn, and uses one of your 3 searches.")
    party.agree_on([:end_turn])
    party.agree_on(drifts("C2", "D2", "E2"))
    wait(1s)
    expect tab.has_text(css("#notices"), "This page changed before you could answer")
    expect party.backers_for(party.ed).is_empty() and pieces(tab)[3] == "The cutter, at D5"
  })
}
