// Drafting a turn, and proposing, looking at and backing plans, through the page.
import test_tabs { css, open_tab }
import server/scenarios { wait }
import ../../share/referee { drifts }
import ../helpers/pages { game_tab, pieces, press }
import ../helpers/party {
  at_patrols_turn, before_a_search, hidden_in_murk, sail_to, slip_into_wisp, voting,
}
import ../main { with_server }

with scenarios, test_tabs

test "a draft stays in its own page, and what's taken back is left out of the plan" {
  with_server(() => {
    party = hidden_in_murk()
    (tab, before) = (game_tab(party, party.bo()), party.game_for(party.cy()))
    press(tab, ["Drift Haar to B1", "Slip into Wisp"])
    expect tab.is_visible("Private draft") and tab.is_disabled("Propose: end turn")
    expect pieces(tab)[0] == "Haar, at B1, could hold the boat"
    expect tab.name_of(css(".boat")) == "The boat, in Wisp"
    expect tab.texts(css(".log li")) == ["10 pm The boat hides in Murk."]

    press(tab, ["Take back", "Drift Haar to C2", "Drift Murk to D2", "Drift Wisp to E2"])
    expect tab.name_of(css(".boat")) == "The boat, in Murk" and party.game_for(party.cy()) == before
    press(tab, ["Slip into Wisp", "Propose: end turn"])
    expect party.huddle_for(party.cy()).plans.map(plan => plan.orders) == [slip_into_wisp]
  })
}

test "a smuggler proposes where to hide, by a button or on the sea" {
  with_server(() => {
    party = voting()
    (bo, cy) = (game_tab(party, party.bo()), game_tab(party, party.cy()))
    press(bo, ["Propose: hide in Murk"])
    expect bo.count(css(".boat")) == 0
    press(cy, ["Propose hiding the boat in Murk"])
    expect bo.name_of(css(".boat")) == "The boat, in Murk" and bo.is_visible("Your turn")
  })
}

test "a search isn't proposed if the turn is decided while it's being confirmed" {
  with_server(() => {
    party = before_a_search()
    tab = game_tab(party, party.ann())
    press(tab, ["Sail to D4", "Propose searching the fog at D3"])
    expect tab.is_visible("If it's played, this ends your turn, and uses one of your 3 searches.")
    party.agree_on([:end_turn])
    party.agree_on(drifts("C2", "D2", "E2"))
    wait(1s)
    expect tab.has_text(css("#notices"), "This page changed before you could answer")
    expect party.backers_for(party.ed()).is_empty() and pieces(tab)[3] == "The cutter, at D5"
  })
}

test "a look at a teammate's plan neither backs it nor disturbs the draft" {
  with_server(() => {
    party = hidden_in_murk()
    [bo, cy, di] = [party.bo(), party.cy(), party.di()].map(it => game_tab(party, it)) else never
    press(cy, ["Drift Haar to B1"])
    press(bo, [
      "Drift Haar to C2", "Drift Murk to D2", "Drift Wisp to E2", "Slip into Wisp",
      "Propose: end turn",
    ])
    expect cy.texts(css(".steps"))
      == ["Haar to C2. Murk to D2. Wisp to E2. Slip into Wisp. End turn."]
    expect cy.is_visible("A majority is 2 of 3")

    press(cy, ["Look at plan 1"])
    expect cy.name_of(css(".boat")) == "The boat, in Wisp" and cy.count(css(".mark")) == 3
    expect pieces(cy)[2] == "Wisp, at E2, could hold the boat" and cy.count(css(".target")) == 0
    expect di.texts(css(".backers")) == ["Backed by Bo"]
    press(cy, ["My draft"])
    expect pieces(cy)[0] == "Haar, at B1, could hold the boat"

    press(di, ["Back plan 1"])
    expect cy.name_of(css(".boat")) == "The boat, in Wisp" and cy.is_visible("The patrol's turn")
    expect cy.count(css(".plans")) == 0 and not cy.is_visible("Private draft")
    party.agree_on([:end_turn])
    wait(1s)
    expect pieces(cy)[0] == "Haar, at C2, could hold the boat" and cy.is_disabled("Take back")
  })
}

test "a reload clears a draft but not its plan, and withdrawing from that returns to the new draft" {
  with_server(() => {
    party = hidden_in_murk()
    tab = game_tab(party, party.bo())
    press(tab, [
      "Drift Haar to C2", "Drift Murk to D2", "Drift Wisp to E2", "Slip into Wisp",
      "Propose: end turn",
    ])
    tab.reload()
    expect pieces(tab)[0] == "Haar, at C1, could hold the boat"
    expect tab.name_of(css(".boat")) == "The boat, in Murk"
    expect tab.texts(css(".backers")) == ["Backed by Bo"]

    press(tab, ["Drift Haar to B1", "Look at plan 1"])
    expect tab.name_of(css(".boat")) == "The boat, in Wisp"
    press(tab, ["Withdraw my vote"])
    expect pieces(tab)[0] == "Haar, at B1, could hold the boat"
    expect tab.name_of(css(".boat")) == "The boat, in Murk"
    expect tab.count(css(".plans, .countdown")) == 0
  })
}

test "plans are listed oldest first, and one that's dropped leaves the sea for good" {
  with_server(() => {
    party = at_patrols_turn()
    tab = game_tab(party, party.ed())
    party.ann().send(party.proposing(sail_to("D5")))
    press(tab, ["Sail to C6", "Propose: end turn"])
    expect tab.texts(css(".steps, .backers"))
      == ["Sail to D5. End turn.", "Backed by Ann", "Sail to C6. End turn.", "Backed by Ed"]

    press(tab, ["Look at plan 1"])
    expect pieces(tab)[3] == "The cutter, at D5"
    party.ann().send(party.withdrawing())
    wait(1s)
    party.ann().send(party.proposing(sail_to("D5")))
    press(tab, ["Withdraw from plan 1"])
    expect pieces(tab)[3] == "The cutter, at C6" and tab.texts(css(".backers")) == ["Backed by Ann"]
  })
}

test "a planned search only shows its bank, wherever the boat is, until it's played" {
  with_server(() => {
    is_in_murk = each(false, true)
    party = before_a_search(is_in_murk: is_in_murk)
    (ann, ed) = (game_tab(party, party.ann()), game_tab(party, party.ed()))
    press(ann, ["Sail to D4", "Propose: search Murk", "Propose"])
    press(ed, ["Look at plan 1"])
    expect ed.name_of(css(".planned-search")) == "Murk would be searched"
    expect ed.is_visible("It would search Murk.") and pieces(ed)[3] == "The cutter, at D4"
    for tab in [ann, ed] {
      expect tab.is_visible("3 searches left") and tab.count(css(".mark")) == 3
      expect tab.count(css(".boat, .wake, .result")) == 0
    }

    press(ed, ["Back this plan"])
    expect ann.is_visible("2 searches left") and ann.is_visible("The patrol wins") == is_in_murk
    if not is_in_murk {
      expect ann.count(css(".mark")) == 3 and ann.is_visible("The smugglers' turn")
    }
  })
}

test "teammates see an offer to give up, until it's withdrawn or a second one ends the game" {
  with_server(() => {
    party = at_patrols_turn()
    [bo, cy, di] = [party.bo(), party.cy(), party.di()].map(it => game_tab(party, it)) else never
    press(bo, ["Give up", "Make the offer"])
    for tab in [cy, di] {
      expect tab.texts(css(".offers")) == ["Bo offered to give up. It takes 2 of 3."]
    }

    expect bo.is_disabled("Give up")

    press(bo, ["Withdraw my offer"])
    expect di.count(css(".offers")) == 0
    press(cy, ["Give up", "Make the offer"])
    expect bo.is_visible("The patrol's turn")
    press(di, ["Give up", "Make the offer"])
    expect bo.is_visible("The smugglers gave up.") and bo.count(css(".offers")) == 0
  })
}

test "a visitor can read how voting works" {
  with_server(() => {
    expect open_tab("/rules").texts(css(".voting b")) == [
      "Draft",
      "Propose",
      "Back",
      "The first plan starts a countdown of 90 seconds.",
      "Giving up is an offer,",
    ]
  })
}
