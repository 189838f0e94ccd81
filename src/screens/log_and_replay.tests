// The log and the replay, read back through the page.
import test_tabs { css, open_tab }
import server/scenarios { kill, start, wait }
import ../../share/play { Order }
import ../../share/referee { approach, drift, drifts }
import ../../share/sea { at }
import ../helpers/friends { started }
import ../helpers/pages { game_tab, pieces }
import ../helpers/party { voting }
import ../main { with_server }
import ../orders

with scenarios, test_tabs

// Murk is searched. Haar then drifts beside it, and the boat slips across.
const slip_after_a_search: List<Order> = [Order.hide(:haar)] + approach + [
  :search(:murk), drift(:haar, "C3"), :slip(:murk), drift(:murk, "E3"), drift(:wisp, "F2"),
  :end_turn,
]

test "the log explains the marks to everyone, and tells of the boat only to the smugglers" {
  with_server(() => {
    group = started()
    group.play_out(slip_after_a_search + [:end_turn])
    expect game_tab(group, group.ann()).texts(css(".log li")) == [
      "12 am The cutter waits.",
      "12 am Haar to C3. Murk could hold the boat again. Murk to E3. Wisp to F2.",
      "11 pm Cutter to D4. A search of Murk finds nothing.",
      "11 pm Haar to B3. Murk to D3. Wisp to F3.",
      "10 pm Cutter to D5.",
      "10 pm Haar to B2. Murk to D2. Wisp to F2.",
    ]

    expect game_tab(group, group.ann()).count(css(".wake")) == 0
    smuggler = game_tab(group, group.bo())
    expect smuggler.texts(css(".line-secret"))
      == ["The boat slips from Haar into Murk.", "The boat hides in Haar."]
    expect smuggler.attribute(css(".wake polyline"), "points") == "1,0 1,1 1,2 2,2 3,2 4,2"
  })
}

test "a boat that crosses a bank between two moves is shown going through it" {
  with_server(() => {
    // Haar at D2 touches Murk at D1, which touches Wisp at E1. Haar and Wisp only share a corner.
    group = started(chart: :narrows)
    group.play_out([Order.hide(:haar)] + drifts("C2", "D2", "E2") + [:end_turn])
    group.play_out([drift(:murk, "D1"), drift(:wisp, "E1"), drift(:haar, "D2")])
    group.play_out([:slip(:murk), :slip(:wisp)])
    tab = game_tab(group, group.bo())
    expect tab.texts(css(".line-secret"))[0] == "The boat slips from Haar through Murk into Wisp."
    expect tab.attribute(css(".wake polyline"), "points") == "2,0 2,1 3,1 3,0 4,0"
  })
}

const slip_at_once = "10 pm The boat hides in Murk. The boat slips from Murk into Wisp. Haar to C2."

test "a slip before the first drift is told after the hiding place, and to everyone at the end" {
  with_server(() => {
    group = started(chart: :narrows)
    group.play_out([:hide(:murk), :slip(:wisp), drift(:haar, "C2")])
    if each(false, true) {
      kill()
      start([])
    }

    (bo, ann, cy) =
      (game_tab(group, group.bo()), game_tab(group, group.ann()), game_tab(group, group.cy()))
    expect bo.texts(css(".log li")) == [slip_at_once]
    for tab in [ann, cy] { expect tab.texts(css(".log li")) == ["10 pm Haar to C2."] }

    group.bo().send(Server.orders.give_up(group.room_id, 1))
    wait(2s)
    for tab in [bo, ann, cy] {
      expect tab.texts(css(".log li")) == [slip_at_once]
      expect tab.attribute(css(".wake polyline"), "points") == "3,0 4,0"
      tab.click("Previous move")
      expect tab.texts(css(".caption"))
        == ["The boat hides in Murk. The boat slips from Murk into Wisp."]
    }
  })
}

test "so it is if a voted plan begins with that slip, which a look at the plan draws too" {
  with_server(() => {
    party = voting()
    party.agree_on([:hide(:murk)])
    plan = [Order.slip(:wisp)] + drifts("C2", "D2", "E2")
    party.bo().send(party.proposing(plan))
    tab = game_tab(party, party.cy())
    tab.click("Look at plan 1")
    expect tab.attribute(css(".wake polyline"), "points") == "3,0 4,0 4,1"
    party.di().send(party.backing(plan))
    wait(2s)
    expect tab.texts(css(".log li")) == ["{slip_at_once} Murk to D2. Wisp to E2."]
  })
}

test "so it is if a countdown plays that plan, of which a watcher is sent nothing until the end" {
  with_server(() => {
    party = voting()
    party.agree_on([:hide(:murk)])
    tab = game_tab(party, party.flo())
    party.bo().send(party.proposing([Order.slip(:haar)] + drifts("C2", "D2", "E2")))
    wait(92s)
    expect tab.is_visible("The patrol's turn") and tab.count(css(".boat, .wake")) == 0
    expect tab.texts(css(".last-action")) == ["Last action: the smugglers, now"]
    secret_fields = [`"track":[`, `"early_slip_from":"`]
    expect not secret_fields.any(field => tab.received_text().contains(field))

    party.ann().send(Server.orders.call_off(party.room_id, 1))
    wait(2s)
    expect secret_fields.all(field => tab.received_text().contains(field))
    expect tab.texts(css(".log li")) == [
      "10 pm The boat hides in Murk. The boat slips from Murk into Haar. Haar to C2. Murk to D2. Wisp to E2.",
    ]
    expect tab.name_of(css(".boat")) == "The boat, in Haar"
  })
}

test "so it is in a practice game" {
  with_server(() => {
    tab = open_tab("/practice/smugglers?chart=narrows")
    for target in ["Hide in Murk", "Slip into Wisp", "Drift Haar to C2"] { tab.click(target) }
    expect tab.texts(css(".log li")) == [slip_at_once]
  })
}

test "slips before the first drift outlast its take-back, and are told by where they ended" {
  (orders, boat, told): (List<Order>, Str, List<Text>) = each(
    (
      [:hide(:haar), :slip(:murk), :slip(:wisp), drift(:haar, "C2"), :take_back],
      "Wisp",
      ["The boat hides in Haar.", "The boat slips from Haar through Murk into Wisp."],
    ),
    ([:hide(:murk), :slip(:wisp), :slip(:murk)], "Murk", ["The boat hides in Murk."]),
  )

  with_server(() => {
    group = started(chart: :narrows)
    group.play_out(orders)
    tab = game_tab(group, group.bo())
    expect tab.name_of(css(".boat")) == "The boat, in {boat}"
      and tab.texts(css(".lines > *")) == told
  })
}

test "the log says why a search hasn't cleared a bank that touches a marked one" {
  with_server(() => {
    group = started(chart: :narrows)
    group.play_out([Order.hide(:wisp)] + drifts("C2", "D2", "E2") + [:sail(at("D5")), :end_turn])
    group.play_out(drifts("C3", "D3", "E3") + [:sail(at("D4")), :search(:murk)])
    tab = game_tab(group, group.ann())
    expect tab.count(css(".mark")) == 3
    expect tab.texts(css(".line-clue")) == [
      "A search of Murk finds nothing.",
      "But it touches suspect fog, so the boat could slip straight in.",
    ]
  })
}

test "a replay shows the patrol where the boat was at each move, with the marks of that time" {
  with_server(() => {
    group = started()
    group.play_out(slip_after_a_search + [:sail(at("E4")), :search(:murk)])
    tab = game_tab(group, group.ann())
    tab.type("Moves shown", "12")
    expect tab.name_of(css(".boat")) == "The boat, in Haar"
    expect pieces(tab)[1] == "Murk, at D3, can't hold the boat"
    expect tab.texts(css(".caption")) == ["A search of Murk finds nothing."]

    tab.click("Next move")
    expect tab.name_of(css(".boat")) == "The boat, in Murk"
    expect pieces(tab)[1] == "Murk, at D3, could hold the boat"

    tab.type("Moves shown", "17")
    tab.click("Replay")
    expect pieces(tab)[3] == "The cutter, at D6" and tab.is_visible("3 searches left")
    wait(30s)
    expect pieces(tab)[3] == "The cutter, at E4" and tab.is_visible("Replay")
  })
}

test "a visitor can read the rules, and watch the sample game to its end" {
  with_server(() => {
    tab = open_tab("/")
    tab.click("How to play")
    expect tab.texts(css(".caption")) == ["The boat hides in Haar."]
    tab.click("Replay")
    wait(1m)
    expect tab.texts(css(".caption")) == ["The boat came ashore."]
    expect pieces(tab)[2] == "Wisp, at F7, could hold the boat"
  })
}
