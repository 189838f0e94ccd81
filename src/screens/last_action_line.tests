// The "Last action" line, on pages that stay open.
import test_tabs { BrowserTab, css }
import server/scenarios { kill, start, wait }
import ../../share/mode { Mode }
import ../../share/play { Order }
import ../../share/referee { drift, drifts }
import ../../share/sea { at }
import ../chat
import ../helpers/accounts { joined }
import ../helpers/friends { Friends, friends }
import ../helpers/pages { expect_line, game_and_rooms_tabs }
import ../helpers/party { hidden_in_murk, slip_into_wisp }
import ../invitations
import ../main { with_server }
import ../orders

with scenarios, test_tabs

fn expect_no_line(pages: [BrowserTab]) {
  for page in pages { expect not page.screen().contains("Last action") }
}

// Bo and Cy smuggle on The Narrows, Ann patrols, and Flo watches.
fn two_against_one(mode: Mode) -> Friends {
  group = friends(names: ["Ann", "Bo", "Cy", "Flo"])
  group.start(smugglers: ["Bo", "Cy"], patrol: ["Ann"], chart: :narrows, mode: mode)
  group
}

// This leaves a moment for the pages to catch up.
fn wait_minutes(count: Int) { wait(1m * count + 2s) }

test "the line follows a game through moves, refusals, a restart and a rematch" {
  set_time_limit(5m)
  with_server(() => {
    var group = two_against_one(:anyone_moves)
    (ann, bo, cy, flo) = (group.ann(), group.bo(), group.cy(), group.flo())
    room_id = copy group.room_id
    pages = game_and_rooms_tabs(group, [ann, bo, cy, flo])
    wait_minutes(2)
    expect_line(pages, "Ann, 2 minutes ago")
    wait(1m)
    group.give(bo, [:hide(:murk)])
    wait_minutes(4)
    expect_line(pages, "Bo, 4 minutes ago")

    wait(1m)
    group.give(cy, [drift(:haar, "C2")])
    wait_minutes(2)
    expect_line(pages, "Cy, 2 minutes ago")
    wait(2m)
    group.give(bo, [:take_back])
    wait_minutes(3)
    expect_line(pages, "Bo, 3 minutes ago")

    wait(1m)
    expect group.give(ann, [:sail(at("D5"))]) fails e and e.message == "It isn't your side's turn."
    expect group.give(cy, [:end_turn]) fails e and e.message.starts_with("Every bank that can")
    cy.send(Server.chat.send(room_id, none, "Anyone there?"))
    ann.send(Server.invitations.change_code(room_id))
    for flos_page in pages[6..] { flos_page.reload() }
    wait(4m)
    expect_line(pages, "Bo, 8 minutes ago")

    wait(1m)
    group.give(cy, drifts("C2", "D2", "E2"))
    wait(1m)
    group.give(ann, [:sail(at("D5"))])
    wait(1m)
    kill()
    wait(7m)
    start([])
    wait_minutes(2)
    expect_line(pages + game_and_rooms_tabs(group, [flo]), "Ann, 10 minutes ago")

    wait(3m)
    ann.send(Server.orders.call_off(room_id, 1))
    wait(2s)
    expect_no_line(pages)
    wait(5m)
    group.rematch()
    wait_minutes(2)
    expect_line(game_and_rooms_tabs(group, [ann, bo, cy, flo]), "Ann, 2 minutes ago")
    for place in 0..pages.size by 2 {
      expect_no_line([pages[place]])
      expect_line([pages[place + 1]], "Ann, 2 minutes ago")
    }
  })
}

test "a side of one acts in public though sides vote, and another room's game doesn't count" {
  with_server(() => {
    group = two_against_one(:sides_vote)
    (ann, bo, cy, flo) = (group.ann(), group.bo(), group.cy(), group.flo())
    for plan in [[Order.hide(:murk)].list(), drifts("C2", "D2", "E2")] {
      for smuggler in [copy bo, copy cy] { smuggler.send(group.proposing(plan)) }
    }

    elsewhere = group.in_another_room(["Di", "Bo"], "Saturday")
    elsewhere.start(smugglers: ["Bo"], patrol: ["Di"])
    (pages, bos_pages) =
      (game_and_rooms_tabs(group, [ann, cy, flo]), game_and_rooms_tabs(group, [bo]))
    group.give(ann, [:sail(at("D5"))])
    wait(2m)
    elsewhere.give(bo, [:hide(:haar)])
    wait_minutes(3)
    expect_line(pages + [bos_pages[0]], "Ann, 5 minutes ago")
    expect bos_pages[1].texts(css(".room-card h2, .last-action"))
      == ["Saturday", "Last action: Bo, 3 minutes ago", "Friday", "Last action: Ann, 5 minutes ago"]
  })
}

test "a side sees its own proposal, while the others see the last plan that was played" {
  with_server(() => {
    party = hidden_in_murk()
    pages = game_and_rooms_tabs(party, [party.cy(), party.ann(), party.flo()])
    wait(5m)
    party.bo().send(party.proposing(slip_into_wisp))
    wait(2s)
    expect_line(pages[..2], "Bo, now")
    expect_line(pages[2..], "the smugglers, 5 minutes ago")
  })
}

test "a practice game has no line" {
  with_server(() => {
    tab = joined("Ann").open_tab("/practice/smugglers")
    tab.click("Hide in Wisp")
    wait(3m)
    expect_no_line([tab])
  })
}
