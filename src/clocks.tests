// Times go by the server's clock, whatever the device's does.
import test_server
import test_tabs { BrowserTab, css }
import server/scenarios { move_clock, wait }
import ./friends { Friends, started }
import ./main { with_server, with_steady_server }
import ./party { voting }
import ./playing { game_tab }

with scenarios, test_tabs

const asking_the_time = "/_calls/votes/time"

fn seconds_shown(tab: BrowserTab) -> Int {
  tab.texts(css(".countdown"))[0].strip_suffix(" s")?.to_int() else panic("that's no countdown")
}

test "a countdown stays right when a fast clock is put right during the vote" {
  with_steady_server(() => {
    party = voting()
    move_clock(10m)
    tab = game_tab(party.group, party.cy)
    party.bo.send(party.proposing([:hide(:murk)]))
    wait(5s)
    move_clock(-10m)
    wait(20s)
    expect 63 <= seconds_shown(tab) <= 67
    wait(45s)
    expect 18 <= seconds_shown(tab) <= 22
    expect tab.texts(css(".last-action")) == ["Last action: Bo, 1 minute ago"]
  })
}

// Cy opens the game, or else "Your rooms", with this fault on the call that asks the time.
fn open_with(group: Friends, fault: test_server.NetworkMode) -> BrowserTab {
  tab = group.cy.open_tab("/rules")
  if fault is not :ok { tab.set_network(fault, only: asking_the_time) }
  tab.visit(if each(true, false) { "/rooms/{group.room_id}/games/1" } else { "/" })
  tab
}

// Ann started the game three minutes and a bit ago.
fn expect_true_lines(group: Friends, tab: BrowserTab) {
  expect tab.texts(css(".last-action")) == ["Last action: Ann, 3 minutes ago"]
  group.play_out([:hide(:murk)])
  wait(70s)
  expect tab.texts(css(".last-action")) == ["Last action: Bo, 1 minute ago"]
}

test "the line stays right when a slow clock is put right" {
  with_steady_server(() => {
    group = started()
    move_clock(-10m)
    tab = open_with(group, :ok)
    wait(5s)
    move_clock(10m)
    wait(195s)
    expect_true_lines(group, tab)
  })
}

test "the line comes right on a fast clock that can't learn the server's time at first" {
  with_steady_server(() => {
    group = started()
    move_clock(10m)
    tab = open_with(group, :lost_request(test_server.every_time))
    wait(5s)
    tab.set_network(:ok)
    wait(195s)
    expect_true_lines(group, tab)
  })
}

// To a page that's asleep, the date jumps on every machine, and no time passes.
test "the line is right after the page has slept while it waited to hear the server's time" {
  with_server(() => {
    group = started()
    tab = open_with(group, :late_reply(1s))
    move_clock(185s)
    wait(15s)
    expect_true_lines(group, tab)
  })
}
