// Times go by the server's clock, whatever the device's does.
import random
import random { Rng }
import test_server
import test_tabs { BrowserTab, css }
import server/scenarios { move_clock, wait }
import ../helpers/friends { Friends, started }
import ../helpers/pages { expect_line, game_and_rooms_tabs, game_tab }
import ../helpers/party { voting }
import ../helpers/steady_server { with_steady_server }
import ../main { with_server }
import ../orders
import ../votes

with scenarios, test_tabs

const asking_the_time = "/_calls/votes/time"

fn seconds_shown(tab: BrowserTab) -> Int {
  tab.texts(css(".countdown"))[0].strip_suffix(" s")?.to_int() else panic("that's no countdown")
}

test "only the side sees its countdown, which goes by the server's clock" {
  with_steady_server(() => {
    party = voting()
    (cy, ann) = (game_tab(party, party.cy()), game_tab(party, party.ann()))
    move_clock(each(0s, 5m))
    expect cy.count(css(".countdown")) == 0
    party.bo().send(party.proposing([:hide(:murk)]))
    wait(500ms)
    expect cy.texts(css(".countdown, .steps, .backers"))
      == ["90 s", "Hide in Murk.", "Backed by Bo"]
    expect ann.count(css(".countdown, .plans")) == 0

    wait(30s)
    expect cy.texts(css(".countdown")) == ["60 s"]
    cy.click("Look at plan 1")
    expect cy.texts(css(".countdown")) == ["60 s"]
      and cy.name_of(css(".boat")) == "The boat, in Murk"
    wait(60s)
    expect cy.count(css(".countdown, .plans")) == 0 and cy.is_visible("Your turn")
  })
}

test "a countdown stays right when a fast clock is put right during the vote" {
  with_steady_server(() => {
    party = voting()
    move_clock(10m)
    tab = game_tab(party, party.cy())
    party.bo().send(party.proposing([:hide(:murk)]))
    wait(5s)
    move_clock(-10m)
    wait(20s)
    expect 63 <= seconds_shown(tab) <= 67
    wait(45s)
    expect 18 <= seconds_shown(tab) <= 22
    expect tab.texts(css(".last-action")) == ["Last action: Bo, 1 minute ago"]
  })
}

test "the line goes by the server's clock, whichever way the device's is out" {
  with_steady_server(() => {
    group = started()
    move_clock(each(10m, -10m))
    group.play_out([:hide(:murk)])
    pages = game_and_rooms_tabs(group, [group.cy()])
    wait(3m + 2s)
    expect_line(pages, "Bo, 3 minutes ago")
  })
}

// Cy opens the game, or else "Your rooms", with this fault on the call that asks the time.
fn open_with(group: Friends, fault: test_server.NetworkMode) -> BrowserTab {
  tab = group.cy().open_tab("/rules")
  if fault is not :ok { tab.set_network(fault, only: asking_the_time) }
  tab.visit(if each(true, false) { group.game_address() } else { "/" })
  tab
}

// Ann started the game three minutes and a bit ago.
fn expect_true_lines(group: Friends, tab: BrowserTab) {
  expect tab.texts(css(".last-action")) == ["Last action: Ann, 3 minutes ago"]
  group.play_out([:hide(:murk)])
  wait(70s)
  expect tab.texts(css(".last-action")) == ["Last action: Bo, 1 minute ago"]
}

test "the line stays right when a slow clock is put right" {
  with_steady_server(() => {
    group = started()
    move_clock(-10m)
    tab = open_with(group, :ok)
    wait(5s)
    move_clock(10m)
    wait(195s)
    expect_true_lines(group, tab)
  })
}

test "the line comes right on a fast clock that can't learn the server's time at first" {
  with_steady_server(() => {
    group = started()
    move_clock(10m)
    tab = open_with(group, :lost_request(test_server.every_time))
    wait(5s)
    tab.set_network(:ok)
    wait(195s)
    expect_true_lines(group, tab)
  })
}

// To a page that's asleep, the date jumps on every machine, and no time passes.
test "the line is right after the page has slept while it waited to hear the server's time" {
  with_server(() => {
    group = started()
    tab = open_with(group, :late_reply(1s))
    move_clock(185s)
    wait(15s)
    expect_true_lines(group, tab)
  })
}

test "a room's past games are timed by the server's clock too" {
  with_steady_server(() => {
    group = started()
    group.ann().send(Server.orders.call_off(group.room_id, 1))
    wait(130s)
    move_clock(each(10m, -10m))
    tab = group.cy().open_tab("/rooms/{group.room_id}")
    expect tab.texts(css(".past-games time")) == ["2 minutes ago"]
    move_clock(1h)
    wait(10s)
    expect tab.texts(css(".past-games time")) == ["2 minutes ago"]
  })
}

test "a change to the device's clock does no harm while the server can't be reached" {
  with_steady_server(() => {
    group = started()
    tab = game_tab(group, group.cy())
    tab.set_network(:offline)
    move_clock(each(10m, -10m))
    wait(70s)
    expect tab.texts(css(".last-action")) == ["Last action: Ann, 1 minute ago"]
  })
}

type Upset = clock_jumps | reload | hidden | outage | slow_reply | silence

// The date jumps in the middle of each upset.
fn go_through(upset: Upset, jump: Duration, tabs: [BrowserTab], edit rng: Rng) {
  length = 1s * (1 + rng.below(30))
  for tab in tabs {
    match upset {
      :clock_jumps => {}
      :reload => tab.reload()
      :hidden => tab.hide()
      :outage => tab.set_network(:offline, optional: true)
      :slow_reply => tab.set_network(:late_reply(length), only: asking_the_time, optional: true)
      :silence =>
        tab.set_network(:lost_reply(test_server.every_time), only: asking_the_time, optional: true)
    }
  }

  move_clock(jump)
  if upset is :clock_jumps | :reload { return }
  wait(length)
  for tab in tabs {
    if upset is :hidden { tab.show() } else { tab.set_network(:ok) }
  }
}

// How the time since `at` may be told, give or take two seconds.
fn ways_to_tell(at: Moment, now: Moment) -> List<Text> {
  [-2s, 2s].map(error => {
    minutes = (now + error - at).ms() / 60_000
    if minutes == 0 { "now" } else { "{minutes.with_noun("minute", "minutes")} ago" }
  })
}

// Cy's game has a countdown. Ann's game and her list of rooms have the start as their last action,
// since she isn't told of the smugglers' votes.
fn expect_true_times(seed: Int, next_jump: fn(edit Rng) -> Duration) {
  var rng = random.new(seed)
  party = voting()
  began = party.ann().send(Server.votes.time())
  tabs = [
    game_tab(party, party.cy()),
    game_tab(party, party.ann()),
    party.ann().open_tab("/", browser: "phone"),
  ]

  for _ in 0..5 {
    party.bo().send(party.withdrawing())
    party.bo().send(party.proposing([:hide(:murk)]))
    deadline = party.huddle_for(party.bo()).deadline else never
    wait(1s)
    go_through(rng.choice(Upset.all) else never, next_jump(edit rng), tabs, edit rng)
    wait(10s)

    now = party.ann().send(Server.votes.time())
    expect (seconds_shown(tabs[0]) * 1000 - (deadline - now).ms()).abs() <= 2000
    for tab in tabs[1..] {
      expect ways_to_tell(began, now).has(tab.texts(css("time"))[0])
    }
  }
}

// Each run takes a few seconds.
type Seed = u8 where it < 16

test "ten seconds after any change to the device's clock, every time that's shown is right" (
  seed: Seed,
) {
  set_time_limit(2m)
  with_steady_server(() => expect_true_times(seed, (edit rng) => 1s * (rng.below(7200) - 3600)))
}

test "so it is after any sleep" (seed: Seed) {
  set_time_limit(2m)
  with_server(() => expect_true_times(seed, (edit rng) => 1s * rng.below(40)))
}
