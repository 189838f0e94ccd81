// A turn can be played on a phone without scrolling, and no screen scrolls sideways.
import random
import test_tabs { BrowserTab, css }
import server/scenarios { wait }
import ../../share/board { Side }
import ../../share/plans
import ../../share/play { Order, Play }
import ../../share/referee { Truth, allowed_orders, drifts }
import ../../share/sea { Chart, at }
import ../chat
import ../games
import ../helpers/accounts { joined }
import ../helpers/devices { Device, game_on, is_on_screen, is_playable, open_on }
import ../helpers/friends { started }
import ../helpers/party { voting }
import ../invitations
import ../main { with_server }
import ../orders
import ../rooms
import ../setup

with scenarios, test_tabs

test "the sea and the turn's buttons are on the screen when two slips are on offer" {
  device = each(Device.narrow_window, :phone)
  with_server(() => {
    group = started(chart: :narrows)
    group.play_out([Order.hide(:murk)] + drifts("C2", "D2", "E2")[..3])
    tab = game_on(device, group, "Bo")
    for target in [css(".sea"), "Slip into Haar", "Slip into Wisp", "Take back", "End turn"] {
      expect is_on_screen(tab, target)
    }
  })
}

// Gives the orders, and looks at the host's phone after each one. The host's heading is the
// fullest.
fn play_on_phone(chart: Chart, side: Side, orders: [Order]) -> BrowserTab {
  var group = started(chart: chart)
  if side is :smugglers {
    group.ann().send(Server.orders.call_off(group.room_id, group.number))
    group.rematch()
  }

  tab = game_on(:phone, group, "Ann")
  expect is_playable(tab)
  for order in orders {
    group.play_out([order])
    wait(1s)
    expect is_playable(tab)
  }

  tab
}

fn to_a_landing() -> List<Order> {
  var orders = [Order.hide(:murk)] + drifts("C2", "D2", "E2") + [:sail(at("E6")), :end_turn]
  orders += drifts("C3", "D3", "E3") + [:sail(at("F6")), :end_turn]
  for row in 4..=7 { orders += drifts("C{row}", "D{row}", "E{row}") + [:end_turn] }

  orders
}

test "the smugglers' turns fit on a phone, up to a landing and two slips at once" {
  set_time_limit(2m)
  with_server(() => {
    expect play_on_phone(:narrows, :smugglers, to_a_landing()).texts(css(".turn button"))
      == ["Land the boat", "Slip into Haar", "Slip into Wisp", "Take back", "End turn"]
  })
}

test "a finished game's replay doesn't make a small phone scroll sideways" {
  with_server(() => {
    group = started(chart: :narrows)
    group.play_out(to_a_landing() + [:land])
    tab = game_on(:small_phone, group, "Ann")
    expect tab.is_visible("Next move") and not tab.overflows_horizontally(css("html, .result"))
  })
}

fn to_three_searches() -> List<Order> {
  var orders = [Order.hide(:murk)] + drifts("B2", "D2", "F2") + [:sail(at("E6")), :end_turn]
  orders += drifts("B3", "D3", "F3") + [:sail(at("E7")), :end_turn]
  for row in 4..=7 {
    orders += drifts("C{row - 1}", "D{row}", "F{row}") + [:end_turn]
  }

  orders += drifts("D6", "C7", "G7") + [:end_turn]
  orders += drifts("E6", "D7", "F7")

  orders
}

test "the patrol's turns fit on a phone, up to three searches and a warning at once" {
  set_time_limit(2m)
  with_server(() => {
    tab = play_on_phone(:open_water, :patrol, to_three_searches())
    expect tab.has_text(css(".turn"), "The boat could land next from Murk and Wisp!")
    expect tab.texts(css(".turn button"))
      == ["Search Haar", "Search Murk", "Search Wisp", "Take back", "End turn"]
  })
}

// Opening a browser costs more than playing in one, so this draws a few whole games.
type Seed = u8 where it < 3

test "any turn fits on a phone" (chart: Chart, side: Side, seed: Seed) {
  set_time_limit(2m)
  var truth = Truth { play: Play { chart } }, orders = List<Order>(), rng = random.new(seed)
  loop {
    order = rng.choice(allowed_orders(truth)) else panic("someone can always move")
    truth = referee.decide(truth, truth.play.board().turn, order)
    if truth.play.is_over() { break }
    orders.push(order)
  }

  with_server(() => { _ = play_on_phone(chart, side, orders) })
}

test "a practice game's turn fits on a phone" {
  with_server(() => {
    tab = open_on(:phone, "/practice/smugglers?chart=narrows")
    tab.click("Hide in Murk")
    expect tab.is_visible("Slip into Wisp") and is_playable(tab)
  })
}

test "a voting side's fullest turns fit on a phone with the countdown, and so does a look at a plan" {
  set_time_limit(2m)
  (chart, side, earlier, plan, button): (Chart, Side, List<Order>, List<Order>, Str) = each(
    (:narrows, :smugglers, [], [:hide(:murk)], "Propose: hide in Wisp"),
    (:narrows, :smugglers, to_a_landing(), [:land], "Propose: land"),
    (:open_water, :patrol, to_three_searches(), [:search(:haar)], "Propose: search Wisp"),
  )

  with_server(() => {
    var party = voting(chart: chart), turn = List<Order>()
    party.start_again_with("Ann", side)
    party.start_again_with("Flo", :patrol)
    party.start_again_with("Cy", none)
    for order in earlier {
      turn.push(order)
      if plans.finishes(order) { party.agree_on(replace(edit turn, [])) }
    }

    (if side is :patrol { party.ed() } else { party.bo() }).send(party.proposing(plan))
    tab = game_on(:phone, party, "Ann")
    expect tab.is_visible(button) and tab.count(css(".countdown")) == 1 and is_playable(tab)
    expect tab.count(css(".last-action")) == 1
    tab.click("Look at plan 1")
    wait(1s)
    expect tab.is_visible("Back this plan") and is_playable(tab)
  })
}

test "the longest names fit on every screen of a phone" {
  set_time_limit(2m)
  with_server(() => {
    (host, guest) = (joined("W".repeat(20)), joined("M".repeat(20)))
    id = host.send(Server.rooms.open("W".repeat(40)))
    code = host.send(Server.rooms.show(id)).code
    _ = guest.send(Server.invitations.accept(code))
    guest.send(Server.chat.send(id, none, "W".repeat(300)))
    host.send(Server.setup.shuffle_sides(id))
    host.send(Server.orders.give_up(id, host.send(Server.games.start(id))))
    _ = host.send(Server.games.start(id))

    tab = host.open_tab("/")
    tab.resize(360, 740)
    room = "/rooms/{id}"
    for address in ["/", "/account", "/join/{code}", "{room}/games/1", "{room}/games/2", room] {
      tab.visit(address)
      expect not tab.overflows_horizontally(css("html"))
    }

    // A dialog has a scroll bar of its own.
    tab.click("Leave room")
    expect not tab.overflows_horizontally(css("dialog"))
  })
}

test "an invitation to a room with a long name fits on a phone" {
  with_server(() => {
    host = joined("Ann")
    id = host.send(Server.rooms.open("Donaudampfschifffahrtsgesellschaft"))
    tab = joined("Bo").open_tab("/join/{host.send(Server.rooms.show(id)).code}")
    tab.resize(360, 740)
    expect not tab.overflows_horizontally(css("html"))
  })
}
