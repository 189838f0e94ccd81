// Nothing of a side's voting gets out, and it tells the patrol nothing about the boat.
import test_tabs { BrowserTab }
import server/scenarios { anonymous, move_clock, wait }
import server/two_worlds
import ../share/play { Order }
import ../share/referee { drifts }
import ../share/sea { at }
import ./helpers/pages { game_and_rooms_tabs }
import ./helpers/party { at_patrols_turn, hidden_in_murk, sail_to, second_drifts, slip_into_wisp }
import ./main { with_server }
import ./orders

with scenarios

// This ends the game, and so reveals the boat.
const calling_off: [Str] = ["POST /_calls/orders/call_off"]

test "nobody outside a side can tell that it has a plan, or an offer to give up" {
  set_time_limit(5m)
  is_offer = each(false, true)
  two_worlds.run(with_server, worlds => {
    party = at_patrols_turn()
    (owner, other_side, call) = if is_offer {
      (party.bo(), party.ann(), Server.orders.give_up(party.room_id, 1))
    } else {
      (party.ed(), party.bo(), party.proposing(sail_to("D5")))
    }

    _ = worlds.secretly(
      owner: owner,
      outsiders: [other_side, party.flo(), anonymous()],
      () => owner.post_call(call),
    )
    for outsider in [copy other_side, party.flo()] {
      _ = outsider.post_call(party.backing(sail_to("D5")))
      _ = outsider.post_call(party.withdrawing())
    }

    // The outsiders take minutes to try every call, in which the countdown would play the plan.
    move_clock(-1h)
  })
}

test "a plan that's played looks the same from outside, with a slip or without" {
  set_time_limit(5m)
  two_worlds.run(with_server, except: calling_off, scene: worlds => {
    party = hidden_in_murk()
    _ = worlds.secretly_either(
      owner: party.bo(),
      outsiders: [party.ann(), party.flo(), anonymous()],
      () => party.bo().post_call(party.proposing(slip_into_wisp)),
      () => party.bo().post_call(party.proposing(drifts("C2", "D2", "E2"))),
    )
    wait(91s)
    expect party.game_for(party.ann()).play.turn() == :patrol
  })
}

test "nobody outside a side can tell whose vote carried its plan" {
  set_time_limit(5m)
  two_worlds.run(with_server, worlds => {
    party = hidden_in_murk()
    party.bo().send(party.proposing(slip_into_wisp))
    _ = worlds.secretly_either(
      owner: party.bo(),
      outsiders: [party.ann(), party.flo(), anonymous()],
      () => party.cy().post_call(party.backing(slip_into_wisp)),
      () => party.di().post_call(party.backing(slip_into_wisp)),
    )
    expect party.game_for(party.flo()).last_action?.who == "the smugglers"
    for outsider in [party.ann(), party.flo()] { _ = outsider.post_call(party.withdrawing()) }
  })
}

test "proposing a search tells the patrol nothing of whether it would find the boat" {
  set_time_limit(5m)
  two_worlds.run(with_server, except: calling_off, scene: worlds => {
    party = at_patrols_turn()
    party.agree_on(sail_to("D5"))
    _ = worlds.secretly_either(
      owner: party.bo(),
      outsiders: [party.ann(), party.ed(), anonymous()],
      () => party.bo().post_call(party.proposing(second_drifts(true))),
      () => party.bo().post_call(party.proposing(second_drifts(false))),
    )
    wait(91s)

    // Only a miss would leave a turn for the first of these to run on into.
    search: List<Order> = [:sail(at("D4")), :search(:murk)]
    expect party.ann().post_call(party.proposing(search + [:end_turn])).status() == 400
    party.ann().send(party.proposing(search))
    expect party.backers_for(party.ed()) == ["Ann"] and party.backers_for(party.ann()) == ["Ann"]

    // The outsiders go on to try every call, and Ed's vote would make the search a real one.
    party.ann().send(party.withdrawing())
  })
}

// An open page is sent changes as they're saved, which the two worlds' clients don't ask for.
fn are_sent_nothing(tabs: [BrowserTab], during: fn()) -> Bool {
  wait(3s)
  before = tabs.map(tab => tab.received_text())
  during()
  wait(3s)
  tabs.map(tab => tab.received_text()) == before
}

test "other open pages are sent nothing of a side's votes until a plan is played" with test_tabs {
  with_server(() => {
    party = hidden_in_murk()
    tabs = game_and_rooms_tabs(party, [party.ann(), party.ed(), party.flo()])
    expect are_sent_nothing(tabs, () => {
      party.bo().send(party.proposing(slip_into_wisp))
      party.cy().send(party.proposing(drifts("B1", "D2", "E2")))
      party.cy().send(party.withdrawing())
    })

    expect not are_sent_nothing(tabs, () => party.di().send(party.backing(slip_into_wisp)))
    expect tabs.all(tab => not tab.received_text().contains(`"slip"`))
  })
}

test "they're sent nothing of an offer, even while their own countdown runs" with test_tabs {
  with_server(() => {
    party = at_patrols_turn()
    party.ann().send(party.proposing(sail_to("D5")))
    tabs = game_and_rooms_tabs(party, [party.ann(), party.ed(), party.flo()])
    expect are_sent_nothing(tabs, () => party.bo().send(Server.orders.give_up(party.room_id, 1)))
  })
}
