// What happens when a side doesn't reach a majority.
import server/scenarios { kill, move_clock, start, wait }
import ../share/referee { hidden_in }
import ./helpers/friends { Friends }
import ./helpers/party { at_patrols_turn, sail_to, slip_into_wisp, voting }
import ./main { with_server }
import ./orders

with scenarios

// A minute ago Ann proposed D5, and half a minute ago Ed proposed C6.
fn split_for_a_minute() -> Friends {
  party = at_patrols_turn()
  party.ann().send(party.proposing(sail_to("D5")))
  wait(30s)
  party.ed().send(party.proposing(sail_to("C6")))
  wait(30s)
  party
}

// The cutter is still on D6 a second before the time is up, and on `square` once it is.
fn expect_sail_after(party: Friends, time: Duration, square: Str) {
  wait(time - 1s)
  expect party.cutter() == "D6"
  wait(1100ms)
  expect party.play() == hidden_in(:murk, slip_into_wisp + sail_to(square), chart: :narrows).play
  expect party.huddle_for(party.ann()).deadline is none
}

test "90 seconds after the first plan, a tie goes to the older one" {
  with_server(() => expect_sail_after(split_for_a_minute(), 30s, "D5"))
}

test "a switch drops the player's first plan, and doesn't restart the countdown" {
  with_server(() => {
    party = split_for_a_minute()
    party.ann().send(party.proposing(sail_to("E6")))
    expect_sail_after(party, 30s, "C6")
  })
}

test "if everyone withdraws, nothing is played, and the next plan gets a full countdown" {
  with_server(() => {
    party = split_for_a_minute()
    for player in [party.ann(), party.ed()] { player.send(party.withdrawing()) }
    wait(each(10s, 5m))
    party.ed().send(party.proposing(sail_to("E6")))
    expect_sail_after(party, 90s, "E6")
  })
}

test "half of a side isn't a majority, but beats an older plan when the countdown runs out" {
  with_server(() => {
    var party = voting()
    party.start_again_with("Flo", :smugglers)
    party.cy().send(party.proposing([:hide(:haar)]))
    party.agree_on([:hide(:wisp)])
    expect party.backers_for(party.flo()) == ["Cy", "Bo Di"]
    wait(91s)
    expect party.game_for(party.flo()).track == [:wisp]
  })
}

test "a countdown that ran out while the server was down is acted on when it's back" {
  with_server(() => {
    party = at_patrols_turn()
    party.ann().send(party.proposing(sail_to("D5")))
    late = party.backing(sail_to("D5"))
    wait(10s)
    kill()
    wait(5m)
    start([])
    wait(1s)

    played = hidden_in(:murk, slip_into_wisp + sail_to("D5"), chart: :narrows).play
    expect party.play() == played and played.turn() == :smugglers
    expect party.huddle_for(party.ann()).deadline is none
      and party.huddle_for(party.bo()).deadline is none
    expect party.ed().send(late) fails e and e.message.starts_with("That had already been decided.")
    expect party.play() == played
  })
}

test "no plan is played in a game that's been called off" {
  with_server(() => {
    party = at_patrols_turn()
    party.ann().send(party.proposing(sail_to("D5")))
    party.ann().send(Server.orders.call_off(party.room_id, 1))
    kill()
    wait(5m)
    start([])
    wait(5s)
    expect party.cutter() == "D6" and party.play().stage == :over(:called_off)
  })
}

// The server takes a moment to notice that its clock has jumped.
test "a vote is too late once the countdown has run out, even if no plan has been played yet" {
  with_server(() => {
    party = split_for_a_minute()
    late = each(party.backing(sail_to("C6")), party.proposing(sail_to("E6")), party.withdrawing())
    move_clock(30s)
    expect party.ann().send(late) fails e
      and e.message == "That's too late. The countdown has run out."
    wait(3s)
    expect party.cutter() == "D5"
  })
}

test "one whole plan is played when a vote races the countdown, even if the server crashes" {
  set_time_limit(2m)
  with_server(() => {
    party = split_for_a_minute()
    switching = party.backing(sail_to("C6"))
    wait(each(29900ms, 30s))
    reply = simulate(() => {
      answer = party.ann().post_call(switching)
      wait(1s)
      answer
    })

    wait(2m)

    // A crash may leave the vote with no answer.
    if reply.end is :status(200) { expect party.cutter() == "C6" }
    if reply.end is :status(400..=499) { expect party.cutter() == "D5" }
    expect ["C6", "D5"].any(square => {
      party.play() == hidden_in(:murk, slip_into_wisp + sail_to(square), chart: :narrows).play
    })
  })
}
