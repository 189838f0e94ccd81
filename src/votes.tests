// What the server does with proposals and votes.
import tasks
import server/scenarios { kill, start }
import ../share/referee { drift, drifts, hidden_in }
import ./helpers/accounts { joined }
import ./helpers/party { at_patrols_turn, hidden_in_murk, sail_to, slip_into_wisp, voting }
import ./main { with_server }
import ./setup

with scenarios

const must_propose = "Your side votes on its turns, so propose a plan."

test "the boat is hidden once two of the three smugglers have proposed it" {
  with_server(() => {
    party = voting()
    expect party.bo().send(party.order_from(party.bo(), :hide(:murk))) fails e
      and e.message == must_propose

    for _ in 0..2 { party.bo().send(party.proposing([:hide(:murk)])) }
    expect party.play().stage is :hiding
    for teammate in [party.cy(), party.di()] {
      expect party.backers_for(teammate) == ["Bo"]
      expect party.huddle_for(teammate).plans[0].orders == [:hide(:murk)]
      expect party.huddle_for(teammate).deadline is not none
    }

    party.cy().send(party.proposing([:hide(:murk)]))
    expect party.game_for(party.di()).track == [:murk] and party.play().turn() == :smugglers
    expect party.backers_for(party.di()).is_empty()
      and party.huddle_for(party.di()).deadline is none
  })
}

test "the other side, a watcher and a stranger are refused just as if there were no plan" {
  with_server(() => {
    party = voting()
    outsiders = [
      (party.ann(), "It isn't your side's turn."),
      (party.flo(), "You're only watching this game."),
      (joined("Mal"), "You aren't in that room."),
    ]

    plan: List<Order> = [:hide(:murk)]
    if each(false, true) { party.bo().send(party.proposing(plan)) }
    for (outsider, message) in outsiders {
      for call in [party.backing(plan), party.proposing(plan), party.withdrawing()] {
        expect outsider.send(call) fails e and e.message == message
      }
    }
  })
}

test "a bad plan is refused whole, with the reason, and starts no countdown" {
  turn = drifts("C2", "D2", "E2")
  bad_plans: List<(List<Order>, Refusal)> = [
    ([turn[0], turn[1], :end_turn], :must_drift),
    ([turn[0], :slip(:haar), turn[1], turn[2], :end_turn], :bad_slip),
    (turn[..3], :unfinished),
    (turn + [:end_turn], :runs_on),
  ]

  with_server(() => {
    party = hidden_in_murk()
    before = party.game_for(party.bo())
    for (plan, refusal) in bad_plans {
      expect party.bo().send(party.proposing(plan)) fails e and e.message == refusal.message
      expect party.game_for(party.bo()) == before
    }
  })
}

test "a plan leaves the game as its orders would have, one by one, and clears the others" {
  with_server(() => {
    party = hidden_in_murk()
    party.cy().send(party.proposing(drifts("B1", "D2", "E2")))
    party.agree_on(slip_into_wisp)
    (game, truth) = (party.game_for(party.cy()), hidden_in(:murk, slip_into_wisp, chart: :narrows))
    expect game.play == truth.play and game.track == truth.secret.track
    expect party.backers_for(party.cy()).is_empty()
  })
}

test "a player can switch or withdraw, and can't back a plan that's been dropped" {
  with_server(() => {
    party = at_patrols_turn()
    party.ann().send(party.proposing(sail_to("D5")))
    party.ed().send(party.proposing(sail_to("C6")))
    party.ann().send(party.proposing(sail_to("E6")))
    expect party.backers_for(party.ed()) == ["Ed", "Ann"]
    expect party.ed().send(party.backing(sail_to("D5"))) fails e
      and e.message == "That plan has been dropped."

    party.ed().send(party.withdrawing())
    expect party.backers_for(party.ed()) == ["Ann"] and party.cutter() == "D6"
    party.ed().send(party.backing(sail_to("E6")))
    expect party.cutter() == "E6"
  })
}

test "a call that was meant for the side's last turn does nothing, though the same plan is listed" {
  with_server(() => {
    party = at_patrols_turn()
    late = [party.proposing([:end_turn]), party.backing([:end_turn]), party.withdrawing()]
    party.agree_on([:end_turn])
    party.agree_on(drifts("C3", "D3", "E3"))
    party.ann().send(party.proposing([:end_turn]))
    before = party.game_for(party.ed())
    for call in late {
      for player in [party.ann(), party.ed()] {
        expect player.send(call) fails e and e.message.starts_with("That had already been decided.")
      }
    }

    expect party.game_for(party.ed()) == before
  })
}

test "of deciding votes that come at once, one plays its plan and the others do nothing" {
  with_server(() => {
    party = hidden_in_murk()
    (one, other) = (slip_into_wisp, drifts("B1", "D2", "E2"))
    party.bo().send(party.proposing(one))
    party.cy().send(party.proposing(other))
    votes = [(party.bo(), other), (party.cy(), one), (party.di(), one)]
    sent = votes.map(vote => party.backing(vote.1))
    replies = simulate(only: [], () => tasks.map_index(3, i => votes[i].0.post_call(sent[i])))
    expect replies.count(reply => reply.status() == 200) == 1
    first = replies.find_where(reply => reply.status() == 200) else never
    expect party.play() == hidden_in(:murk, votes[first].1, chart: :narrows).play
  })
}

test "a plan is played whole and once, even if the server crashes" {
  with_server(() => {
    party = hidden_in_murk()
    party.bo().send(party.proposing(slip_into_wisp))
    (di, call) = (party.di().with_header("idempotency-key", "k1"), party.backing(slip_into_wisp))
    _ = simulate(() => di.post_call(call))
    di.send(call)
    kill()
    start([])
    expect party.game_for(party.bo()).track == [:murk, :murk, :murk, :wisp, :wisp]
  })
}

test "a change of mode applies to the rematch, and not to the game that's under way" {
  with_server(() => {
    var party = voting()
    party.ann().send(Server.setup.set_mode(party.room_id, :anyone_moves))
    expect party.bo().send(party.order_from(party.bo(), :hide(:murk))) fails e
      and e.message == must_propose

    party.ann().send(Server.orders.call_off(party.room_id, 1))
    party.rematch()
    party.ann().send(Server.setup.set_mode(party.room_id, :sides_vote))
    expect party.ed().send(party.proposing([:hide(:murk)])) fails e
      and e.message == "Your side doesn't vote in this game."
    party.ed().send(party.order_from(party.ed(), :hide(:murk)))
    expect party.game_for(party.ann()).track == [:murk]
  })
}

test "a side of one moves and gives up at once, while the other votes" {
  with_server(() => {
    var party = voting()
    party.start_again_with("Ed", none)
    party.agree_on([:hide(:murk)])
    party.agree_on(slip_into_wisp)
    party.play_out(sail_to("D5"))
    expect party.cutter() == "D5" and party.game_for(party.ann()).huddle is none
    expect party.play_out([drift(:haar, "C3")]) fails e and e.message == must_propose

    party.bo().send(party.proposing(drifts("C3", "D3", "E3")))
    party.ann().send(Server.orders.give_up(party.room_id, 2))
    expect party.play().stage == :over(:gave_up(:patrol))
  })
}
