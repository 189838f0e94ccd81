import tasks
import server/scenarios { kill, start }
import ../share/referee { approach, drift }
import ./helpers/accounts { joined }
import ./helpers/friends { started }
import ./main { with_server }

with scenarios

test "the other side, a watcher and a stranger are each told why they can't move" {
  with_server(() => {
    group = started()
    group.play_out([:hide(:haar)])
    call = group.order_from(group.ann(), drift(:haar, "B2"))
    expect group.ann().send(call) fails e and e.message == "It isn't your side's turn."
    expect group.cy().send(call) fails e and e.message == "You're only watching this game."
    expect joined("Mal").send(call) fails e and e.message == "You aren't in that room."
  })
}

test "the patrol can't test a guess at the boat by saying that they saw it" {
  with_server(() => {
    group = started()
    group.play_out([Order.hide(:haar)] + approach)
    guess = Glimpse {
      revision: group.game_for(group.ann()).revision,
      boat: each(Bank.haar, Bank.wisp),
    }

    expect group.ann().send(Server.orders.give(group.room_id, 1, Seen.of(guess), :end_turn)) fails e
      and e.code == "changed_elsewhere"
  })
}

test "an order is refused if a teammate has moved or slipped since it was given" {
  with_server(() => {
    group = started(cys_side: :smugglers)
    group.play_out([:hide(:haar), drift(:haar, "C1")])
    late = group.order_from(group.cy(), :take_back)
    group.play_out([each(:slip(:murk), drift(:wisp, "F2"))])
    expect group.cy().send(late) fails e and e.message.starts_with("The game had just changed")
  })
}

test "two on the patrol who search at once use one search" {
  with_server(() => {
    group = started(cys_side: :patrol)
    group.play_out([Order.hide(:haar)] + approach)
    searching = group.order_from(group.ann(), :search(:murk))
    patrol = [group.ann(), group.cy()]
    replies = simulate(only: [], () => tasks.map_index(2, i => patrol[i].post_call(searching)))
    expect replies.count(reply => reply.status() == 200) == 1
    expect group.game_for(group.ann()).play.board().searches_left == 2
  })
}

test "a move is made once and the boat stays hidden, even if the server crashes" {
  with_server(() => {
    group = started()
    group.play_out([:hide(:murk)])
    (bo, call) = (
      group.bo().with_header("idempotency-key", "k1"),
      group.order_from(group.bo(), drift(:haar, "B2")),
    )
    _ = simulate(() => bo.post_call(call))
    bo.send(call)
    kill()
    start([])
    expect group.game_for(group.bo()).track == [:murk, :murk]
    expect group.game_for(group.ann()).play.moves.size == 1
      and group.game_for(group.ann()).track is none
  })
}

test "only a player can give up, only the host can call off, and neither changes a result" {
  with_server(() => {
    group = started()
    (giving_up, calling_off) =
      (Server.orders.give_up(group.room_id, 1), Server.orders.call_off(group.room_id, 1))
    expect group.cy().send(giving_up) fails e and e.kind is :forbidden
    expect group.bo().send(calling_off) fails e and e.kind is :forbidden

    group.bo().send(giving_up)
    expect group.ann().send(each(giving_up, calling_off)) fails e
      and e.message == "This game is over."
    expect group.game_for(group.cy()).play.winner() == :patrol
  })
}
