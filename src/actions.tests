// What each player is sent as a game's last action.
import server/scenarios { TestClient, move_clock, wait }
import ../share/play { Order }
import ../share/referee { approach, drift }
import ./friends { Friends, started }
import ./games
import ./invitations
import ./main { with_server }
import ./orders
import ./rooms
import ./setup
import ./votes

with scenarios

// Such as "Bo 4", for four whole minutes ago. The game and its room's card have to agree.
pub fn sent_to(group: Friends, players: [TestClient]) -> List<Text> {
  players.map(player => {
    card = player.send(Server.rooms.mine()).first_where(room => room.id == group.room_id)
    in_game = group.game_for(player).last_action
    expect card is some(listed) and listed.last_action == in_game
    action = in_game else return "nothing"
    "{action.who} {(player.send(Server.votes.time()) - action.at).ms() / 60_000}"
  })
}

// What Ann, Bo and Cy are sent.
fn lines(group: Friends) -> List<Text> { sent_to(group, [group.ann, group.bo, group.cy]) }

fn is_everyones(group: Friends, line: Str) -> Bool { lines(group).all(sent => sent == line) }

test "starting is the host's action, and each order is its player's" {
  with_server(() => {
    group = started()
    wait(2m)
    expect is_everyones(group, "Ann 2")
    for order in [Order.hide(:haar)]
        + approach
        + [:take_back, approach[approach.size - 1], :search(:murk)] {
      who = if group.game_for(group.ann).play.turn() == :patrol { "Ann" } else { "Bo" }
      group.play_out([order])
      wait(1m)
      expect is_everyones(group, "{who} 1")
    }
  })
}

test "a slip is only an action to the smugglers, until the next public move" {
  cys_side: Side? = each(none, some(:smugglers), some(:patrol))
  with_server(() => {
    group = started(cys_side: cys_side)
    group.play_out([:hide(:haar), drift(:haar, "C1")])
    wait(5m)
    group.play_out([:slip(:murk)])
    wait(1m)
    expect lines(group) == ["Bo 6", "Bo 1", if cys_side == :smugglers { "Bo 1" } else { "Bo 6" }]
    group.play_out([:take_back])
    expect is_everyones(group, "Bo 0")
  })
}

test "the action that was accepted later counts, even if the clock has gone back" {
  with_server(() => {
    group = started(cys_side: :smugglers)
    group.play_out([:hide(:haar), drift(:haar, "C1")])
    move_clock(-10m)
    group.cy.send(group.order_from(group.cy, :slip(:murk)))
    expect sent_to(group, [group.bo]) == ["Cy 0"]
    move_clock(-10m)
    group.play_out([drift(:murk, "D2")])
    expect is_everyones(group, "Bo 0")
  })
}

test "an order on an out-of-date screen, the room's setup, and coming or going aren't actions" {
  with_server(() => {
    group = started()
    group.play_out([:hide(:haar)])
    stale = group.order_from(group.bo, drift(:murk, "D2"))
    group.play_out([drift(:haar, "C1")])
    wait(3m)
    expect group.bo.send(stale) fails e and e.message.starts_with("The game had just changed")
    expect group.cy.post_call(Server.orders.give_up(group.room_id, 1)).status() == 403
    expect group.ann.post_call(Server.games.start(group.room_id)).status() == 400
    group.ann.send(Server.orders.withdraw_offer(group.room_id, 1))
    group.ann.send(Server.setup.set_chart(group.room_id, :narrows))
    group.ann.send(Server.setup.set_mode(group.room_id, :sides_vote))
    group.ann.send(Server.setup.shuffle_sides(group.room_id))
    group.cy.send(Server.invitations.leave(group.room_id))
    _ = group.cy.send(Server.invitations.accept(group.room().code))
    expect is_everyones(group, "Bo 3")
  })
}

test "a host who only watched the start is still named after leaving" {
  with_server(() => {
    var group = started(cys_side: :patrol)
    group.ann.send(Server.orders.call_off(group.room_id, 1))
    group.ann.send(Server.setup.set_side(group.room_id, group.id_of("Ann"), none))
    group.rematch()
    group.ann.send(Server.invitations.leave(group.room_id))
    expect sent_to(group, [group.bo, group.cy]) == ["Ann 0", "Ann 0"]
  })
}

test "a game that has ended has no last action, however it ended" {
  with_server(() => {
    group = started()
    group.play_out([Order.hide(:murk)] + approach)
    group.ann.send(
      each(
        group.order_from(group.ann, :search(:murk)),
        Server.orders.give_up(group.room_id, 1),
        Server.orders.call_off(group.room_id, 1),
      )
    )
    expect is_everyones(group, "nothing")
  })
}
