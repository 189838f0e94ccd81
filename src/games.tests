import server/scenarios
import ./helpers/accounts { joined }
import ./helpers/friends { friends, started }
import ./invitations
import ./main { with_server }
import ./orders
import ./setup

with scenarios

test "only the host starts a game, with someone on each side, and one at a time" {
  with_server(() => {
    group = friends()
    (id, starting) = (group.room_id, Server.games.start(group.room_id))
    group.ann().send(Server.setup.set_side(id, group.id_of("Bo"), each(:smugglers, :patrol)))
    expect group.ann().send(starting) fails e
      and e.message == "Each side needs at least one player."

    group.ann().send(Server.setup.shuffle_sides(id))
    group.ann().send(Server.setup.set_chart(id, :narrows))
    expect group.bo().send(starting) fails e and e.kind is :forbidden
    expect group.ann().send(starting) == 1 and group.game_for(group.cy()).play.chart is :narrows
    expect group.ann().send(starting) fails e and e.message == "A game is already under way."
  })
}

test "the boat is shown to its smugglers, and to the rest of the room at the end" {
  with_server(() => {
    group = started()
    group.play_out([:hide(:wisp)])
    expect group.game_for(group.bo()).track == [:wisp]
    expect group.game_for(group.ann()).track is none and group.game_for(group.cy()).track is none

    group.ann().send(Server.orders.give_up(group.room_id, 1))
    expect group.game_for(group.ann()).track == [:wisp]
      and group.game_for(group.cy()).track == [:wisp]
    expect group.game_for(joined("Mal")) fails e and e.kind is :not_found
  })
}

test "a host who moves to the smugglers during a game stays on its patrol" {
  with_server(() => {
    group = started()
    group.play_out([:hide(:wisp)])
    group.set_side("Ann", :smugglers)
    expect group.game_for(group.ann()).my_side == :patrol
      and group.game_for(group.ann()).track is none
  })
}

test "a player can't leave or be removed until the game ends, but a watcher can" {
  with_server(() => {
    group = started()
    id = group.room_id
    expect group.bo().send(Server.invitations.leave(id)) fails e and e.message.contains("under way")
    expect group.ann().send(Server.invitations.remove(id, group.id_of("Bo"))) fails e
      and e.message.contains("under way")
    group.cy().send(Server.invitations.leave(id))

    group.ann().send(Server.orders.call_off(id, 1))
    group.bo().send(Server.invitations.leave(id))
    group.ann().send(Server.invitations.leave(id))
  })
}
