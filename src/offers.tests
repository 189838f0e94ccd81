// How a side that votes gives up.
import tasks
import server/scenarios { wait }
import ./helpers/party { at_patrols_turn, sail_to }
import ./main { with_server }
import ./orders
import ./results

with scenarios

test "the smugglers give up once two of the three have an offer standing" {
  with_server(() => {
    party = at_patrols_turn()
    offering = Server.orders.give_up(party.room_id, 1)
    for _ in 0..2 { party.bo().send(offering) }
    wait(10m)
    expect party.huddle_for(party.cy()).offers == ["Bo"]
      and party.huddle_for(party.di()).offers == ["Bo"]

    party.bo().send(Server.orders.withdraw_offer(party.room_id, 1))
    party.cy().send(offering)
    expect party.huddle_for(party.di()).offers == ["Cy"]

    party.di().send(offering)
    expect party.play().stage == :over(:gave_up(:smugglers))
    standings = party.flo().send(Server.results.of_room(party.room_id)).standings
    expect standings.map(row => "{row.name} {row.wins}")
      == ["Ann 1", "Bo 0", "Cy 0", "Di 0", "Ed 1", "Flo 0"]
  })
}

test "an offer outlasts its side's turn, and doesn't add to the other side's" {
  with_server(() => {
    party = at_patrols_turn()
    offering = Server.orders.give_up(party.room_id, 1)
    party.ann().send(offering)
    party.bo().send(offering)
    party.agree_on(sail_to("D5"))
    expect party.huddle_for(party.ed()).offers == ["Ann"]
    party.ed().send(offering)
    expect party.play().stage == :over(:gave_up(:patrol))
  })
}

test "two offers that come at once end the game, and its waiting plan is never played" {
  with_server(() => {
    party = at_patrols_turn()
    party.ann().send(party.proposing(sail_to("D5")))
    offering = Server.orders.give_up(party.room_id, 1)
    quitters = each([party.ann(), party.ed()], [party.bo(), party.cy()])
    _ = simulate(only: [], () => tasks.map_index(2, i => quitters[i].post_call(offering)))
    wait(2m)
    expect party.play().is_over() and party.cutter() == "D6"
    expect party.game_for(party.ann()).huddle is none
  })
}
