// A name that's written from right to left leaves what's around it in order.
import test_tabs { BrowserTab, css }
import server/scenarios { wait }
import ./account { joined }
import ./chat
import ./friends { Friends, friends }
import ./games
import ./invitations
import ./main { with_server }
import ./playing { game_tab }
import ./setup

with scenarios, test_tabs

// How far the left edge of one element is from another's.
fn indent(tab: BrowserTab, inner: Str, outer: Str) -> F64 {
  tab.bounding_box(css(inner)).x - tab.bounding_box(css(outer)).x
}

test "a last action and a message are drawn in order after a Hebrew or Arabic name" {
  name = each("דני", "محمد")
  with_server(() => {
    (group, player) = (friends(), joined(name))
    _ = player.send(Server.invitations.accept(group.room().code))
    group.ann.send(Server.setup.set_side(group.room_id, group.id_of(name), :smugglers))
    group.ann.send(Server.setup.set_side(group.room_id, group.id_of("Ann"), :patrol))
    _ = group.ann.send(Server.games.start(group.room_id))
    (game, home) = (game_tab(group, group.ann), group.ann.open_tab("/"))
    wait(242s)
    after_ann = [game, home].map(tab => tab.bounding_box(css("time")).width)

    // If the "4" were drawn before the name, the time would be wider by that name.
    player.send(group.order_from(player, :hide(:murk)))
    wait(242s)
    for i, tab in [game, home] {
      expect tab.texts(css(".last-action")) == ["Last action: {name}, 4 minutes ago"]
      expect (tab.bounding_box(css("time")).width - after_ann[i]).abs() < 1.0
    }

    game.click("Room chat")
    player.send(Server.chat.send(group.room_id, none, "3 more minutes, then go"))
    wait(2s)
    expect game.texts(css(".message")) == ["{name} 3 more minutes, then go"]
    expect indent(game, ".message strong", ".message") < 1.0
  })
}
