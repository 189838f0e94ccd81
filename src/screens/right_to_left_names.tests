// A name that's written from right to left leaves what's around it in order.
import test_tabs { BrowserTab, css }
import server/scenarios { wait }
import ../chat
import ../helpers/friends { friends }
import ../helpers/pages { game_tab, open_chat }
import ../main { with_server }
import ../orders

with scenarios, test_tabs

// How far the left edge of one element is from another's.
fn indent(tab: BrowserTab, inner: Str, outer: Str) -> F64 {
  tab.bounding_box(css(inner)).x - tab.bounding_box(css(outer)).x
}

test "a last action and a message are drawn in order after a Hebrew or Arabic name" {
  set_time_limit(2m)
  name = each("דני", "محمد")
  with_server(() => {
    group = friends(names: ["Ann", "Bo", "Cy", name])
    player = group.player(name)
    group.start(smugglers: [name], patrol: ["Ann"])
    (game, home) = (game_tab(group, group.ann()), group.ann().open_tab("/"))
    wait(242s)
    after_ann = [game, home].map(tab => tab.bounding_box(css("time")).width)

    // If the "4" were drawn before the name, the time would be wider by that name.
    group.give(player, [:hide(:murk)])
    wait(242s)
    for i, tab in [game, home] {
      expect tab.texts(css(".last-action")) == ["Last action: {name}, 4 minutes ago"]
      expect (tab.bounding_box(css("time")).width - after_ann[i]).abs() < 1.0
    }

    game.click("Room chat")
    player.send(Server.chat.send(group.room_id, none, "3 more minutes, then go"))
    wait(2s)
    expect game.texts(css(".message")) == ["{name} 3 more minutes, then go"]
    expect indent(game, ".message strong", ".message") < 1.0
  })
}

// A browser orders what's in one of these by itself, so it can't affect what's outside.
const set_apart = "bdi, td, th"

const in_order: List<Text> = ["דני", "محمد", "Bo"]

// Every name on the screen is set apart, and wherever they're listed, it's from left to right.
fn expect_names_apart(tab: BrowserTab, lists: [Str]) {
  shown = tab.texts(css("body"))[0]
  for name in in_order[..2] {
    expect tab.texts(css(set_apart)).count(text => text == name)
      == shown.split_text(name).list().size - 1
  }

  for list in lists {
    expect tab.texts(css("{list} bdi"))[..3] == in_order
    boxes = tab.bounding_boxes(css("{list} bdi"))
    for i in 1..3 { expect boxes[i - 1].x + boxes[i - 1].width < boxes[i].x }
  }
}

test "no name on any screen can change the order of what's around it" {
  set_time_limit(2m)
  with_server(() => {
    smugglers = in_order + ["Cy", "Di", "Ed"]
    var group = friends(names: smugglers + ["Ann"])
    (host, room_id) = (group.player(in_order[0]), copy group.room_id)
    expect_names_apart(group.player(in_order[1]).open_tab("/join/{group.room().code}"), [])
    group.start(smugglers: smugglers, patrol: ["Ann"], mode: :sides_vote)
    group.start_again_with("Ann", :patrol)

    // Three of six are no majority.
    for player in in_order.map(name => group.player(name)) {
      player.send(group.proposing([:hide(:murk)]))
      player.send(Server.orders.give_up(room_id, group.number))
      player.send(Server.chat.send(room_id, none, "3 more minutes, then go"))
    }

    host.send(Server.orders.give_up(room_id, group.number))
    tab = game_tab(group, host)
    open_chat(tab, :room)
    expect_names_apart(tab, [".crew", ".backers", ".offers"])
    tab.click("Back to the room")
    expect_names_apart(tab, [".past-games"])
    tab.click("Which Bank of Fog")
    expect_names_apart(tab, [".room-card"])
  })
}
