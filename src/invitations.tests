import tasks
import test_tabs { css, open_tab }
import server/scenarios { becomes_true }
import ./helpers/accounts { join_by_form, joined }
import ./helpers/friends { friends, started }
import ./main { with_server }
import ./rooms { RoomView }
import ./setup

with scenarios

test "a link takes a newcomer through making an account and into the room" with test_tabs {
  with_server(() => {
    group = friends()
    host = group.ann().open_tab("/rooms/{group.room_id}")
    host.click("Copy link")
    path = "/join/{group.room().code}"
    expect host.copied() is some(link) and link.starts_with("http") and link.ends_with(path)

    tab = open_tab(path, browser: "phone")
    join_by_form(tab, "Di")
    expect tab.is_visible("Hosted by Ann, with 3 players")
    tab.click("Take a seat")
    expect tab.address() == "/rooms/{group.room_id}"
    expect becomes_true(2s, () => host.texts(css(".name")) == ["Ann", "Bo", "Cy", "Di"])
  })
}

test "a code works as it's shown or in lower case, and a wrong one is explained" with test_tabs {
  with_server(() => {
    group = friends()
    shown = group.ann().open_tab("/rooms/{group.room_id}").texts(css(".room-code"))[0].lower_ascii()
    tab = joined("Di").open_tab("/")
    tab.type("Room code", "AAAA-AAAA")
    tab.click("Join the room")
    expect tab.is_visible("No room has that code. Ask your host for a new one.")
    tab.type("Room code", shown)
    tab.click("Join the room")
    expect tab.texts(css("h1")) == ["Friday"]
  })
}

test "joining twice takes one seat, and a rush for the last seats doesn't overfill the room" {
  with_server(() => {
    group = friends()
    accepting = Server.invitations.accept(group.room().code)
    _ = group.bo().send(accepting)
    guests = List.filled_by(11, i => joined("Guest {i}"))
    replies = tasks.map_index(guests.size, i => guests[i].post_call(accepting))
    expect replies.count(reply => reply.contains("That room is full. It seats 12.")) == 2
    expect group.room().players.size == 12
  })
}

test "only the host can remove someone, who then can't see the room or come back" with test_tabs {
  with_server(() => {
    group = friends()
    (id, old_code) = (group.room_id, group.room().code)
    expect not group.bo().open_tab("/rooms/{id}").is_visible("Remove Cy")
    expect group.bo().send(Server.invitations.remove(id, group.id_of("Cy"))) fails e
      and e.message == "Only the host can do that."

    (host, cy) = (group.ann().open_tab("/rooms/{id}"), group.cy().open_tab("/rooms/{id}"))
    host.click("Remove Cy")
    host.click("Remove")
    expect becomes_true(2s, () => cy.is_visible("You aren't in that room."))
    expect group.cy().send(Server.invitations.show(old_code)) fails e and e.kind is :not_found
    expect group.cy().send(Server.invitations.accept(old_code)) fails e and e.kind is :not_found
  })
}

test "the host can't remove or deal in someone who has left, or remove herself" {
  with_server(() => {
    group = friends()
    (id, code, cy) = (group.room_id, group.room().code, group.id_of("Cy"))
    group.cy().send(Server.invitations.leave(id))
    for call in [Server.invitations.remove(id, cy), Server.setup.set_side(id, cy, :patrol)] {
      expect group.ann().send(call) fails e and e.message == "They've left the room."
    }

    expect group.ann().send(Server.invitations.remove(id, group.id_of("Ann"))) fails e
      and e.message == "To give up your own seat, leave the room."
    expect group.room().code == code
  })
}

test "the host shuts out someone who has left, without disturbing the game" with test_tabs {
  with_server(() => {
    (group, di) = (started(cys_side: :smugglers), joined("Di"))
    (id, before) = (group.room_id, group.room())
    group.play_out([:hide(:murk)])
    game = group.game_for(group.bo())
    _ = di.send(Server.invitations.accept(before.code))
    di.send(Server.invitations.leave(id))

    (host, guest) = (group.ann().open_tab("/rooms/{id}"), group.bo().open_tab("/rooms/{id}"))
    expect not guest.is_visible("New code")
    expect group.bo().send(Server.invitations.change_code(id)) fails e
      and e.message == "Only the host can do that."
    expect di.send(Server.invitations.change_code(id)) fails e and e.kind is :not_found

    host.click("New code")
    host.click("Cancel")
    expect group.room() == before
    host.click("New code")
    host.click("Change the code")

    code = group.room().code
    expect code != before.code and group.room() == RoomView { ..before, code }
    expect becomes_true(2s, () => guest.is_visible("{code[..4]}-{code[4..]}"))
    expect group.game_for(group.bo()) == game
    guest.click("Copy link")
    expect guest.copied() is some(link) and link.ends_with("/join/{code}")

    tab = di.open_tab("/join/{before.code}")
    expect tab.texts(css("h1")) == ["No room has that code. Ask your host for a new one."]
    expect di.send(Server.invitations.accept(before.code)) fails e and e.kind is :not_found
    tab.visit("/join/{code}")
    tab.click("Take a seat")
    expect tab.texts(css(".side-watching .name")) == ["Di"]
  })
}

test "those who join as the code changes are seated or refused, and don't bring the old one back" {
  with_server(() => {
    group = friends()
    old_code = group.room().code
    guests = List.filled_by(5, i => joined("Guest {i}"))
    hosts_place = each(0, 2, 4)
    statuses = tasks.map_index(guests.size, i => {
      if i == hosts_place {
        group.ann().send(Server.invitations.change_code(group.room_id))
      }

      guests[i].post_call(Server.invitations.accept(old_code)).status()
    })

    room = group.room()
    expect room.code != old_code and statuses[hosts_place] == 404
    for i, status in statuses {
      expect status == if room.players.any(it => it.name == "Guest {i}") { 200 } else { 404 }
    }
  })
}

test "when the host leaves the next player takes over, and the last one closes the room"
    with test_tabs {
  with_server(() => {
    group = friends()
    (id, code) = (group.room_id, group.room().code)
    tab = group.ann().open_tab("/rooms/{id}")
    tab.click("Leave room")
    tab.click("Leave")
    expect tab.address() == "/" and not tab.has_text(css("main"), "Bo")
    expect group.bo().send(Server.rooms.show(id)).is_mine

    group.cy().send(Server.invitations.leave(id))
    group.bo().send(Server.invitations.leave(id))
    expect group.ann().send(Server.invitations.accept(code)) fails e and e.kind is :not_found
  })
}
