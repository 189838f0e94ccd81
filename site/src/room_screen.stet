// A room, where friends gather between games.
import avatar { Avatar }
import browser
import icons { Icon }
import router
import widgets/dialog
import widgets/toasts
import ../../src/invitations
import ../../src/rooms { Player, RoomView }
import ./layout { Shell }

view RoomScreen(id: Text) at "/rooms/{id}" in Shell {
  live room = await Server.rooms.show(id)

  <title>{@room.name}</title>
  <header>
    <h1>{@room.name}</h1>
    <LeaveButton room={@room}/>
  </header>
  <ul class="list players">
    for player in @room.players { <PlayerRow room={@room} player={player}/> }
  </ul>
  <InviteCard code={@room.code}/>
}

view PlayerRow(room: RoomView, player: Player) {
  <li>
    <Avatar name={player.name} aria-hidden="true"/>
    <div>
      <span class="name">{player.name}</span>
      if player.is_host { <small>"Host"</small> }
    </div>
    if room.is_mine and not player.is_host { <RemoveButton room_id={room.id} player={player}/> }
  </li>
}

view RemoveButton(room_id: Str, player: Player) {
  <button
    class="ghost icon small"
    aria-label="Remove {player.name}"
    on.click={
      detail = "The room gets a new code, so they'd need a new invitation to come back."
      if await dialog.confirm(
        "Remove {player.name}?",
        detail,
        accept: "Remove",
        is_destructive: true,
      ) {
        await Server.invitations.remove(room_id, player.id)
      }
    }
  >
    <Icon name={icons.x}/>
  </button>
}

view LeaveButton(room: RoomView) {
  <button
    class="ghost"
    on.click={
      detail = "You'll need its code to come back. When its last player leaves, a room and its games are deleted."
      if await dialog.confirm("Leave {room.name}?", detail, accept: "Leave", is_destructive: true) {
        await Server.invitations.leave(room.id)
        router.replace("/")
      }
    }
  >
    "Leave room"
  </button>
}

view InviteCard(code: Str) {
  <div class="card stack">
    <h2>"Invite friends"</h2>
    <div class="row">
      <code class="room-code">"{code[..4]}-{code[4..]}"</code>
      <button
        class="end"
        on.click={
          if await Clipboard.write("{window.origin}/join/{code}") {
            toasts.show("The link is copied.", kind: :success)
          } else {
            toasts.show(
              "This browser wouldn't copy it. Send them the code instead.",
              kind: :warning,
            )
          }
        }
      >
        <Icon name={icons.link}/>
        "Copy link"
      </button>
    </div>
  </div>
}
