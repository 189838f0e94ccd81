// A room, where friends gather between games.
import browser
import icons { Icon }
import router
import widgets/dialog
import widgets/toasts
import ../../src/invitations
import ../../src/rooms { RoomView }
import ../../src/setup
import ./chart_picker { ChartPicker }
import ./layout { Shell }
import ./next_game { NextGame }
import ./sides { Sides }

view RoomScreen(id: Text) at "/rooms/{id}" in Shell {
  live room = await Server.rooms.show(id)

  <title>{@room.name}</title>
  <header>
    <h1>{@room.name}</h1>
    <LeaveButton room={@room}/>
  </header>
  <div class="columns">
    <NextGame room={@room}/>
    <InviteCard code={@room.code}/>
  </div>
  <section>
    <header>
      <h2>
        if @room.game_under_way is none { "Sides" } else { "Sides for the next game" }
      </h2>
      if @room.is_mine {
        <button on.click={await Server.setup.shuffle_sides(id)}>
          <Icon name={icons.shuffle}/>
          "Shuffle"
        </button>
      }
    </header>
    <Sides room={@room}/>
  </section>
  <section>
    <h2>"Chart"</h2>
    <ChartPicker room={@room}/>
  </section>
}

view LeaveButton(room: RoomView) {
  <button
    class="ghost"
    on.click={
      detail = "You'll need its code to come back. When its last player leaves, a room and its games are deleted."
      if await dialog.confirm("Leave {room.name}?", detail, accept: "Leave", is_destructive: true) {
        await Server.invitations.leave(room.id)
        router.replace("/")
      }
    }
  >
    "Leave room"
  </button>
}

view InviteCard(code: Str) {
  <div class="card stack">
    <h2>"Invite friends"</h2>
    <div class="row">
      <code class="room-code">"{code[..4]}-{code[4..]}"</code>
      <button
        class="end"
        on.click={
          if await Clipboard.write("{window.origin}/join/{code}") {
            toasts.show("The link is copied.", kind: :success)
          } else {
            toasts.show(
              "This browser wouldn't copy it. Send them the code instead.",
              kind: :warning,
            )
          }
        }
      >
        <Icon name={icons.link}/>
        "Copy link"
      </button>
    </div>
  </div>
}
