// A room, where friends gather between games.
import browser
import icons { Icon }
import router
import widgets/dialog
import widgets/toasts
import ../../src/chat
import ../../src/invitations
import ../../src/results
import ../../src/rooms { RoomView }
import ../../src/setup
import ./chart_picker { ChartPicker }
import ./chat_box { ChatBox }
import ./layout { Shell }
import ./mode_picker { ModePicker }
import ./next_game { NextGame }
import ./scores { Scores }
import ./sides { Sides }
import ./unsent_words { Channel }

view RoomScreen(id: Text) at "/rooms/{id}" in Shell {
  live room = await Server.rooms.show(id)
  live scores = await Server.results.of_room(id)
  live talk = await Server.chat.list(id, none)

  <title>{@room.name}</title>
  <header>
    <h1>{@room.name}</h1>
    <LeaveButton room={@room}/>
  </header>
  <div class="room">
    <NextGame room={@room}/>
    <InviteCard room={@room}/>
    <div class="setup">
      <SidesSection room={@room}/>
      <section class="stack">
        <h2>"Chart"</h2>
        <ChartPicker room={@room}/>
      </section>
      <section class="stack">
        <h2>
          if @room.game_under_way is none { "Who moves" } else { "Who moves in the next game" }
        </h2>
        <ModePicker room={@room}/>
      </section>
      <Scores room_id={id} results={@scores}/>
    </div>
    <div class="card talk">
      <h2>"Room chat"</h2>
      <ChatBox channel={Channel { room_id: id }} messages={@talk}/>
    </div>
  </div>
}

view SidesSection(room: RoomView) {
  <section class="stack">
    <div class="row">
      <h2>
        if room.game_under_way is none { "Sides" } else { "Sides for the next game" }
      </h2>
      if room.is_mine {
        <button class="ghost small end" on.click={await Server.setup.shuffle_sides(room.id)}>
          <Icon name={icons.shuffle}/>
          "Shuffle"
        </button>
      }
    </div>
    <Sides room={room}/>
  </section>
}

view LeaveButton(room: RoomView) {
  <button
    class="ghost"
    on.click={
      detail = "You'll need its code to come back. When its last player leaves, a room and its games are deleted."
      if await dialog.confirm("Leave {room.name}?", detail, accept: "Leave", is_destructive: true) {
        await Server.invitations.leave(room.id)
        router.replace("/")
      }
    }
  >
    "Leave room"
  </button>
}

view InviteCard(room: RoomView) {
  <div class="card invite">
    <h2>"Invite friends"</h2>
    <div class="row">
      <code class="room-code">"{room.code[..4]}-{room.code[4..]}"</code>
      if room.is_mine { <NewCodeButton room_id={room.id}/> }
      <button
        class="end"
        on.click={
          if await Clipboard.write("{window.origin}/join/{room.code}") {
            toasts.show("The link is copied.", kind: :success)
          } else {
            toasts.show(
              "This browser wouldn't copy it. Send them the code instead.",
              kind: :warning,
            )
          }
        }
      >
        <Icon name={icons.link}/>
        "Copy link"
      </button>
    </div>
  </div>
}

view NewCodeButton(room_id: Str) {
  <button
    class="ghost small end"
    on.click={
      detail = "The old code and its link will stop working. Everyone who is in the room stays."
      if await dialog.confirm(
        "Give the room a new code?",
        detail,
        accept: "Change the code",
        is_destructive: true,
      ) {
        await Server.invitations.change_code(room_id)
      }
    }
  >
    "New code"
  </button>
}
