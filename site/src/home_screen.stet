// The first screen lists someone's rooms, and lets them open or join another.
import router
import ../../src/invitations
import ../../src/rooms { ListedRoom }
import ./chart_picker { Thumbnail }
import ./last_action { LastAction }
import ./layout { Field, Shell }
import ./names { Names }
import ./practice_screen { PracticeLinks }

view Home() at "/" in Shell {
  live my_rooms = await Server.rooms.mine()

  <h1>"Your rooms"</h1>
  if @my_rooms.is_empty() {
    <p class="empty">"You aren't in a room yet. Open one, or ask a friend for their code."</p>
  } else {
    <ul class="rooms">
      for room in @my_rooms { <RoomCard room={room}/> }
    </ul>
  }
  <div class="columns">
    <form
      class="card"
      on.submit={
        id = await Server.rooms.open(form)
        form.reset()
        router.push("/rooms/{id}")
      }
    >
      <h2>"Host a game"</h2>
      <Field label="Room name" name="name" placeholder="Friday night run" required/>
      <button class="primary">"Open a room"</button>
    </form>
    <form
      class="card"
      on.submit={
        id = await Server.invitations.accept(form)
        form.reset()
        router.push("/rooms/{id}")
      }
    >
      <h2>"Join your friends"</h2>
      <Field label="Room code" name="code" placeholder="ABCD-2345" autocomplete="off" required/>
      <button>"Join the room"</button>
    </form>
    <div class="card stack">
      <h2>"Learn the ropes"</h2>
      <p class="muted">"Play either side against the computer. Nothing is saved or scored."</p>
      <PracticeLinks/>
    </div>
  </div>
}

view RoomCard(room: ListedRoom) {
  <li>
    <a class="card room-card" href={address_of(room)}>
      <div aria-hidden="true"><Thumbnail chart={room.chart}/></div>
      <div class="about">
        <h2>{room.name}</h2>
        if room.is_my_turn {
          <span class="badge primary">"Your turn"</span>
        } else if room.game_under_way is not none {
          <span class="badge">"Under way"</span>
        }
        <p class="muted"><Names names={room.players} before_last=", "/></p>
        if room.last_action is some(action) { <LastAction action={action}/> }
      </div>
    </a>
  </li>
}

fn address_of(room: ListedRoom) -> Href {
  if room.game_under_way is some(number) {
    "/rooms/{room.id}/games/{number}"
  } else {
    "/rooms/{room.id}"
  }
}
