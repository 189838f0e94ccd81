// The first screen lists someone's rooms, and lets them open another.
import ../../src/rooms { ListedRoom }
import ./layout { Field, Shell }

view Home() at "/" in Shell {
  live my_rooms = await Server.rooms.mine()

  <h1>"Your rooms"</h1>
  if @my_rooms.is_empty() {
    <p class="empty">"You aren't in a room yet. Open one, or ask a friend for their code."</p>
  } else {
    <ul class="rooms">
      for room in @my_rooms { <RoomCard room={room}/> }
    </ul>
  }
  <form
    class="card"
    on.submit={
      _ = await Server.rooms.open(form)
      form.reset()
    }
  >
    <h2>"Host a game"</h2>
    <Field label="Room name" name="name" placeholder="Friday night run" required/>
    <button class="primary">"Open a room"</button>
  </form>
}

view RoomCard(room: ListedRoom) {
  <li class="card">
    <h2>{room.name}</h2>
    <p class="muted">{room.players.join(", ")}</p>
  </li>
}
