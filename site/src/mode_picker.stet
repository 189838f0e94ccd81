// Whether the sides vote in a room's next game. Only its host can choose.
import ../../share/mode { Mode }
import ../../src/rooms { RoomView }
import ../../src/setup

pub view ModePicker(room: RoomView) {
  <div class="modes" role="group" aria-label="Who moves">
    for mode in Mode.all {
      <button
        class="plain mode"
        aria-label={mode.title}
        aria-pressed={mode == room.mode}
        disabled={not room.is_mine}
        on.click={await Server.setup.set_mode(room.id, mode)}
      >
        <strong>{mode.title}</strong>
        <small class="muted">{mode.summary}</small>
      </button>
    }
  </div>
}
