// One channel's messages, and the field for adding to them.
import icons { Icon }
import ../../src/chat { ShownMessage }

// What's been typed and not sent, by room and game. A field goes whenever its tab or its screen is
// left, which the host can cause by starting a game.
var unsent = Map<(Text, Int?), Text>()

// With a `game`, this writes to the user's own side in it.
pub view ChatBox(room_id: Str, game: Int?, messages: List<ShownMessage>) {
  var sent_count = 0
  live channel = (Text(room_id), game)
  live audience = if game is none { "the room" } else { "your side" }

  <div class="chat">
    <div class="messages" role="log" aria-label="Messages" tabindex="0" follow={@sent_count}>
      for message in messages {
        <p class="message" class.mine={message.is_mine}>
          <strong>"{message.author} "</strong>
          {message.text}
        </p>
      }
      if messages.is_empty() {
        <p class="muted">
          if game is none {
            "Everyone in the room can read this."
          } else {
            "Only your side can read this."
          }
        </p>
      }
    </div>
    <form
      class="row"
      key={game else 0}
      on.submit={
        // allow(unchecked-edit): the field only starts with the player's own unsent words.
        await Server.chat.send(room_id, game, form)
        _ = @unsent.swap_remove(@channel)
        form.reset()
        @sent_count += 1
      }
    >
      <div>
        <input
          name="text"
          value={@unsent.get(@channel) else ""}
          on.input={@unsent[@channel] = value}
          aria-label="Message to {@audience}"
          placeholder="Message {@audience}"
          autocomplete="off"
          required
        />
      </div>
      <button class="icon" aria-label="Send"><Icon name={icons.send_horizontal}/></button>
    </form>
  </div>
}
