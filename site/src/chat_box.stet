// One channel's messages, and the field for adding to them.
import icons { Icon }
import json { Json }
import storage
import ../../src/chat { ShownMessage }

// What's been typed and not sent, by room and game.
data Unsent { words: Map<Text, Text> = Map() }
Unsent is Json

// A field goes whenever its tab or its screen is left, which the host can cause by starting a game.
// `:session` outlasts that and a reload. It's this account's alone, and signing out erases it.
live unsent = storage.slot("unsent", Unsent {}, area: :session, shows_notice: false)

fn set_unsent(channel: Str, text: Str) {
  @unsent.change(it => {
    if text.is_empty() { _ = it.words.swap_remove(channel) } else { it.words[channel] = text }
  })
}

// With a `game`, this writes to the user's own side in it.
pub view ChatBox(room_id: Str, game: Int?, messages: List<ShownMessage>) {
  var sent_count = 0
  live channel = "{room_id}/{game else 0}"
  live audience = if game is none { "the room" } else { "your side" }

  <div class="chat">
    <div class="messages" role="log" aria-label="Messages" tabindex="0" follow={@sent_count}>
      for message in messages {
        <p class="message" class.mine={message.is_mine}>
          <strong>"{message.author} "</strong>
          {message.text}
        </p>
      }
      if messages.is_empty() {
        <p class="muted">
          if game is none {
            "Everyone in the room can read this."
          } else {
            "Only your side can read this."
          }
        </p>
      }
    </div>
    <form
      class="row"
      key={game else 0}
      on.submit={
        // allow(unchecked-edit): the field only starts with the player's own unsent words.
        await Server.chat.send(room_id, game, form)
        set_unsent(@channel, "")
        form.reset()
        @sent_count += 1
      }
    >
      <div>
        // If the page stored its own copy too, it could quote that in a notice after a reload.
        <input
          name="text"
          value={@unsent.value.words.get(@channel) else ""}
          on.input={set_unsent(@channel, value)}
          data-never-store=""
          aria-label="Message to {@audience}"
          placeholder="Message {@audience}"
          autocomplete="off"
          required
        />
      </div>
      <button class="icon" aria-label="Send"><Icon name={icons.send_horizontal}/></button>
    </form>
  </div>
}
