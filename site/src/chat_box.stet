// One channel's messages, and the field for adding to them.
import browser
import icons { Icon }
import json { Json }
import storage
import ../../src/chat { MessageText, ShownMessage }

// What's been typed and not sent, by room and game.
data Unsent { words: Map<Text, Text> = Map() }
Unsent is Json

// A field goes whenever its tab or its screen is left, which the host can cause by starting a game.
// `:session` outlasts that and a reload. It's this account's alone, and signing out erases it.
live unsent = storage.slot("unsent", Unsent {}, area: :session, shows_notice: false)

fn set_unsent(channel: Str, text: Str) {
  @unsent.change(it => {
    if text.is_empty() { _ = it.words.swap_remove(channel) } else { it.words[channel] = text }
  })
}

// How many times each channel's field has been changed, which tells words that have been sent from
// any that were typed since, even if they're the same.
var edit_counts = Map<Text, Int>()

// The field that the words came from may have gone, or been drawn again, by the time of the reply.
action send(room_id: Text, game: Int?, text: MessageText, version: (Text, Int?)) {
  skip if running for version

  await Server.chat.send(room_id, game, text)
  (channel, edit_count) = version
  if @edit_counts.get(channel) == edit_count { set_unsent(channel, "") }
}

// With a `game`, this writes to the user's own side in it.
pub view ChatBox(room_id: Str, game: Int?, messages: List<ShownMessage>) {
  var sent_count = 0
  var is_refused = false
  live channel = "{room_id}/{game else 0}"
  live audience = if game is none { "the room" } else { "your side" }
  live words = @unsent.value.words.get(@channel) else ""
  live version = (@channel, @edit_counts.get(@channel))

  fn write(text: Str) {
    set_unsent(@channel, text)
    @edit_counts.get_or_insert(@channel, 0) += 1
    @is_refused = false
  }

  fn submit() {
    text = MessageText.of(@words) else {
      @is_refused = true
      return
    }

    send(room_id, game, text, @version)
    @sent_count += 1
  }

  <div class="chat">
    <div class="messages" role="log" aria-label="Messages" tabindex="0" follow={@sent_count}>
      for message in messages {
        <p class="message" class.mine={message.is_mine}>
          <strong><bdi>{message.author}</bdi> " "</strong>
          {message.text}
        </p>
      }
      if messages.is_empty() {
        <p class="muted">
          if game is none {
            "Everyone in the room can read this."
          } else {
            "Only your side can read this."
          }
        </p>
      }
    </div>

    // This isn't a form. Stet would keep its own copy of a form's text, and quote that in a notice
    // once the words had been sent from another screen. Nor does a form take keys while it waits.
    <div class="row writing" key={@channel}>
      <div>
        <input
          value={@words}
          on.input={write(value)}
          on.keydown={
            if event.key != "Enter" or @words.is_empty() { return }
            submit()

            // So a quick typist's next message replaces this one, and isn't added to it.
            field = browser.event_of(event.handle)?.target?.as<HTMLInputElement>() else return
            if not @is_refused { field.select() }
          }
          data-never-store=""
          aria-label="Message to {@audience}"
          aria-invalid={@is_refused}
          placeholder="Message {@audience}"
          autocomplete="off"
          enterkeyhint="send"
        />
        if @is_refused {
          <small class="field-error danger" role="alert">
            "Write a message of up to 300 characters."
          </small>
        }
      </div>
      <button
        class="icon"
        aria-label="Send"
        aria-busy={send.running_for(@version)}
        on.click={submit()}
      >
        <Icon name={icons.send_horizontal}/>
      </button>
    </div>
  </div>
}
