// One channel's messages, and the field for adding to them.
import browser
import icons { Icon }
import json
import ../../src/chat { MessageText, ShownMessage }
import ./unsent_words { Channel }

// The message in MessageText's `where`, which the build gets by having it refuse an empty text.
const refusal: Text = reason_to_refuse("")

fn reason_to_refuse(words: Str) -> Text {
  _ = json.decode<MessageText>(json.quote(words)) catch error { return "{error.reason}" }
  panic("those words make a message")
}

pub view ChatBox(channel: Channel, messages: List<ShownMessage>) {
  var sent_count = 0
  var is_refused = false
  live audience = if channel.game is none { "the room" } else { "your side" }
  live words = unsent_words.words_for(channel)

  fn write(text: Str) {
    unsent_words.write(channel, text)
    @is_refused = false
  }

  fn submit() {
    text = MessageText.of(@words) else {
      @is_refused = true
      return
    }

    unsent_words.send(channel, text)
    @sent_count += 1
  }

  <div class="chat">
    <div class="messages" role="log" aria-label="Messages" tabindex="0" follow={@sent_count}>
      for message in messages {
        <p class="message" class.mine={message.is_mine}>
          <strong><bdi>{message.author}</bdi> " "</strong>
          {message.text}
        </p>
      }
      if messages.is_empty() {
        <p class="muted">
          if channel.game is none {
            "Everyone in the room can read this."
          } else {
            "Only your side can read this."
          }
        </p>
      }
    </div>

    // This isn't a form. Stet would keep its own copy of a form's text, and quote that in a notice
    // once the words had been sent from another screen. Nor does a form take keys while it waits.
    <div class="row writing" key={channel}>
      <div>
        <input
          value={@words}
          on.input={write(value)}
          on.keydown={
            if event.key != "Enter" or @words.is_empty() { return }
            submit()

            // So a quick typist's next message replaces this one, and isn't added to it.
            field = browser.event_of(event.handle)?.target?.as<HTMLInputElement>() else return
            if not @is_refused { field.select() }
          }
          data-never-store=""
          aria-label="Message to {@audience}"
          aria-invalid={@is_refused}
          placeholder="Message {@audience}"
          autocomplete="off"
          enterkeyhint="send"
        />
        if @is_refused {
          <small class="field-error danger" role="alert">{refusal}</small>
        }
      </div>
      <button
        class="icon"
        aria-label="Send"
        aria-busy={unsent_words.is_sending(channel)}
        on.click={submit()}
      >
        <Icon name={icons.send_horizontal}/>
      </button>
    </div>
  </div>
}
