// Keeps what's been typed in each chat's field, until it has been sent.
import json { Json }
import storage
import ../../src/chat { MessageText }

// A room's own chat or, given a game's number, that of the user's side in it.
pub data Channel { room_id: Text, game: Int? = none }

// Games count from 1, so this is free to stand for the room's own chat in a stored name.
const no_game = 0

fn Channel.stored_name(self) -> Text { "{@room_id}/{@game else no_game}" }

// What's been typed and not sent, by its channel's stored name.
data Unsent { words: Map<Text, Text> = Map() }
Unsent is Json

// A field goes whenever its tab or its screen is left, which the host can cause by starting a game.
// `:session` outlasts that and a reload. It's this account's alone, and signing out erases it.
live unsent = storage.slot("unsent", Unsent {}, area: :session, shows_notice: false)

pub fn words_for(channel: Channel) -> Text {
  @unsent.value.words.get(channel.stored_name()) else ""
}

fn keep(channel: Channel, words: Str) {
  name = channel.stored_name()
  @unsent.change(it => {
    if words.is_empty() { _ = it.words.swap_remove(name) } else { it.words[name] = words }
  })
}

// Each change to a field makes a new version of it. That tells words that have been sent from any
// that were typed since, even if they're the same.
data Version { channel: Channel, edit_count: Int }

var edit_counts = Map<Channel, Int>()

fn latest_version(channel: Channel) -> Version {
  Version { channel, edit_count: @edit_counts.get(channel) else 0 }
}

pub fn write(channel: Channel, words: Str) {
  keep(channel, words)
  @edit_counts.get_or_insert(channel, 0) += 1
}

pub fn send(channel: Channel, text: MessageText) { send_version(latest_version(channel), text) }

// Whether the words that are in the field now are waiting for their reply.
pub fn is_sending(channel: Channel) -> Bool { send_version.running_for(latest_version(channel)) }

// The field that the words came from may have gone, or been drawn again, by the time of the reply.
action send_version(version: Version, text: MessageText) {
  skip if running for version

  channel = version.channel
  await Server.chat.send(channel.room_id, channel.game, text)
  if latest_version(channel) == version { keep(channel, "") }
}
