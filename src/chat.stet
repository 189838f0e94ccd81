// Talk among a whole room, or among one side of a game.
import server/backend { User }
import server/private_rows { Private }
import ./access
import ./account
import ./state { Message, State }

pub type MessageText = state.MessageText

// Older messages are dropped.
const kept_messages = 200

// `number` counts within its channel, so it says nothing of what's said elsewhere.
pub data ShownMessage { key number: Int, author: Text, text: Text, is_mine: Bool }

// With a `game`, this is the talk of the user's own side in it. The oldest message comes first.
export query list(user: User, db: State, room_id: Text, game: Int?) -> List<ShownMessage> {
  claim if succeeds { access.is_seated(db, user, room_id) }

  access.messages(db, user, room_id, game).map(((number, message)) => ShownMessage {
    number,
    author: account.name_of(db, message.author_id),
    text: message.text,
    is_mine: message.author_id == user.id,
  })
}

export mutation send(user: User, edit db: State, room_id: Text, game: Int?, text: MessageText) {
  channel = access.channel(db, user, room_id, game)
  latest = db.messages.all().under((room_id, channel)).reversed().limit(1).keys().first()
  number = (latest.map(key => key.2) else 0) + 1
  message = Message { author_id: user.id, text }
  db.messages.insert((room_id, channel, number), Private("{room_id}/{channel}", message))
  db.messages.remove((room_id, channel, number - kept_messages))
}
