// Starting a game, and showing it to the room.
import calls
import server/backend { Now, User }
import server/private_rows { Private }
import ../share/banks { Bank }
import ../share/board { Side }
import ../share/play { Order, Play }
import ../share/secret { Secret }
import ./access
import ./account
import ./actions { ShownAction }
import ./huddle { Huddle }
import ./state { Game, Room, Seat, State }

// `is_mine` says that the user backs it.
pub data ShownPlan { orders: List<Order>, backers: List<Text>, is_mine: Bool }

// `offers` names those who have offered to give up, and `has_offered` says that the user has.
pub data HuddleView {
  plans: List<ShownPlan>,
  deadline: Moment?,
  offers: List<Text>,
  has_offered: Bool,
}

// `track` and `early_slip_from` are the boat's Secret, and are none unless the user may know it.
// `huddle` is none unless their side is voting.
pub data GameView {
  room_id: Text,
  room_name: Text,
  number: Int,
  revision: Int,
  play: Play,
  smugglers: List<Text>,
  patrol: List<Text>,
  my_side: Side?,
  is_host: Bool,
  track: List<Bank>?,
  early_slip_from: Bank?,
  huddle: HuddleView?,
  last_action: ShownAction?,
  is_latest: Bool,
  game_under_way: Int?,
}

export query show(user: User, db: State, room_id: Text, number: Int) -> GameView {
  claim if succeeds { access.is_seated(db, user, room_id) }

  // The marks are worked out from this, so it's the game's whole public record.
  claim if succeeds { db.games.row((room_id, number))?.play == result.play }

  room = access.room(db, user, room_id)
  game = access.game(db, user, room_id, number)
  secret = access.secret(db, user, room_id, number)
  GameView {
    room_id,
    room_name: room.name,
    number,
    revision: game.revision,
    play: game.play,
    smugglers: account.names_of(db, game.smugglers),
    patrol: account.names_of(db, game.patrol),
    my_side: game.side_of(user.id),
    is_host: access.is_host(user, room),
    track: secret?.track,
    early_slip_from: secret?.early_slip_from,
    huddle: access.huddle(db, user, room_id, number).map(own => shown(db, user, own)),
    last_action: actions.last_shown_to(db, user, room_id, number),
    is_latest: number == db.latest_number(room_id),
    game_under_way: db.number_under_way(room_id),
  }
}

fn shown(db: State, user: User, huddle: Huddle) -> HuddleView {
  plans = huddle.plans.map(plan => ShownPlan {
    orders: plan.orders,
    backers: account.names_of(db, plan.backers),
    is_mine: plan.backers.has(user.id),
  })

  HuddleView {
    plans,
    deadline: huddle.deadline,
    offers: account.names_of(db, huddle.offers),
    has_offered: huddle.offers.has(user.id),
  }
}

// Returns the game's number, which counts from 1 in each room.
export mutation start(user: User, edit db: State, now: Now, room_id: Text) -> Int {
  begin(edit db, room_id, access.hosted_room(db, user, room_id), now)
}

// Starts the game after this one. Whoever is still on the side that they played on swaps, and the
// rest of the room's setup stays as it is.
export mutation rematch(user: User, edit db: State, now: Now, room_id: Text, number: Int) -> Int {
  var room = access.hosted_room(db, user, room_id)
  game = access.game(db, user, room_id, number)
  if number != db.latest_number(room_id) { fail calls.invalid("There's been another game since.") }

  room.seats = room.seats.map(seat => {
    has_stayed = seat.side == game.side_of(seat.player_id)
    Seat { ..seat, side: if has_stayed { seat.side?.other() } else { seat.side } }
  })

  db.rooms.put(room_id, room)
  begin(edit db, room_id, room, now)
}

fn begin(edit db: State, room_id: Str, room: Room, now: Moment) -> Int {
  if db.game_under_way(room_id) is not none { fail calls.invalid("A game is already under way.") }
  (smugglers, patrol) = (room.players_on(:smugglers), room.players_on(:patrol))
  if smugglers.is_empty() or patrol.is_empty() {
    fail calls.invalid("Each side needs at least one player.")
  }

  number = db.latest_number(room_id) + 1
  db.games.insert((room_id, number), Game {
    smugglers,
    patrol,
    started: now,
    play: Play { chart: room.chart },
    mode: room.mode,
  })

  db.secrets.insert((room_id, number), Private(room_id, Secret {}))
  actions.note_public(edit db, (room_id, number), room.host_id, now)
  number
}
