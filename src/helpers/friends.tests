// Three friends for scenes to use, and the calls that their pages would make.
import calls { ExportCall, Seen }
import server/scenarios { TestClient }
import ../../share/board { Side }
import ../../share/play { Order }
import ../../share/sea { Chart }
import ./accounts { joined }
import ../games { GameView }
import ../invitations
import ../orders { Glimpse }
import ../rooms { RoomView }
import ../setup

// Ann hosts a room, which Bo and Cy have joined. `number` is that of the game that they're on.
pub type Friends {
  pub ann: TestClient,
  pub bo: TestClient,
  pub cy: TestClient,
  pub room_id: Text,
  pub number: Int = 1,
}

pub fn friends() -> Friends {
  ann = joined("Ann")
  room_id = ann.send(Server.rooms.open("Friday"))
  group = Friends { ann, bo: joined("Bo"), cy: joined("Cy"), room_id }
  for guest in [copy group.bo, copy group.cy] {
    _ = guest.send(Server.invitations.accept(group.room().code))
  }

  group
}

pub fn Friends.room(self) -> RoomView { @ann.send(Server.rooms.show(@room_id)) }

pub fn Friends.id_of(self, name: Str) -> Text {
  copy (@room().players.first_where(player => player.name == name) else panic("not in the room")).id
}

// Bo smuggles, and Ann, who is the host, patrols. Cy watches unless they're given a side.
pub fn started(cys_side: Side? = none, chart: Chart = :open_water) -> Friends {
  group = friends()
  for (name, side) in [("Ann", some(Side.patrol)), ("Bo", some(Side.smugglers)), ("Cy", cys_side)] {
    group.ann.send(Server.setup.set_side(group.room_id, group.id_of(name), side))
  }

  group.ann.send(Server.setup.set_chart(group.room_id, chart))
  _ = group.ann.send(Server.games.start(group.room_id))
  group
}

pub fn Friends.game_address(self) -> Text { "/rooms/{@room_id}/games/{@number}" }

pub fn Friends.rematch(edit self) { @number = @ann.send(Server.games.rematch(@room_id, @number)) }

pub fn Friends.game_for(self, player: TestClient) -> GameView {
  player.send(Server.games.show(@room_id, @number))
}

// The call that an up-to-date page would make.
pub fn Friends.order_from(self, player: TestClient, order: Order) -> ExportCall<()> {
  game = @game_for(player)
  seen = Seen.of(Glimpse { revision: game.revision, boat: game.track?.last() })
  Server.orders.give(@room_id, @number, seen, order)
}

// Has Bo or Ann give each order, by whose turn it is.
pub fn Friends.play_out(self, orders: [Order]) {
  for order in orders {
    game = @game_for(@ann)
    player = if game.play.is_turn_of(game.my_side) { copy @ann } else { copy @bo }
    player.send(@order_from(player, order))
  }
}
