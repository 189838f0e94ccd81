// A room of friends for scenes to use, and the calls that their pages would make.
import calls { ExportCall, Seen }
import server/scenarios { TestClient }
import ../../share/board { Side }
import ../../share/mode { Mode }
import ../../share/play { Order, Play }
import ../../share/sea { Chart }
import ../games { GameView, HuddleView }
import ../invitations
import ../orders { Glimpse }
import ../rooms { RoomName, RoomView }
import ../setup
import ../votes { Decision }
import ./accounts { joined }

// `accounts` has everyone who has signed up, by name. `number` is that of the game that they're on.
pub type Friends {
  accounts: Map<Text, TestClient>,
  host: TestClient,
  pub room_id: Text,
  pub number: Int = 1,
}

// The first of them hosts.
pub fn friends(names: [Text] = ["Ann", "Bo", "Cy"], room: Str = "Friday") -> Friends {
  gathered(Map(), names, room)
}

// Any of these who are already among the friends keep their accounts.
pub fn Friends.in_another_room(self, names: [Text], room: Str) -> Friends {
  gathered(@accounts, names, room)
}

fn gathered(take accounts: Map<Text, TestClient>, names: [Text], room: Str) -> Friends {
  for name in names {
    if not accounts.has(name) { accounts[name] = joined(name) }
  }

  host = copy accounts[names[0]]
  group = Friends {
    accounts,
    room_id: host.send(Server.rooms.open(RoomName.of(room) else never)),
    host,
  }

  accepting = Server.invitations.accept(group.room().code)
  for name in names[1..] { _ = group.player(name).send(accepting) }
  group
}

// Bo smuggles, and Ann, who is the host, patrols. Cy watches unless they're given a side.
pub fn started(cys_side: Side? = none, chart: Chart = :open_water) -> Friends {
  group = friends()
  group.set_side("Cy", cys_side)
  group.start(smugglers: ["Bo"], patrol: ["Ann"], chart: chart)
  group
}

pub fn Friends.player(self, name: Str) -> TestClient { @accounts[name] }

pub fn Friends.ann(self) -> TestClient { @player("Ann") }
pub fn Friends.bo(self) -> TestClient { @player("Bo") }
pub fn Friends.cy(self) -> TestClient { @player("Cy") }
pub fn Friends.di(self) -> TestClient { @player("Di") }
pub fn Friends.ed(self) -> TestClient { @player("Ed") }
pub fn Friends.flo(self) -> TestClient { @player("Flo") }

// ## The room

pub fn Friends.room(self) -> RoomView { @host.send(Server.rooms.show(@room_id)) }

pub fn Friends.id_of(self, name: Str) -> Text {
  copy (@room().players.first_where(player => player.name == name) else panic("not in the room")).id
}

pub fn Friends.set_side(self, name: Str, side: Side?) {
  @host.send(Server.setup.set_side(@room_id, @id_of(name), side))
}

// Deals these players to their sides, and starts the room's first game.
pub fn Friends.start(
  self,
  smugglers: [Text],
  patrol: [Text],
  chart: Chart = :open_water,
  mode: Mode = :anyone_moves,
) {
  for name in smugglers { @set_side(name, :smugglers) }
  for name in patrol { @set_side(name, :patrol) }
  @host.send(Server.setup.set_chart(@room_id, chart))
  @host.send(Server.setup.set_mode(@room_id, mode))
  expect @host.send(Server.games.start(@room_id)) == @number
}

// Calls the game off, and starts another with this player on that side.
pub fn Friends.start_again_with(edit self, name: Str, side: Side?) {
  @host.send(Server.orders.call_off(@room_id, @number))
  @set_side(name, side)
  @number = @host.send(Server.games.start(@room_id))
}

pub fn Friends.rematch(edit self) {
  @number = @host.send(Server.games.rematch(@room_id, @number))
}

// ## The game

pub fn Friends.game_address(self) -> Text { "/rooms/{@room_id}/games/{@number}" }

pub fn Friends.game_for(self, player: TestClient) -> GameView {
  player.send(Server.games.show(@room_id, @number))
}

pub fn Friends.play(self) -> Play { @game_for(@bo()).play }

pub fn Friends.cutter(self) -> Text { @play().board().cutter.label() }

// The call that an up-to-date page would make.
pub fn Friends.order_from(self, player: TestClient, order: Order) -> ExportCall<()> {
  game = @game_for(player)
  seen = Seen.of(Glimpse { revision: game.revision, boat: game.track?.last() })
  Server.orders.give(@room_id, @number, seen, order)
}

pub fn Friends.give(self, player: TestClient, orders: [Order]) {
  for order in orders { player.send(@order_from(player, order)) }
}

// Has Bo or Ann give each order, by whose turn it is.
pub fn Friends.play_out(self, orders: [Order]) {
  for order in orders {
    game = @game_for(@ann())
    @give(if game.play.is_turn_of(game.my_side) { @ann() } else { @bo() }, [order])
  }
}

// ## Sides that vote

pub fn Friends.huddle_for(self, player: TestClient) -> HuddleView {
  @game_for(player).huddle else panic("their side isn't voting")
}

// Who backs each of the plans that a player is sent.
pub fn Friends.backers_for(self, player: TestClient) -> List<Text> {
  @huddle_for(player).plans.map(plan => plan.backers.join(" "))
}

fn Friends.seen(self) -> Seen<Decision> {
  Seen.of(Decision { revision: @game_for(@bo()).revision })
}

pub fn Friends.proposing(self, plan: List<Order>) -> ExportCall<()> {
  Server.votes.propose(@room_id, @number, @seen(), plan)
}

pub fn Friends.backing(self, plan: List<Order>) -> ExportCall<()> {
  Server.votes.back(@room_id, @number, @seen(), plan)
}

pub fn Friends.withdrawing(self) -> ExportCall<()> {
  Server.votes.withdraw(@room_id, @number, @seen())
}

// Has two of a party's side whose turn it is carry a plan.
pub fn Friends.agree_on(self, plan: List<Order>) {
  turn = @play().turn()
  voters = [@bo(), @di(), @ann(), @ed(), @flo()].filter(player => @game_for(player).my_side == turn)
  voters[0].send(@proposing(plan))
  voters[1].send(@backing(plan))
}
