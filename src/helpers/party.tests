// Six friends whose sides vote, and the calls that their pages would make.
import calls { ExportCall, Seen }
import server/scenarios { TestClient }
import ../../share/board { Side }
import ../../share/play { Order, Play }
import ../../share/referee { drifts }
import ../../share/sea { Chart, at }
import ./accounts { joined }
import ./friends { Friends, friends }
import ../games { GameView, HuddleView }
import ../invitations
import ../orders
import ../setup
import ../votes { Decision }

pub type Party {
  pub group: Friends,
  pub ann: TestClient,
  pub bo: TestClient,
  pub cy: TestClient,
  pub di: TestClient,
  pub ed: TestClient,
  pub flo: TestClient,
  pub room_id: Text,
}

// Bo, Cy and Di smuggle. Ann, who is the host, patrols with Ed. Flo watches.
pub fn voting(chart: Chart = :narrows) -> Party {
  (group, di, ed, flo) = (friends(), joined("Di"), joined("Ed"), joined("Flo"))
  Friends { ann, bo, cy, room_id, .. } = group
  for guest in [copy di, copy ed, copy flo] {
    _ = guest.send(Server.invitations.accept(group.room().code))
  }

  for name in ["Ann", "Bo", "Cy", "Di", "Ed"] {
    side: Side = if name is "Ann" | "Ed" { :patrol } else { :smugglers }
    ann.send(Server.setup.set_side(room_id, group.id_of(name), side))
  }

  ann.send(Server.setup.set_chart(room_id, chart))
  ann.send(Server.setup.set_mode(room_id, :sides_vote))
  _ = ann.send(Server.games.start(room_id))
  Party { group, ann, bo, cy, di, ed, flo, room_id }
}

// Calls the game off, and starts another with this player on that side.
pub fn Party.start_again_with(edit self, name: Str, side: Side?) {
  @ann.send(Server.orders.call_off(@room_id, @group.number))
  @ann.send(Server.setup.set_side(@room_id, @group.id_of(name), side))
  @group.number = @ann.send(Server.games.start(@room_id))
}

pub fn hidden_in_murk() -> Party {
  party = voting()
  party.agree_on([:hide(:murk)])
  party
}

pub const slip_into_wisp: List<Order> =
  drifts("C2", "D2", "E2")[..3].list() + [:slip(:wisp), :end_turn]

pub fn at_patrols_turn() -> Party {
  party = hidden_in_murk()
  party.agree_on(slip_into_wisp)
  party
}

// The cutter can sail to D4 and search Murk. The boat is in Wisp, unless it has slipped into Murk.
pub fn before_a_search(is_in_murk: Bool = false) -> Party {
  party = at_patrols_turn()
  party.agree_on(sail_to("D5"))
  party.agree_on(second_drifts(is_in_murk))
  party
}

pub fn second_drifts(slips_into_murk: Bool) -> List<Order> {
  var plan = drifts("C3", "D3", "E3")
  if slips_into_murk { plan.insert(3, :slip(:murk)) }
  plan
}

pub fn sail_to(label: Str) -> List<Order> { [:sail(at(label)), :end_turn] }

pub fn Party.game_for(self, player: TestClient) -> GameView { @group.game_for(player) }

pub fn Party.play(self) -> Play { @game_for(@bo).play }

pub fn Party.cutter(self) -> Text { @play().board().cutter.label() }

pub fn Party.huddle_for(self, player: TestClient) -> HuddleView {
  @game_for(player).huddle else panic("their side isn't voting")
}

// Who backs each of the plans that a player is sent.
pub fn Party.backers_for(self, player: TestClient) -> List<Text> {
  @huddle_for(player).plans.map(plan => plan.backers.join(" "))
}

fn Party.seen(self) -> Seen<Decision> { Seen.of(Decision { revision: @game_for(@bo).revision }) }

pub fn Party.proposing(self, plan: List<Order>) -> ExportCall<()> {
  Server.votes.propose(@room_id, @group.number, @seen(), plan)
}

pub fn Party.backing(self, plan: List<Order>) -> ExportCall<()> {
  Server.votes.back(@room_id, @group.number, @seen(), plan)
}

pub fn Party.withdrawing(self) -> ExportCall<()> {
  Server.votes.withdraw(@room_id, @group.number, @seen())
}

// Has two of the side whose turn it is carry a plan.
pub fn Party.agree_on(self, plan: List<Order>) {
  turn = @play().turn()
  voters = [@bo, @di, @ann, @ed, @flo].filter(player => @game_for(player).my_side == turn)
  voters[0].send(@proposing(plan))
  voters[1].send(@backing(plan))
}
