// Six friends whose sides vote, at different points of a game.
import ../../share/play { Order }
import ../../share/referee { drifts }
import ../../share/sea { Chart, at }
import ./friends { Friends, friends }

// Bo, Cy and Di smuggle. Ann, who is the host, patrols with Ed. Flo watches.
pub fn voting(chart: Chart = :narrows) -> Friends {
  party = friends(names: ["Ann", "Bo", "Cy", "Di", "Ed", "Flo"])
  party.start(smugglers: ["Bo", "Cy", "Di"], patrol: ["Ann", "Ed"], chart: chart, mode: :sides_vote)
  party
}

pub fn hidden_in_murk() -> Friends {
  party = voting()
  party.agree_on([:hide(:murk)])
  party
}

pub const slip_into_wisp: List<Order> =
  drifts("C2", "D2", "E2")[..3].list() + [:slip(:wisp), :end_turn]

pub fn at_patrols_turn() -> Friends {
  party = hidden_in_murk()
  party.agree_on(slip_into_wisp)
  party
}

// The cutter can sail to D4 and search Murk. The boat is in Wisp, unless it has slipped into Murk.
pub fn before_a_search(is_in_murk: Bool = false) -> Friends {
  party = at_patrols_turn()
  party.agree_on(sail_to("D5"))
  party.agree_on(second_drifts(is_in_murk))
  party
}

pub fn second_drifts(slips_into_murk: Bool) -> List<Order> {
  var plan = drifts("C3", "D3", "E3")
  if slips_into_murk { plan.insert(3, :slip(:murk)) }
  plan
}

pub fn sail_to(label: Str) -> List<Order> { [:sail(at(label)), :end_turn] }
